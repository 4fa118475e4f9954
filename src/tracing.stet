// Works out which file on a card each backup was meant to be, even if it was renamed or damaged.
// This only proposes. Whether a backup counts is for the copies module to decide, so a wrong guess
// here can't make a bad copy count.
import ./backups { Backup, Record }
import ./cards { Cards, Original }
import ./checksums { Checksum }
import ./names { Name, file_name }

// Both hold positions in the list of backups that was traced. `by_original` goes by an original's
// key. `strays` has the backups that were traced to nothing, by every name they've had, and the
// empty ones by each name that they weren't traced by.
pub type Trails { by_original: Positions, strays: Positions }

type Positions = Map<Text, List<Size>>

spec fn is_filed(positions: Positions, key: Text, position: Size) -> Bool {
  positions.get(key) is some(filed) and filed.has(position)
}

pub spec fn Trails.is_traced_to(self, position: Size, file: Original) -> Bool {
  any key: Text { file.has_key(key) and is_filed(@by_original, key, position) }
}

// Whether the backup is a stray under the name that this path ends in.
pub spec fn Trails.is_stray(self, position: Size, path: Name) -> Bool {
  is_filed(@strays, file_name(path.key), position)
}

// A backup whose source, or else path, is just a listed CARD/PATH is traced to that file.
pub spec fn Trails.follows_paths(self, cards: Cards, backup: Backup, position: Size) -> Bool {
  every record in backup.records {
    every _, card in cards {
      every file in card.files {
        if file.has_key((record.source else backup.path).key) { @is_traced_to(position, file) }
      }
    }
  }
}

// However a backup is traced, it isn't lost: it's a listed file's, or a stray under its own name.
pub spec fn Trails.accounts_for(self, cards: Cards, backup: Backup, position: Size) -> Bool {
  @is_stray(position, backup.path) or any _, card in cards {
    any file in card.files { @is_traced_to(position, file) }
  }
}

pub fn Trails.of(self, file: Original) -> List<Size> {
  claim every position: Size { result.has(position) == @is_traced_to(position, file) }

  @by_original.get(file.key()) else []
}

// Returns the strays that have had the name of one of these files.
pub fn Trails.strays_named_like(self, files: [Name]) -> List<Size> {
  claim every path in files {
    every position: Size {
      if @is_stray(position, path) { result.has(position) }
    }
  }

  names = Set.of(files.map(path => "{file_name(path.key)}"))
  var found = Set<Size>()
  for name, positions in @strays {
    if names.has(name) { found.extend(positions) }
  }

  prove every path in files { names.has(file_name(path.key)) }
  prove every name, positions in @strays {
    if names.has(name) {
      every position in positions { found.has(position) }
    }
  }

  prove every position in found { found.keys().has(position) }

  found.keys().sorted()
}

pub fn trace_backups(cards: Cards, backups: [Backup]) -> Trails {
  claim every position, backup in backups { result.follows_paths(cards, backup, position) }
  claim every position, backup in backups { result.accounts_for(cards, backup, position) }

  index = Index(cards)
  var trails = Trails { by_original: Map(), strays: Map() }
  for position in 0..backups.size {
    invariant every done in 0..position {
      every record in backups[done].records {
        path = (record.source else backups[done].path).key
        if index.keys.has(path) { is_filed(trails.by_original, path, done) }
      }
    }

    invariant every done in 0..position {
      trails.is_stray(done, backups[done].path)
        or any key in index.keys { is_filed(trails.by_original, key, done) }
    }

    history = index.history(backups, position)
    originals = index.trace(backups, history)
    file_under(edit trails.by_original, originals, position)
    if originals.is_empty() {
      file_under(edit trails.strays, file_names(backups, history), position)
    } else if backups[position].records.any(record => record.size == 0) {
      // Whatever is cut to nothing matches an empty file, so that doesn't explain its name.
      explained = Set.of(originals.map(key => "{file_name(key)}"))
      file_under(edit trails.strays, file_names(backups, history).difference(explained), position)
    }
  }

  trails
}

fn file_under(edit positions: Positions, keys: Set<Text>, position: Size) {
  claim every key in keys { is_filed(positions, key, position) }
  claim every key: Text {
    every earlier: Size {
      if is_filed(old positions, key, earlier) { is_filed(positions, key, earlier) }
    }
  }

  for key in keys { positions.get_or_insert(key, []).push(position) }
}

// Finds originals by their keys, which have the form card/path.
type Index {
  cards: Set<Text> = Set(),
  keys: Set<Text> = Set(),
  by_content: Map<(Int, Checksum), List<Text>> = Map(),
  by_file_name: Map<Text, List<Text>> = Map(),
}
  claim every _, twins in @by_content {
    every key in twins { @keys.has(key) }
  }
  claim every _, namesakes in @by_file_name {
    every key in namesakes { @keys.has(key) }
  }

fn Index.new(cards: Cards) -> Index {
  claim every _, card in cards {
    every file in card.files {
      any key in result.keys { file.has_key(key) }
    }
  }

  claim every key in result.keys {
    any _, card in cards {
      any file in card.files { file.has_key(key) }
    }
  }

  var index = Index {}
  for card_key, card in cards {
    index.cards.add(card_key)
    for file in card.files {
      key = file.key()
      index.keys.add(key)
      index.by_file_name.get_or_insert(file_name(key), []).push(key)
      if file.checksum is some(checksum) {
        index.by_content.get_or_insert((file.size, checksum), []).push(key)
      }
    }
  }

  index
}

// Returns the backup's position and, if its content says nothing, those of its earlier names.
fn Index.history(self, backups: [Backup], position: Size) -> Set<Size> {
  claim result.has(position)

  var seen = Set.of([position]), waiting: List<Size> = [position]
  while waiting.pop() is some(next) {
    for record in backups[next].records {
      says_nothing = record.size == 0 or @with_content_of(record).is_empty()
      if record.renamed_from is some(earlier) and says_nothing and seen.add(earlier) {
        waiting.push(earlier)
      }
    }
  }

  seen
}

// A backup is traced through all of its rows, so one that was overwritten is still tied to the file
// that it used to hold.
fn Index.trace(self, backups: [Backup], history: Set<Size>) -> Set<Text> {
  claim every key in result { @keys.has(key) }
  claim every position in history {
    every record in backups[position].records {
      path = path_to_trace(backups[position], record)
      if @keys.has(path) { result.has(path) }
    }
  }

  var originals = Set<Text>()
  for position in history {
    backup = backups[position]
    for record in backup.records { originals.extend(@originals_of(backup, record)) }
  }

  originals
}

// Returns every name that these backups have, or were copied from.
fn file_names(backups: [Backup], history: Set<Size>) -> Set<Text> {
  claim every position in history { result.has(file_name(backups[position].path.key)) }

  var names = Set<Text>()
  for position in history {
    names.add(file_name(backups[position].path.key))
    for record in backups[position].records {
      if record.source is some(source) { names.add(file_name(source.key)) }
    }
  }

  names
}

// Tries the surest evidence first: the whole card/path, then the content, and then the file's name.
// A source that leads nowhere, such as another backup, gives way to the backup's own path.
fn Index.originals_of(self, backup: Backup, record: Record) -> List<Text> {
  claim every key in result { @keys.has(key) }
  claim if @keys.has(path_to_trace(backup, record)) { result.has(path_to_trace(backup, record)) }

  path = path_to_trace(backup, record)
  if @key_at_end_of(path) is some(key) { return [key] }
  if record.source is none { return @likely_originals(path, record) }
  if @key_at_end_of(backup.path.key) is some(key) { return [key] }

  by_source = @likely_originals(path, record)
  if by_source.is_empty() { @likely_originals(backup.path.key, record) } else { by_source }
}

fn Index.likely_originals(self, path: Str, record: Record) -> List<Text> {
  claim every key in result { @keys.has(key) }

  card = @card_named_in(path)
  all_twins = @with_content_of(record)
  card_twins = on_card(all_twins, card)
  twins = closest(if card_twins.is_empty() { on_card(all_twins, none) } else { card_twins }, path)
  var originals = twins.map(key => "{key}")
  if card_twins.any(key => file_name(key) == file_name(path)) { return originals }

  // Matching one file doesn't rule out being a bad copy of another, as when a clip is cut short to
  // nothing, and so matches an empty file. A camera may put the same name on hundreds of cards, so
  // a tie blames none of them.
  namesakes = @by_file_name.get(file_name(path)) else return originals
  if closest(on_card(namesakes, card), path) is [only] { originals.push(only) }

  originals
}

fn Index.key_at_end_of(self, path: Str) -> Str? {
  claim if result is some(key) { @keys.has(key) }
  claim if @keys.has(path) { result == path }

  var ending = path
  while not @keys.has(ending) { ending = try ending.cut('/').1 }
  ending
}

// Returns the innermost folder that has a card's name.
fn Index.card_named_in(self, path: Str) -> Str? {
  (folders, some(_)) = path.cut_last('/') else return none
  folders.split('/').filter(folder => @cards.has(folder)).last()
}

fn Index.with_content_of(self, record: Record) -> [Text] {
  (some(size), some(checksum)) = (record.size, record.checksum) else return []
  @by_content.get((size, checksum)) else []
}

// Returns all of the keys if no card is given.
fn on_card(keys: [Text], card: Str?) -> List<Str> {
  claim every key in result { keys.has(key) }

  keys.filter_map(key => if card is none or key.cut('/').0 == card { some(key[..]) } else { none })
}

// Returns the keys that share the most names with the end of the path, even if that's none.
fn closest(take keys: List<Str>, path: Str) -> List<Str> {
  claim every key in result { (old keys).has(key) }

  var ending = path
  loop {
    suffix = "/{ending}"
    if keys.any(key => key.ends_with(suffix)) { return keys.filter(key => key.ends_with(suffix)) }

    ending = ending.cut('/').1 else return keys
  }
}

fn path_to_trace(backup: Backup, record: Record) -> Str {
  if record.source is some(source) { source.key } else { backup.path.key }
}
