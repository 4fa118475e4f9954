// Works out which file on a card each backup was meant to be, even if it was renamed or damaged.
// This only proposes. Whether a backup counts is for the copies module to decide, so a wrong guess
// here can't make a bad copy count.
import ./backups { Backup, Record }
import ./cards { Cards, Original }
import ./checksums { Checksum }
import ./names { Name }

// Both hold positions in the list of backups that was traced. `by_original` goes by an original's
// key. `strays` has the backups that were traced to nothing, by every name they've had.
pub type Trails { by_original: Map<Text, List<Size>>, strays: Map<Text, List<Size>> }

pub fn Trails.of(self, file: Original) -> List<Size> { @by_original.get(file.key()) else [] }

// Returns the backups that were traced to nothing, but have the name of one of these files.
pub fn Trails.strays_named_like(self, files: [Name]) -> List<Size> {
  names = Set.of(files.map(path => "{file_name(path.key)}"))
  Set.of(names.keys().flat_map(name => @strays.get(name) else [])).keys().sorted()
}

pub fn trace_backups(cards: Cards, backups: [Backup]) -> Trails {
  index = Index(cards)
  var trails = Trails { by_original: Map(), strays: Map() }
  for position in 0..backups.size {
    history = index.history(backups, position)
    originals = index.trace(backups, history)
    for key in originals { trails.by_original.get_or_insert(key, []).push(position) }
    if originals.is_empty() {
      for name in file_names(backups, history) {
        trails.strays.get_or_insert(name, []).push(position)
      }
    }
  }

  trails
}

// Finds originals by their keys, which have the form card/path.
type Index {
  cards: Set<Text> = Set(),
  keys: Set<Text> = Set(),
  by_content: Map<(Int, Checksum), List<Text>> = Map(),
  by_file_name: Map<Text, List<Text>> = Map(),
}

fn Index.new(cards: Cards) -> Index {
  var index = Index {}
  for card_key, card in cards {
    index.cards.add(card_key)
    for file in card.files {
      key = file.key()
      index.keys.add(key)
      index.by_file_name.get_or_insert(file_name(key), []).push(key)
      if file.checksum is some(checksum) {
        index.by_content.get_or_insert((file.size, checksum), []).push(key)
      }
    }
  }

  index
}

// Returns the backup's position and, if its content says nothing, those of its earlier names.
fn Index.history(self, backups: [Backup], position: Size) -> Set<Size> {
  var seen = Set.of([position]), waiting: List<Size> = [position]
  while waiting.pop() is some(next) {
    for record in backups[next].records {
      if record.renamed_from is some(earlier) and @with_content_of(record).is_empty() {
        if seen.add(earlier) { waiting.push(earlier) }
      }
    }
  }

  seen
}

// A backup is traced through all of its rows, so one that was overwritten is still tied to the file
// that it used to hold. A source that leads nowhere, such as another backup, gives way to the path.
fn Index.trace(self, backups: [Backup], history: Set<Size>) -> Set<Text> {
  var originals = Set<Text>()
  for position in history {
    backup = backups[position]
    for record in backup.records {
      found = @originals_of(path_to_trace(backup, record), record)
      originals.extend(found)
      if found.is_empty() and record.source is not none {
        originals.extend(@originals_of(backup.path.key, record))
      }
    }
  }

  originals
}

// Returns every name that these backups have, or were copied from.
fn file_names(backups: [Backup], history: Set<Size>) -> Set<Text> {
  var names = Set<Text>()
  for position in history {
    names.add(file_name(backups[position].path.key))
    for record in backups[position].records {
      if record.source is some(source) { names.add(file_name(source.key)) }
    }
  }

  names
}

// Tries the surest evidence first: the whole card/path, then the content, and then the file's name.
fn Index.originals_of(self, path: Str, record: Record) -> List<Text> {
  if @key_at_end_of(path) is some(key) { return [key] }

  card = @card_named_in(path)
  all_twins = @with_content_of(record)
  card_twins = on_card(all_twins, card)
  twins = closest(if card_twins.is_empty() { on_card(all_twins, none) } else { card_twins }, path)
  var originals = twins.map(key => "{key}")
  if card_twins.any(key => file_name(key) == file_name(path)) { return originals }

  // Matching one file doesn't rule out being a bad copy of another, as when a clip is cut short to
  // nothing, and so matches an empty file. A camera may put the same name on hundreds of cards, so
  // a tie blames none of them.
  namesakes = @by_file_name.get(file_name(path)) else return originals
  if closest(on_card(namesakes, card), path) is [only] { originals.push(only) }

  originals
}

fn Index.key_at_end_of(self, path: Str) -> Str? {
  var ending = path
  while not @keys.has(ending) { ending = try ending.cut('/').1 }
  ending
}

// Returns the innermost folder that has a card's name.
fn Index.card_named_in(self, path: Str) -> Str? {
  (folders, some(_)) = path.cut_last('/') else return none
  folders.split('/').filter(folder => @cards.has(folder)).last()
}

fn Index.with_content_of(self, record: Record) -> [Text] {
  (some(size), some(checksum)) = (record.size, record.checksum) else return []
  @by_content.get((size, checksum)) else []
}

// Returns all of the keys if no card is given.
fn on_card(keys: [Text], card: Str?) -> List<Str> {
  keys.filter_map(key => if card is none or key.cut('/').0 == card { some(key[..]) } else { none })
}

// Returns the keys that share the most names with the end of the path, even if that's none.
fn closest(take keys: List<Str>, path: Str) -> List<Str> {
  var ending = path
  loop {
    suffix = "/{ending}"
    if keys.any(key => key.ends_with(suffix)) { return keys.filter(key => key.ends_with(suffix)) }

    ending = ending.cut('/').1 else return keys
  }
}

fn path_to_trace(backup: Backup, record: Record) -> Str {
  if record.source is some(source) { source.key } else { backup.path.key }
}

fn file_name(path: Str) -> Str { path.cut_last('/').1 else path }
