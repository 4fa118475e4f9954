// Works out which file on a card each backup was meant to be, even if it was renamed or damaged.
// This only proposes. Whether a backup counts is for the copies module to decide, so a wrong guess
// here can't make a bad copy count.
import ./backups { Backup }
import ./cards { Cards, Original }
import ./contents { Content }
import ./copies { is_good_copy }
import ./lookalikes { Lookalikes }
import ./names { Name, file_name }
import ./records { Record }
import ./twins { Twins }

// Both hold positions in the list of backups that was traced. `by_original` goes by an original's
// key. `strays` has the backups that were traced to nothing, by every name they've had, and the
// empty ones by each name that they weren't traced by.
pub type Trails { by_original: Positions, strays: Positions }

type Positions = Map<Text, List<Size>>

spec fn is_filed(positions: Positions, key: Text, position: Size) -> Bool {
  positions.get(key) is some(filed) and filed.has(position)
}

pub spec fn Trails.is_traced_to(self, position: Size, file: Original) -> Bool {
  any key: Text { file.has_key(key) and is_filed(@by_original, key, position) }
}

// Whether the backup is a stray under the name that this path ends in.
pub spec fn Trails.is_stray(self, position: Size, path: Name) -> Bool {
  is_filed(@strays, file_name(path.key), position)
}

// A backup whose source, or else path, is just a listed CARD/PATH is traced to that file.
pub spec fn Trails.follows_paths(self, cards: Cards, backup: Backup, position: Size) -> Bool {
  every record in backup.records {
    every _, card in cards {
      every file in card.files {
        if file.has_key((record.source() else backup.path).key) { @is_traced_to(position, file) }
      }
    }
  }
}

// However a backup is traced, it isn't lost: it's a listed file's, or a stray under its own name.
pub spec fn Trails.accounts_for(self, cards: Cards, backup: Backup, position: Size) -> Bool {
  @is_stray(position, backup.path) or any _, card in cards {
    any file in card.files { @is_traced_to(position, file) }
  }
}

pub fn Trails.of(self, file: Original) -> List<Size> {
  claim every position: Size { result.has(position) == @is_traced_to(position, file) }

  @by_original.get(file.key()) else []
}

// Returns the strays that have had the name of one of these files.
pub fn Trails.strays_named_like(self, files: [Name]) -> List<Size> {
  claim every path in files {
    every position: Size {
      if @is_stray(position, path) { result.has(position) }
    }
  }

  wanted = Set.of(files.map(path => "{file_name(path.key)}"))
  var found = Set<Size>()
  for name, positions in @strays {
    if wanted.has(name) { found.extend(positions) }
  }

  prove every path in files { wanted.has(file_name(path.key)) }
  prove every name, positions in @strays {
    if wanted.has(name) {
      every position in positions { found.has(position) }
    }
  }

  prove every position in found { found.keys().has(position) }

  found.keys().sorted()
}

// Whether the backup is traced to a listed file, or is a stray with the name of one.
pub spec fn Trails.is_explained(self, cards: Cards, position: Size) -> Bool {
  any _, card in cards {
    any file in card.files {
      @is_traced_to(position, file) or @is_stray(position, file.path)
    }
  }
}

pub fn Trails.explained(self, cards: Cards) -> Set<Size> {
  claim every position in result { @is_explained(cards, position) }

  var found = Set<Size>(), seen = Set<Text>()
  for _, card in cards {
    for file in card.files {
      found.extend(@of(file))
      name = file_name(file.path.key)
      if seen.add(name) and @strays.get(name) is some(positions) { found.extend(positions) }
    }
  }

  found
}

pub fn trace_backups(cards: Cards, backups: [Backup]) -> Trails {
  claim every position, backup in backups { result.follows_paths(cards, backup, position) }
  claim every position, backup in backups { result.accounts_for(cards, backup, position) }

  index = Index(cards, backups)
  var trails = Trails { by_original: Map(), strays: Map() }, settled = Set<Tie>()
  for position in 0..backups.size {
    invariant every done in 0..position {
      every record in backups[done].records {
        path = (record.source() else backups[done].path).key
        if index.keys.has(path) { is_filed(trails.by_original, path, done) }
      }
    }

    invariant every done in 0..position {
      trails.is_stray(done, backups[done].path)
        or any key in index.keys { is_filed(trails.by_original, key, done) }
    }

    history = index.history(backups, position)
    originals = index.trace(backups, position, history, edit settled)
    file_under(edit trails.by_original, originals, position)
    if originals.is_empty() {
      file_under(edit trails.strays, file_names(backups, history), position)
    } else if backups[position].records.any(record => record.kind is :own(row) and row.size == 0) {
      // Whatever is cut to nothing matches an empty file, so that doesn't explain its name.
      explained = Set.of(originals.map(key => "{file_name(key)}"))
      file_under(edit trails.strays, file_names(backups, history).difference(explained), position)
    }
  }

  trails
}

fn file_under(edit positions: Positions, keys: Set<Text>, position: Size) {
  claim every key in keys { is_filed(positions, key, position) }
  claim every key: Text {
    every earlier: Size {
      if is_filed(old positions, key, earlier) { is_filed(positions, key, earlier) }
    }
  }

  for key in keys { positions.get_or_insert(key, []).push(position) }
}

// Finds originals by their keys, which have the form card/path.
type Index {
  cards: Set<Text>,
  keys: Set<Text>,
  by_content: Twins,
  by_file_name: Map<Text, Lookalikes>,
}
  claim every group in @by_content.groups {
    every key in group.files.by_ending { @keys.has(key) }
  }
  claim every _, namesakes in @by_file_name {
    every key in namesakes.by_ending { @keys.has(key) }
  }

spec fn are_among<K: Key>(groups: Map<K, List<Text>>, keys: Set<Text>) -> Bool {
  every _, group in groups {
    every key in group { keys.has(key) }
  }
}

fn Index.new(cards: Cards, backups: [Backup]) -> Index {
  claim every _, card in cards {
    every file in card.files {
      any key in result.keys { file.has_key(key) }
    }
  }

  claim every key in result.keys {
    any _, card in cards {
      any file in card.files { file.has_key(key) }
    }
  }

  var keys = Set<Text>()
  var twins = Map<Content, List<Text>>(), namesakes = Map<Text, List<Text>>()
  for _, card in cards {
    invariant are_among(twins, keys) and are_among(namesakes, keys)

    for file in card.files {
      key = file.key()
      keys.add(key)
      namesakes.get_or_insert(file_name(key), []).push(key)
      twins.get_or_insert((file.size, file.checksums), []).push(key)
    }
  }

  Index {
    cards: Set.of(cards.keys()),
    keys,
    by_content: Twins(twins, backups),
    by_file_name: Map.of_pairs(namesakes.map((name, alike) => (name, Lookalikes(alike)))),
  }
}

// Returns the backup's position and, if its content says nothing, those of its earlier names.
fn Index.history(self, backups: [Backup], position: Size) -> Set<Size> {
  claim result.has(position)

  var seen = Set.of([position]), waiting: List<Size> = [position]
  while waiting.pop() is some(next) {
    for record in backups[next].records {
      :own(row) = record.kind else continue
      earlier = row.renamed_from else continue
      says_nothing = row.size == 0 or @by_content.group_of(record) is none
      if says_nothing and seen.add(earlier) { waiting.push(earlier) }
    }
  }

  seen
}

// Some of a group of twins, which a path on this volume can't tell apart. They're known by the keys
// of the first and the last, and how many there are.
data Tie { volume: Text, group: Size, first: Text, last: Text, count: Size }

// A backup is traced through all of its rows, so one that was overwritten is still tied to the file
// that it used to hold. `settled` has the ties that a good copy has been traced to. Another on the
// same volume adds nothing, so it's traced to just one of the files, and not to thousands. Only a
// good one settles a tie, or one that doesn't count would take the place of one that does.
fn Index.trace(
  self,
  backups: [Backup],
  own_position: Size,
  history: Set<Size>,
  edit settled: Set<Tie>,
) -> Set<Text> {
  claim every key in result { @keys.has(key) }
  claim every position in history {
    every record in backups[position].records {
      path = path_to_trace(backups[position], record)
      if @keys.has(path) { result.has(path) }
    }
  }

  var originals = Set<Text>(), is_good_for = Map<Size, Bool>()
  for position in history {
    backup = backups[position]
    for record in backup.records {
      Guess { by_name, by_content: twins } = @guess(backup, record)
      is_spare = twins is [first, .., last]
        and position == own_position
        and @by_content.group_of(record) is some(group)
        and is_good_for.get_or_insert_by(group, () => {
          @by_content.all_contents(group, content => is_good_copy(backup, content))
        })
        and not settled.add(Tie {
          volume: backup.volume.key,
          group,
          first,
          last,
          count: twins.size,
        })

      originals.extend(if is_spare { twins[..1] } else { twins })
      if by_name is some(key) { originals.add(key) }
    }
  }

  originals
}

// Returns every name that these backups have, or were copied from.
fn file_names(backups: [Backup], history: Set<Size>) -> Set<Text> {
  claim every position in history { result.has(file_name(backups[position].path.key)) }

  var found = Set<Text>()
  for position in history {
    found.add(file_name(backups[position].path.key))
    for record in backups[position].records {
      if record.source() is some(source) { found.add(file_name(source.key)) }
    }
  }

  found
}

// The keys of the files that one row may be about.
type Guess { by_name: Str? = none, by_content: [Text] = [] }

spec fn Index.has_all(self, guess: Guess) -> Bool {
  (if guess.by_name is some(key) { @keys.has(key) })
    and every key in guess.by_content { @keys.has(key) }
}

// Tries the surest evidence first: the whole card/path, then the content, and then the file's name.
// A source that leads nowhere, such as another backup, gives way to the backup's own path.
fn Index.guess(self, backup: Backup, record: Record) -> Guess {
  claim @has_all(result)
  claim if @keys.has(path_to_trace(backup, record)) {
    result.by_name == path_to_trace(backup, record)
  }

  path = path_to_trace(backup, record)
  if @key_at_end_of(path) is some(key) { return Guess { by_name: key } }
  if record.source() is none { return @guess_loosely(path, record) }
  if @key_at_end_of(backup.path.key) is some(key) { return Guess { by_name: key } }

  by_source = @guess_loosely(path, record)
  leads_nowhere = by_source.by_name is none and by_source.by_content.is_empty()
  if leads_nowhere { @guess_loosely(backup.path.key, record) } else { by_source }
}

fn Index.guess_loosely(self, path: Str, record: Record) -> Guess {
  claim @has_all(result)

  card = @card_named_in(path)
  group = @by_content.group_of(record)
  card_twins = @closest_twins(group, card, path)
  by_content = if card_twins.is_empty() { @closest_twins(group, none, path) } else { card_twins }
  if card_twins.first() is some(key) and file_name(key) == file_name(path) {
    return Guess { by_content }
  }

  // Matching one file doesn't rule out being a bad copy of another, as when a clip is cut short to
  // nothing, and so matches an empty file. A camera may put the same name on hundreds of cards, so
  // a tie blames none of them.
  if @by_file_name.get(file_name(path)) is some(namesakes)
      and namesakes.closest(card, path) is [only] {
    return Guess { by_name: only, by_content }
  }

  Guess { by_content }
}

fn Index.key_at_end_of(self, path: Str) -> Str? {
  claim if result is some(key) { @keys.has(key) }
  claim if @keys.has(path) { result == path }

  var ending = path
  while not @keys.has(ending) { ending = try ending.cut('/').1 }
  ending
}

// Returns the innermost folder that has a card's name.
fn Index.card_named_in(self, path: Str) -> Str? {
  (folders, some(_)) = path.cut_last('/') else return none
  folders.split('/').filter(folder => @cards.has(folder)).last()
}

fn Index.closest_twins(self, group: Size?, card: Str?, path: Str) -> [Text] {
  claim every key in result { @keys.has(key) }

  if group is some(at) { @by_content.groups[at].files.closest(card, path) } else { [] }
}

fn path_to_trace(backup: Backup, record: Record) -> Str {
  if record.source() is some(source) { source.key } else { backup.path.key }
}
