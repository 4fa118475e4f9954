// Works out which file on a card each backup was meant to be, even if it was renamed or damaged.
// This only proposes. Whether a backup counts is for the copies module to decide, so a wrong guess
// here can't make a bad copy count.
import ./backups { Backup, Record }
import ./cards { Cards, Original }
import ./checksums { Checksum }

// For each original's key, the positions of its backups in the list that was traced.
pub type Trails { by_original: Map<Text, List<Size>> }

pub fn Trails.of(self, file: Original) -> List<Size> { @by_original.get(file.key()) else [] }

pub fn trace_backups(cards: Cards, backups: [Backup]) -> Trails {
  index = Index(cards)
  var by_original = Map<Text, List<Size>>()
  for position in 0..backups.size {
    for key in index.trace(backups, position) { by_original.get_or_insert(key, []).push(position) }
  }

  Trails { by_original }
}

// Finds originals by their keys, which have the form card/path.
type Index {
  cards: Set<Text> = Set(),
  keys: Set<Text> = Set(),
  by_content: Map<(Int, Checksum), List<Text>> = Map(),
  by_file_name: Map<Text, List<Text>> = Map(),
}

fn Index.new(cards: Cards) -> Index {
  var index = Index {}
  for card_key, card in cards {
    index.cards.add(card_key)
    for file in card.files {
      key = file.key()
      index.keys.add(key)
      index.by_file_name.get_or_insert(file_name(key), []).push(key)
      if file.checksum is some(checksum) {
        index.by_content.get_or_insert((file.size, checksum), []).push(key)
      }
    }
  }

  index
}

// A backup is traced through all of its rows, so one that was overwritten is still tied to the file
// that it used to hold. If its content says nothing, it's traced through its earlier names too.
fn Index.trace(self, backups: [Backup], position: Size) -> Set<Text> {
  var originals = Set<Text>(), seen = Set.of([position]), waiting: List<Size> = [position]
  while waiting.pop() is some(next) {
    backup = backups[next]
    for record in backup.records {
      originals.extend(@originals_of(backup, record))
      if record.renamed_from is some(earlier) and @with_content_of(record).is_empty() {
        if seen.add(earlier) { waiting.push(earlier) }
      }
    }
  }

  originals
}

// Tries the surest evidence first: the whole card/path, then the content, and then the file's name.
fn Index.originals_of(self, backup: Backup, record: Record) -> List<Text> {
  path = (record.source else backup.path).key
  if @key_at_end_of(path) is some(key) { return [key] }

  clue = Clue { path, card: @card_named_in(path) }
  twins = clue.closest(@with_content_of(record))
  if twins.any(key => clue.fits(key)) { return twins }

  // Matching one file doesn't rule out being a bad copy of another, as when a clip is cut short to
  // nothing, and so matches an empty file.
  namesakes = @by_file_name.get(file_name(path)) else return twins
  twins + clue.closest(namesakes.filter(key => clue.fits(key)))
}

fn Index.key_at_end_of(self, path: Str) -> Str? {
  var ending = path
  while not @keys.has(ending) { ending = try ending.cut('/').1 }
  ending
}

// Returns the innermost folder that has a card's name.
fn Index.card_named_in(self, path: Str) -> Str? {
  (folders, some(_)) = path.cut_last('/') else return none
  folders.split('/').filter(folder => @cards.has(folder)).last()
}

fn Index.with_content_of(self, record: Record) -> [Text] {
  (some(size), some(checksum)) = (record.size, record.checksum) else return []
  @by_content.get((size, checksum)) else []
}

// What a backup's path suggests about where it came from.
data Clue { path: Str, card: Str? }

// Whether the original has the backup's file name, and is on the right card if the path names one.
fn Clue.fits(self, key: Str) -> Bool {
  file_name(key) == file_name(@path) and (@card is none or @names_card_of(key))
}

fn Clue.names_card_of(self, key: Str) -> Bool { @card is some(card) and key.cut('/').0 == card }

// Returns the originals that are most like the path, which is several if nothing tells them apart.
fn Clue.closest(self, keys: [Text]) -> List<Text> {
  best = keys.map(key => @likeness(key)).max() else return []
  keys.filter(key => @likeness(key) == best)
}

fn Clue.likeness(self, key: Str) -> (Bool, Int) { (@names_card_of(key), shared_ending(@path, key)) }

// Counts the whole names with which both paths end.
fn shared_ending(first: Str, second: Str) -> Int {
  first_names = first.split('/').list().reversed()
  second_names = second.split('/').list().reversed()
  var shared = 0
  while first_names.get(shared) is some(name) and second_names.get(shared) == name { shared += 1 }
  shared
}

fn file_name(path: Str) -> Str { path.cut_last('/').1 else path }
