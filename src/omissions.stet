// Finds the files that a manifest says were copied from a card, but that its listing lacks.
import ./backups { Backup, Record }
import ./cards { Cards, Original }
import ./checksums { Checksum }
import ./names { Name, endings }
import ./sheets { Line }

// `card` is the key of the card's name, and `backup` is the position of the file's first backup.
pub data Omission { card: Text, source: Name, backup: Size, line: Line }

// Goes only by a source that begins with the card. One that has the card's name further in may be
// something that was added to another backup, such as an offload's log.
pub fn find_omissions(cards: Cards, backups: [Backup]) -> List<Omission> {
  var listings = Map<Text, Listing>(), found = Map<(Text, Text), Omission>()
  for position, backup in backups {
    for record in backup.records {
      source = record.source else continue
      (card, some(path)) = source.key.trim_prefix("volumes/").cut('/') else continue
      listed = cards.get(card) else continue
      if not listings.get_or_insert_by(card, () => Listing(listed.files)).may_have(path, record) {
        omission = Omission { card, source, backup: position, line: record.line }
        _ = found.get_or_insert((card, path), omission)
      }
    }
  }

  found.values()
}

// What one card's files can be known by.
type Listing { paths: Set<Text>, endings: Set<Text>, contents: Set<(Int, Checksum)> }

fn Listing.new(files: [Original]) -> Listing {
  var listing = Listing { paths: Set(), endings: Set(), contents: Set() }
  for file in files {
    listing.paths.add(file.path.key)
    for ending in endings(file.path.key) { listing.endings.add(ending) }
    if file.size > 0 and file.checksum is some(checksum) {
      listing.contents.add((file.size, checksum))
    }
  }

  listing
}

// A listing and a source may start their paths from different folders of the card.
fn Listing.may_have(self, path: Str, record: Record) -> Bool {
  if @endings.has(path) or endings(path).any(ending => @paths.has(ending)) { return true }
  (some(size), some(checksum)) = (record.size, record.checksum) else return false
  @contents.has((size, checksum))
}
