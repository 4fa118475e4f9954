// Finds the files that a manifest says were copied from a card, but that its listing lacks.
import ./backups { Backup }
import ./cards { Cards, Original }
import ./checksums { are_matching }
import ./contents { Contents }
import ./names { Name, ending_of, endings, ends_in }
import ./records { OwnRow, Record }
import ./sheets { Line }

// `card` is the key of the card's name, and `path` is where the file is on it, which is all that's
// known of the file. `backup` is the position of its first backup.
pub data Omission { card: Text, path: Name, source: Name, backup: Size, line: Line }

// Like any other path, an omission's has no spaces at either end.
spec fn Omission.is_at(self, card: Str, path: Str) -> Bool {
  @card == card and @path.key == path.trim()
}

// Whether the row may be about this file, since one path ends in the other or the row matches it.
spec fn may_be(file: Original, path: Str, row: OwnRow) -> Bool {
  ends_in(file.path.key, path)
    or ends_in(path, file.path.key)
    or (file.size > 0 and row.size == file.size and are_matching(row.checksums, file.checksums))
}

// The card and the path of the row's source, if that listing has nothing that could be the file.
// Spaces around the card's name don't matter.
spec fn unlisted_source(cards: Cards, record: Record) -> (Str, Str)? {
  :own(row) = record.kind else return none
  source = try row.source
  (folder, some(path)) = source.key.trim_prefix("volumes/").cut('/') else return none
  card = folder.trim()
  listed = try cards.get(card)
  if any file in listed.files { may_be(file, path, row) } { none } else { (card, path) }
}

spec fn are_found(found: Map<(Text, Text), Omission>, cards: Cards, records: [Record]) -> Bool {
  every record in records {
    if unlisted_source(cards, record) is some((card, path)) {
      any key, _ in found { key.0 == card and key.1 == path }
    }
  }
}

// Goes only by a source that begins with the card. One that has the card's name further in may be
// something that was added to another backup, such as an offload's log.
pub fn find_omissions(cards: Cards, backups: [Backup]) -> List<Omission> {
  // Any row can show that a listing is short, whatever its status and whichever rows came before.
  claim every backup in backups {
    every record in backup.records {
      if unlisted_source(cards, record) is some((card, path)) {
        any omission in result { omission.is_at(card, path) }
      }
    }
  }

  var listings = Map<Text, Listing>(), found = Map<(Text, Text), Omission>()
  for position, backup in backups {
    invariant are_listings_of(listings, cards)
    invariant every done in backups[..position] { are_found(found, cards, done.records) }

    for at, record in backup.records {
      invariant are_listings_of(listings, cards)
      invariant every done in backups[..position] { are_found(found, cards, done.records) }
      invariant are_found(found, cards, backup.records[..at])
      invariant every key, omission in found { omission.is_at(key.0, key.1) }

      :own(row) = record.kind else continue
      source = row.source else continue
      (card, some(path)) = names.split_mount(source.key) else continue
      if listing_lacks(edit listings, cards, card, path, row) {
        omission = Omission {
          card,
          path: ending_of(source, path),
          source,
          backup: position,
          line: record.line,
        }

        _ = found.get_or_insert((card, path), omission)
      }
    }
  }

  found.values()
}

spec fn are_listings_of(listings: Map<Text, Listing>, cards: Cards) -> Bool {
  every key, listing in listings {
    cards.get(key) is some(listed) and listing.is_within(listed.files)
  }
}

// Whether the card is listed, with nothing that could be the file. `listings` keeps what was worked
// out for each card that has been asked about.
fn listing_lacks(
  edit listings: Map<Text, Listing>,
  cards: Cards,
  card: Str,
  path: Str,
  row: OwnRow,
) -> Bool {
  claim if are_listings_of(old listings, cards) { are_listings_of(listings, cards) }
  claim if are_listings_of(old listings, cards) and cards.get(card) is some(listed) {
    result or any file in listed.files { may_be(file, path, row) }
  }

  listed = cards.get(card) else return false
  not listings.get_or_insert_by(card, () => Listing(listed.files)).may_have(path, row)
}

// What one card's files can be known by.
type Listing { paths: Set<Text>, endings: Set<Text>, contents: Contents }

// Whether all that it knows comes from these files.
spec fn Listing.is_within(self, files: [Original]) -> Bool {
  (every path in @paths {
    any file in files { file.path.key == path }
  })
    and (every ending in @endings {
      any file in files { ends_in(file.path.key, ending) }
    })
    and every content in @contents.all {
      any file in files {
        file.size > 0 and file.size == content.0 and file.checksums == content.1
      }
    }
}

fn Listing.new(files: [Original]) -> Listing {
  claim result.is_within(files)

  var paths = Set<Text>(), path_endings = Set<Text>()
  for file in files {
    paths.add(file.path.key)
    for ending in endings(file.path.key) { path_endings.add(ending) }
  }

  held = Set.of(files.filter(file => file.size > 0).map(file => (file.size, file.checksums)))
  Listing { paths, endings: path_endings, contents: Contents(held.keys()) }
}

// A listing and a source may start their paths from different folders of the card.
fn Listing.may_have(self, path: Str, row: OwnRow) -> Bool {
  claim every files: List<Original> {
    if result and @is_within(files) {
      any file in files { may_be(file, path, row) }
    }
  }

  if @endings.has(path) or endings(path).any(ending => @paths.has(ending)) { return true }
  row.size is some(size) and not @contents.matching(size, row.checksums).is_empty()
}
