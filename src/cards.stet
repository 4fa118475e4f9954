// What is on each camera card. These files are the originals that every copy is held against.
import ./checksums { Checksums, are_matching }
import ./names { Name }
import ./sheets { BadInput, Line, Row, Sheet }

// `clip` is the clip that the file is part of, if the listing says.
pub data Original { card: Name, path: Name, size: Int, checksums: Checksums, clip: Name? = none }

// One load of a card, from when it was formatted until it's wiped.
pub data Card { name: Name, files: List<Original> }

// Cards by the keys of their names.
pub type Cards = Map<Text, Card>

// Tells this file from every other in the shoot.
pub fn Original.key(self) -> Text {
  claim @has_key(result)

  "{@card.key}/{@path.key}"
}

pub spec fn Original.has_key(self, key: Text) -> Bool {
  key.bytes == @card.key.bytes + ['/'] + @path.key.bytes
}

// Whether the file is on its card, however its path is spelled there. Other rows may have added to
// its checksums.
pub spec fn is_listed(cards: Cards, file: Original) -> Bool {
  cards.get(file.card.key) is some(card) and any kept in card.files {
    kept.path.key == file.path.key
      and kept.size == file.size
      and (every checksum in file.checksums { kept.checksums.has(checksum) })
      and kept.clip?.key == file.clip?.key
  }
}

spec fn is_same_place(file: Original, other: Original) -> Bool {
  file.card.key == other.card.key and file.path.key == other.path.key
}

// A card may be spread over several listings, and a file may be listed again if its rows match.
pub fn read_listings(listings: [Sheet]) -> Cards {
  // Every row of every listing is read, and its file is kept on its card.
  claim if succeeds {
    every listing in listings { Sheet.each_row(listing, _, _) returned _ }
  }

  claim if succeeds {
    read_original.calls.size == Sheet.row_at.calls.size and read_original never failed
  }

  claim if succeeds {
    every read_original(_) returned file { is_listed(result, file) }
  }

  // A file has no checksum that none of its rows gave, and every two of its rows match.
  claim if succeeds {
    every _, card in result {
      every kept in card.files {
        every checksum in kept.checksums {
          any read_original(_) returned file {
            is_same_place(file, kept) and file.checksums.has(checksum)
          }
        }
      }
    }
  }

  claim if succeeds {
    every read_original(_) returned file {
      every read_original(_) returned other {
        if is_same_place(file, other) {
          file.checksums == other.checksums or are_matching(file.checksums, other.checksums)
        }
      }
    }
  }

  claim if succeeds {
    every key, card in result { card.name.key == key }
  }

  var catalog = Catalog {}
  for listing in listings {
    listing.each_row(["card", "path", "size", "checksum"], row => {
      catalog.add(read_original(row), row.line)
    })
  }

  catalog.cards
}

// Where on its card a file is, and the first row that gave it each set of checksums.
data Seen { index: Size, rows: List<(Checksums, Line)> }

// `seen` goes by the keys of a card and a path.
type Catalog { cards: Cards = Map(), seen: Map<(Text, Text), Seen> = Map() }
  claim every key, card in @cards { card.name.key == key }
  claim every key, first in @seen {
    @cards.get(key.0) is some(card)
      and first.index < card.files.size
      and card.files[first.index].path.key == key.1
  }

fn Catalog.add(edit self, take file: Original, line: Line) {
  claim if succeeds { is_listed(@cards, old file) }
  claim every other: Original {
    if is_listed(old @cards, other) { is_listed(@cards, other) }
  }

  key = (file.card.key, file.path.key)
  edit card = @cards.get_or_insert(file.card.key, Card { name: file.card, files: [] })
  edit seen = @seen.get(key) else {
    @seen[key] = Seen { index: card.files.size, rows: [(file.checksums, line)] }
    card.files.push(file)
    return
  }

  // Each row is compared, since two that share no algorithm may be about two loads of the card.
  edit kept = card.files[seen.index]
  for (earlier, earlier_line) in seen.rows {
    if not file.is_listed_like(kept, earlier) {
      message =
        "{file.card.shown}/{file.path.shown} is listed differently at {earlier_line.text()}. "
          + "If the card was reused, give each load its own name"
      fail BadInput { line, message }
    }
  }

  if seen.rows.any(row => row.0 == file.checksums) { return }

  checksums.add_all(edit kept.checksums, file.checksums)
  seen.rows.push((file.checksums, line))
}

// Returns none for a blank name, or one with a character that has another use: a slash comes
// between a card and a path, and a plus between the cards of a clip. People also list cards with
// commas, semicolons and ampersands, and such a list mustn't be taken for one card.
pub fn read_card_name(text: Str) -> Name? {
  name = Name(text)
  has_separator = name.key.bytes.any(byte => byte is '/' | '\\' | '+' | ',' | ';' | '&')
  if name.key.is_empty() or has_separator { return none }
  name
}

fn read_original(row: Row) -> Original {
  card = read_card_name(row.required_cell("card")) else fail row.mistake(
    "a card needs a name with no slash or plus in it, and no comma, semicolon or ampersand"
  )
  clip = row.cell("clip").map(name => Name(name))
  Original { card, path: row.path("path"), size: row.size(), checksums: row.checksums(), clip }
}

// `earlier` has the checksums of one of the rows that `kept` was made from.
fn Original.is_listed_like(self, kept: Original, earlier: Checksums) -> Bool {
  @size == kept.size
    and @clip?.key == kept.clip?.key
    and (@checksums == earlier or checksums.agree(@checksums, earlier))
}
