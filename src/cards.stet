// What is on each camera card. These files are the originals that every copy is held against.
import ./checksums { Checksums }
import ./names { Name }
import ./sheets { BadInput, Line, Row, Sheet }

// `clip` is the clip that the file is part of, if the listing says.
pub data Original { card: Name, path: Name, size: Int, checksums: Checksums, clip: Name? = none }

// One load of a card, from when it was formatted until it's wiped.
pub data Card { name: Name, files: List<Original> }

// Cards by the keys of their names.
pub type Cards = Map<Text, Card>

// Tells this file from every other in the shoot.
pub fn Original.key(self) -> Text {
  claim @has_key(result)

  "{@card.key}/{@path.key}"
}

pub spec fn Original.has_key(self, key: Text) -> Bool {
  key.bytes == @card.key.bytes + ['/'] + @path.key.bytes
}

// Whether the file is on its card, however its path is spelled there.
pub spec fn is_listed(cards: Cards, file: Original) -> Bool {
  cards.get(file.card.key) is some(card) and any kept in card.files {
    kept.path.key == file.path.key
      and kept.size == file.size
      and kept.checksums == file.checksums
      and kept.clip?.key == file.clip?.key
  }
}

// A card may be spread over several listings, and a file may be listed again if it's the same.
pub fn read_listings(listings: [Sheet]) -> Cards {
  // Every row of every listing is read, and its file is kept on its card.
  claim if succeeds {
    every listing in listings { Sheet.each_row(listing, _, _) returned _ }
  }

  claim if succeeds {
    read_original.calls.size == Sheet.row_at.calls.size and read_original never failed
  }

  claim if succeeds {
    every read_original(_) returned file { is_listed(result, file) }
  }

  claim if succeeds {
    every key, card in result { card.name.key == key }
  }

  var catalog = Catalog {}
  for listing in listings {
    listing.each_row(["card", "path", "size", "checksum"], row => {
      catalog.add(read_original(row), row.line)
    })
  }

  catalog.cards
}

// `seen` goes by the keys of a card and a path, and says where on that card the file is.
type Catalog { cards: Cards = Map(), seen: Map<(Text, Text), (Size, Line)> = Map() }
  claim every key, card in @cards { card.name.key == key }
  claim every key, first in @seen {
    @cards.get(key.0) is some(card)
      and first.0 < card.files.size
      and card.files[first.0].path.key == key.1
  }

fn Catalog.add(edit self, take file: Original, line: Line) {
  claim if succeeds { is_listed(@cards, old file) }
  claim every other: Original {
    if is_listed(old @cards, other) { is_listed(@cards, other) }
  }

  key = (file.card.key, file.path.key)
  edit card = @cards.get_or_insert(file.card.key, Card { name: file.card, files: [] })
  if @seen.get(key) is some((index, first_line)) {
    if not file.is_listed_like(card.files[index]) {
      message = "{file.card.shown}/{file.path.shown} is listed differently at {first_line.text()}. "
        + "If the card was reused, give each load its own name"
      fail BadInput { line, message }
    }
  } else {
    @seen[key] = (card.files.size, line)
    card.files.push(file)
  }
}

// Returns none for a blank name, or one with a character that has another use: a slash comes
// between a card and a path, and a plus between the cards of a clip. People also list cards with
// commas, semicolons and ampersands, and such a list mustn't be taken for one card.
pub fn read_card_name(text: Str) -> Name? {
  name = Name(text)
  has_separator = name.key.bytes.any(byte => byte is '/' | '\\' | '+' | ',' | ';' | '&')
  if name.key.is_empty() or has_separator { return none }
  name
}

fn read_original(row: Row) -> Original {
  card = read_card_name(row.required_cell("card")) else fail row.mistake(
    "a card needs a name with no slash or plus in it, and no comma, semicolon or ampersand"
  )
  clip = row.cell("clip").map(name => Name(name))
  Original { card, path: row.path("path"), size: row.size(), checksums: row.checksums(), clip }
}

fn Original.is_listed_like(self, other: Original) -> Bool {
  @size == other.size and @checksums == other.checksums and @clip?.key == other.clip?.key
}
