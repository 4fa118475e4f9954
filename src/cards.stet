// What is on each camera card. These files are the originals that every copy is held against.
import ./checksums { Checksum }
import ./names { Name }
import ./sheets { Line, Row, Sheet }

// `clip` is the clip that the file is part of, if the listing says.
pub data Original { card: Name, path: Name, size: Int, checksum: Checksum?, clip: Name? = none }

// One load of a card, from when it was formatted until it's wiped.
pub data Card { name: Name, files: List<Original> }

// Cards by the keys of their names.
pub type Cards = Map<Text, Card>

// Tells this file from every other in the shoot.
pub fn Original.key(self) -> Text { "{@card.key}/{@path.key}" }

// A card may be spread over several listings, and a file may be listed again if it's the same.
pub fn read_listings(listings: [Sheet]) -> Cards {
  var cards = Cards(), seen = Map<Text, (Size, Line)>()
  for listing in listings {
    listing.each_row(["card", "path", "size", "checksum"], row => {
      file = read_original(row)
      edit card = cards.get_or_insert(file.card.key, Card { name: file.card, files: [] })
      if seen.get(file.key()) is some((index, line)) {
        if not file.is_listed_like(card.files[index]) {
          fail row.mistake(
            "{file.card.shown}/{file.path.shown} is listed differently at {line.text()}. "
              + "If the card was reused, give each load its own name"
          )
        }
      } else {
        seen[file.key()] = (card.files.size, row.line)
        card.files.push(file)
      }
    })
  }

  cards
}

// Returns none for a blank name, or one with a character that has another use: a slash comes
// between a card and a path, and a plus between the cards of a clip.
pub fn read_card_name(text: Str) -> Name? {
  name = Name(text)
  if name.key.is_empty() or name.key.bytes.any(byte => byte is '/' | '\\' | '+') { return none }
  name
}

fn read_original(row: Row) -> Original {
  card = read_card_name(row.required_cell("card"))
    else fail row.mistake("a card needs a name with no slash or plus in it")
  clip = row.cell("clip").map(name => Name(name))
  Original { card, path: row.path("path"), size: row.size(), checksum: row.checksum(), clip }
}

fn Original.is_listed_like(self, other: Original) -> Bool {
  @size == other.size and @checksum == other.checksum and @clip?.key == other.clip?.key
}
