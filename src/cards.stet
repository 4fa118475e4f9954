// What is on each camera card. These files are the originals that every copy is held against.
import ./checksums { Checksum, Checksums, are_matching }
import ./names { Name }
import ./sheets { BadInput, Line, Row, Sheet }

// `clip` is the clip that the file is part of, if any of its rows says.
pub data Original { card: Name, path: Name, size: Int, checksums: Checksums, clip: Name? = none }

// One load of a card, from when it was formatted until it's wiped.
pub data Card { name: Name, files: List<Original> }

// Cards by the keys of their names.
pub type Cards = Map<Text, Card>

// Tells this file from every other in the shoot.
pub fn Original.key(self) -> Text {
  claim @has_key(result)

  "{@card.key}/{@path.key}"
}

pub spec fn Original.has_key(self, key: Text) -> Bool {
  key.bytes == @card.key.bytes + ['/'] + @path.key.bytes
}

// Whether the file is on its card, however its path is spelled there. Other rows may have added to
// its checksums, or given it a clip.
pub spec fn is_listed(cards: Cards, file: Original) -> Bool {
  cards.get(file.card.key) is some(card) and any kept in card.files {
    kept.path.key == file.path.key
      and kept.size == file.size
      and (every checksum in file.checksums { kept.checksums.has(checksum) })
      and keeps_clip(kept, file)
  }
}

spec fn keeps_clip(kept: Original, row: Original) -> Bool {
  row.clip is none or kept.clip?.key == row.clip?.key
}

spec fn is_same_place(file: Original, other: Original) -> Bool {
  file.card.key == other.card.key and file.path.key == other.path.key
}

// A card may be spread over several listings, and a file may be listed again if its rows match.
pub fn read_listings(listings: [Sheet]) -> Cards {
  // Every row of every listing is read, and its file is kept on its card.
  claim if succeeds {
    every listing in listings { Sheet.each_row(listing, _, _) returned _ }
  }

  claim if succeeds {
    read_original.calls.size == Sheet.row_at.calls.size and read_original never failed
  }

  claim if succeeds {
    every read_original(_) returned file { is_listed(result, file) }
  }

  // A file has no checksum that none of its rows gave, and every two of its rows match.
  claim if succeeds {
    every _, card in result {
      every kept in card.files {
        every checksum in kept.checksums {
          any read_original(_) returned file {
            is_same_place(file, kept) and file.checksums.has(checksum)
          }
        }
      }
    }
  }

  claim if succeeds {
    every read_original(_) returned file {
      every read_original(_) returned other {
        if is_same_place(file, other) {
          file.checksums == other.checksums or are_matching(file.checksums, other.checksums)
        }
      }
    }
  }

  // A file has the clip that any of its rows gave, and has none unless one of them did.
  claim if succeeds {
    every read_original(_) returned file {
      every _, card in result {
        every kept in card.files {
          if is_same_place(file, kept) { keeps_clip(kept, file) }
        }
      }
    }
  }

  claim if succeeds {
    every _, card in result {
      every kept in card.files {
        kept.clip is none or any read_original(_) returned file {
          is_same_place(file, kept) and file.clip == kept.clip
        }
      }
    }
  }

  claim if succeeds {
    every key, card in result {
      card.name.key == key and every kept in card.files { kept.card.key == key }
    }
  }

  var known = ListedFiles {}
  for listing in listings {
    invariant every read_original(_) returned file { known.rows.has(file) }
    invariant every row in known.rows {
      any read_original(_) returned file { file == row }
    }

    known.add_listing(listing)
  }

  known.cards()
}

// `files` goes by the keys of a card and a path.
type ListedFiles {
  files: Map<(Text, Text), Listed> = Map(),
  rows: ProofOnly<List<Original>> = proof_only([]),
}
  claim every place, listed in @files { place == (listed.file.card.key, listed.file.path.key) }
  claim every row in @rows {
    @files.get((row.card.key, row.path.key)) is some(listed) and listed.has_row(row)
  }
  claim every _, listed in @files {
    every checksum in listed.file.checksums { gives_checksum(@rows, listed.file, checksum) }
  }
  claim every _, listed in @files { listed.file.clip is none or gives_clip(@rows, listed.file) }

spec fn gives_checksum(rows: [Original], file: Original, checksum: Checksum) -> Bool {
  any row in rows { is_same_place(row, file) and row.checksums.has(checksum) }
}

spec fn gives_clip(rows: [Original], file: Original) -> Bool {
  any row in rows { is_same_place(row, file) and row.clip == file.clip }
}

fn ListedFiles.add_listing(edit self, listing: Sheet) {
  claim if succeeds {
    every row in old @rows { @rows.has(row) }
  }

  claim if succeeds {
    every read_original(_) returned file { @rows.has(file) }
  }

  claim if succeeds {
    every row in @rows {
      (old @rows).has(row) or any read_original(_) returned file { file == row }
    }
  }

  listing.each_row(["card", "path", "size", "checksum"], row => {
    @add(read_original(row), row.line)
  })
}

fn ListedFiles.add(edit self, take file: Original, line: Line) {
  claim if succeeds {
    every row: Original { @rows.has(row) == ((old @rows).has(row) or row == old file) }
  }

  place = (file.card.key, file.path.key)
  if edit @files.get(place) is some(listed) {
    listed.add(file, line)
  } else {
    @files[place] = Listed { rows: [file.row_at(line)], file }
  }

  @rows = proof_only(@rows + [old file])
}

fn ListedFiles.cards(take self) -> Cards {
  claim every key, card in result {
    card.name.key == key and every kept in card.files { kept.card.key == key }
  }

  claim every _, listed in (old self).files {
    result.get(listed.file.card.key) is some(card) and card.files.has(listed.file)
  }

  claim every _, card in result {
    every kept in card.files {
      any _, listed in (old self).files { listed.file == kept }
    }
  }

  var cards: Cards = Map()
  for _, listed in take @files {
    file = take listed.file
    cards.get_or_insert(file.card.key, Card { name: file.card, files: [] }).files.push(file)
  }

  cards
}

// What can differ between the rows of one file. A row that has a clip has the file's.
data ListedRow { checksums: Checksums, has_clip: Bool, line: Line }

fn Original.row_at(self, line: Line) -> ListedRow {
  ListedRow { checksums: @checksums, has_clip: @clip is not none, line }
}

// A file, with each of its rows that doesn't repeat an earlier one.
type Listed { file: Original, rows: List<ListedRow> }
  claim (@file.clip is not none) == any row in @rows { row.has_clip }
  claim @rows.size > 0
  claim every row in @rows {
    every checksum in row.checksums { @file.checksums.has(checksum) }
  }
  claim every row in @rows {
    every other in @rows {
      row.checksums == other.checksums or are_matching(row.checksums, other.checksums)
    }
  }

spec fn Listed.has_row(self, row: Original) -> Bool {
  @file.size == row.size
    and keeps_clip(@file, row)
    and any known in @rows { known.checksums == row.checksums }
}

fn Listed.add(edit self, again: Original, line: Line) {
  claim if succeeds { @has_row(again) }
  claim every row: Original {
    if (old self).has_row(row) { @has_row(row) }
  }

  claim @file.card == old @file.card and @file.path == old @file.path
  claim @file.clip == old @file.clip or (succeeds and @file.clip == again.clip)
  claim every checksum in @file.checksums {
    (old @file).checksums.has(checksum) or (succeeds and again.checksums.has(checksum))
  }

  // Each row is compared, since two that share no algorithm may be about two loads of the card.
  for earlier in @rows {
    if not again.is_listed_like(@file, earlier) {
      message = "{again.card.shown}/{again.path.shown} is listed differently at "
        + "{earlier.line.text()}. If the card was reused, give each load its own name"
      fail BadInput { line, message }
    }
  }

  added = again.row_at(line)
  if @rows.any(row => row.checksums == added.checksums and row.has_clip == added.has_clip) {
    return
  }

  checksums.add_all(edit @file.checksums, again.checksums)
  if @file.clip is none { @file.clip = again.clip }
  @rows.push(added)
}

// Returns none for a blank name, or one with a character that has another use: a slash comes
// between a card and a path, and a plus between the cards of a clip. People also list cards with
// commas, semicolons and ampersands, and such a list mustn't be taken for one card.
pub fn read_card_name(text: Str) -> Name? {
  name = Name(text)
  has_separator = name.key.bytes.any(byte => byte is '/' | '\\' | '+' | ',' | ';' | '&')
  if name.key.is_empty() or has_separator { return none }
  name
}

fn read_original(row: Row) -> Original {
  card = read_card_name(row.required_cell("card")) else fail row.mistake(
    "a card needs a name with no slash or plus in it, and no comma, semicolon or ampersand"
  )
  clip = row.cell("clip").map(name => Name(name))
  Original { card, path: row.path("path"), size: row.size(), checksums: row.checksums(), clip }
}

// `earlier` is one of the rows that `kept` was made from.
fn Original.is_listed_like(self, kept: Original, earlier: ListedRow) -> Bool {
  @size == kept.size
    and (@clip is none or not earlier.has_clip or @clip?.key == kept.clip?.key)
    and (@checksums == earlier.checksums or checksums.agree(@checksums, earlier.checksums))
}
