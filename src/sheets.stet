// Reads the rows of a CSV file or a hash list by column name. Every mistake is reported with its
// file and line.
import csv
import unicode
import ./checksums { Algorithm, Checksum, Checksums }
import ./hash_lists
import ./names { Name }

// A file's path in the shoot's folder, and its text.
pub data Sheet { name: Text, text: Text }

pub data Line { sheet: Text, number: Int }

pub fn Line.text(self) -> Text { "{@sheet}:{@number}" }

pub data BadInput { line: Line, message: Text }

pub type Row { pub readonly line: Line, headings: [Text], cells: [Text] }

// Calls `handle` for each row that isn't blank. The header needs the `required` columns, and may
// have others.
pub fn Sheet.each_row(self, required: [Str], handle: fn(Row) fails BadInput) fails BadInput {
  claim if succeeds {
    Sheet.each_remaining_row returned _ or hash_lists.each_row returned _
  }

  if hash_lists.is_hash_list(@name) { return hash_lists.each_row(self, handle) }

  {
    var reader = csv.named_reader(@text, csv.guess_separator(@text))
    reader.rename_columns(heading => Name(heading).key.replace(" ", "_"))
    for column in required {
      if not reader.names.any(name => name == column) {
        fail @mistake(reader.line, "there's no {column} column")
      }
    }

    @each_remaining_row(edit reader, handle)
  } catch csv.ParseError(e) {
    fail @mistake(e.line, "{e.kind.message()}")
  }
}

fn Sheet.each_remaining_row(self, edit reader: csv.Reader, handle: fn(Row) fails BadInput) {
  // It reads to the end, and each row is either blank or made into a Row.
  claim if succeeds { last csv.Reader.next returned false }
  claim if succeeds {
    csv.Reader.next.calls.size
      == Sheet.row_at.calls.size + is_blank.calls.count(call => call.result == true) + 1
  }

  while reader.next() {
    if not is_blank(reader.row) { handle(@row_at(reader.line, reader.names, reader.row)) }
  }
}

fn is_blank(cells: [Text]) -> Bool {
  claim result == every cell in cells { cell.is_blank() }

  cells.all(cell => cell.is_blank())
}

// A reader's claims count the calls of this, to say that it passes over no row.
pub fn Sheet.row_at(self, number: Int, headings: [Text], cells: [Text]) -> Row {
  Row { line: @line(number), headings, cells }
}

pub fn Sheet.mistake(self, number: Int, message: Str) -> BadInput {
  BadInput { line: @line(number), message }
}

fn Sheet.line(self, number: Int) -> Line { Line { sheet: @name, number } }

pub fn Row.mistake(self, message: Str) -> BadInput { BadInput { line: @line, message } }

// Returns none if the cell is blank, or the sheet has no such column. A cell that only looks blank,
// as a no-break space does, mustn't become the name of a device or a clip.
pub fn Row.cell(self, column: Str) -> Str? {
  cell = @cells[try @headings.find_where(heading => heading == column)].trim()
  if names.looks_blank(cell) { none } else { cell }
}

pub fn Row.required_cell(self, column: Str) -> Str {
  @cell(column) else fail @mistake("the {column} is blank")
}

pub fn Row.name(self, column: Str) -> Name { Name(@required_cell(column)) }

pub fn Row.path(self, column: Str) -> Name {
  cell = @required_cell(column)
  names.read_path(cell) else fail @mistake("the {column} \"{cell}\" isn't a plain path to a file")
}

pub fn Row.optional_path(self, column: Str) -> Name? {
  if @cell(column) is none { none } else { @path(column) }
}

pub fn Row.size(self) -> Int {
  cell = @required_cell("size")
  cell.parse_digits(10) else fail @mistake("the size \"{cell}\" isn't a number of bytes")
}

// Spaces separate them. There are none if the cell is blank, as it is for a file that nobody
// hashed.
pub fn Row.checksums(self) -> Checksums {
  cell = @cell("checksum") else return []
  var found = unicode.words(cell).map(word => {
    Checksum.read(word) else {
      prefixes = Algorithm.all.map(algorithm => "{algorithm.name}:").join(" ")
      fail @mistake("the checksum \"{cell}\" isn't a whole hex digest after one of {prefixes}")
    }
  })

  checksums.put_in_order(edit found)
  for at in 1..found.size {
    if found[at].algorithm == found[at - 1].algorithm {
      fail @mistake("there are two {found[at].algorithm.name} checksums")
    }
  }

  found
}
