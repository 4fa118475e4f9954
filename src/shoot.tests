// Writes generated rows as the many kinds of CSV file that people save, in a folder, and checks
// that the shoot has exactly those rows.
import io
import system { FakeDisk }
import ./checksums { Checksum }
import ./folder
import ./helpers { Few, Outcome, time_cell, today, xxh }

with Fs, Disk, FileInfo, FileControl = FakeDisk.new()

table Separator | text: Str {
  comma         | ","
  semicolon     | ";"
  tab           | "\t"
  bar           | "|"
}

// `turn` is how many columns are moved from the front to the back.
data Style {
  separator: Separator,
  turn: Few,
  is_quoted: Bool,
  is_from_windows: Bool,
  has_blank_rows: Bool,
  ends_last_line: Bool,
}

const sheet_names: [Str] = ["day1.csv", "day 2/unit.b/LOG.TXT", "notes"]

// The cells of a row, and which of the three sheets it's in.
data Placed { sheet: Few, cells: List<Text> }

fn place(sheet: Few, row: Str) -> Placed {
  Placed { sheet, cells: row.split(',').map(cell => "{cell}") }
}

fn Style.line(self, cells: [Text]) -> Text {
  turned = cells[@turn..] + cells[..@turn]
  turned.map(cell => if @is_quoted { "\"{cell}\"" } else { cell }).join(@separator.text)
}

// Each sheet gets a column of remarks, some of which look like the end of a row or a comment.
fn Style.sheet(self, header: Str, rows: [Placed], sheet: Few) -> Text {
  columns =
    header.split(',').map(name => if @is_from_windows { name.upper_ascii() } else { "{name}" })
  var lines: List<Text> = [@line(columns + ["remarks"])]
  for row in rows.filter(row => row.sheet == sheet) {
    if @has_blank_rows {
      lines.extend(["", @line(List.filled(columns.size + 1, " "))])
    }

    lines.push(@line(row.cells + [if @is_quoted { "a,b;\n\"\"c\"\"" } else { "# NG" }]))
  }

  (start, ending) = if @is_from_windows { ("\u{feff}", "\r\n") } else { ("", "\n") }
  "{start}{lines.join(ending)}{if @ends_last_line { ending } else { "" }}"
}

// Puts the rows in one of the shoot's three folders, and leaves the other two without any.
fn read_back(subfolder: Str, rows: [Placed], style: Style) -> Shoot {
  headers = [
    ("cards", "card,path,size,checksum,clip"),
    ("reports", "clip,card"),
    ("backups", "volume,path,size,checksum,status,source,renamed_from,time"),
  ]

  for (name, header) in headers {
    io.make_folders("shoot/{name}/day 2/unit.b")
    for sheet, sheet_name in sheet_names {
      text = style.sheet(header, if name == subfolder { rows } else { [] }, sheet)
      io.save(system.any_path("shoot/{name}/{sheet_name}"), text)
    }
  }

  io.save("shoot/devices.csv", "volume,device\nn0,RAID\nn1,RAID\nn2,SSD")
  read_shoot(folder.read_paperwork("shoot"), today())
}

// A name has one key, and is spelled in two ways.
data Spelled { number: Few, is_upper_case: Bool }

fn Spelled.key(self) -> Text { "n{@number}" }

fn Spelled.text(self) -> Text {
  if @is_upper_case { " N{@number}" } else { @key() }
}

fn cell_of(checksums: [Checksum]) -> Text { checksums.map(checksum => checksum.text()).join(" ") }

data FileRow { sheet: Few, card: Spelled, path: Spelled }

test "every file of a listing reaches the shoot" (rows: List<FileRow>, style: Style) {
  // The path decides the rest of the row, since a file can't be listed in two ways.
  details: List<Text> = [",0,,", ",5,{xxh(1)},", ",5,{xxh(1)},c1"]
  placed = rows.map(row => {
    place(row.sheet, "{row.card.text()},{row.path.text()}{details[row.path.number]}")
  })

  files = read_back("cards", placed, style).cards.values().flat_map(card => card.files)
  found = files.map(file => {
    (checksum, clip) = (cell_of(file.checksums), file.clip?.key else "")
    "{file.card.key},{file.path.key},{file.size},{checksum},{clip}"
  })

  written = Set.of(rows.map(row => "{row.card.key()},{row.path.key()}{details[row.path.number]}"))
  expect found.sorted() == written.keys().sorted()
}

data ClipRow { sheet: Few, clip: Spelled, card: Spelled, more_cards: List<Spelled> }

fn ClipRow.cards(self) -> List<Spelled> { [@card] + @more_cards }

test "every clip of a report reaches the shoot" (rows: List<ClipRow>, style: Style) {
  placed = rows.map(row => {
    place(row.sheet, "{row.clip.text()},{row.cards().map(card => card.text()).join("+")}")
  })

  reported = read_back("reports", placed, style).clips
  found = reported.map(clip => (clip.name.key, clip.cards.map(card => card.key)))
  written = rows.map(row => (row.clip.key(), row.cards().map(card => card.key())))
  expect found.sorted() == written.sorted()
}

data CopyRow {
  sheet: Few,
  volume: Spelled,
  path: Spelled,
  outcome: Outcome,
  size: Few,
  digest: Few?,
  source: Spelled?,
  renamed_from: Spelled?,
  hours_ago: Few?,
}

fn CopyRow.checksum(self) -> Text { @digest.map(digest => xxh(digest + 1)) else "" }
fn CopyRow.time(self) -> Text { time_cell(@hours_ago) }

test "every row of a manifest reaches its backup" (rows: List<CopyRow>, style: Style) {
  var placed = List<Placed>(), written = List<Text>()
  for row in rows {
    copied = "{row.size},{row.checksum()},{row.outcome.name}"
    origin = "{row.source?.text() else ""},{row.renamed_from?.text() else ""}"
    placed.push(
      place(row.sheet, "{row.volume.text()},{row.path.text()},{copied},{origin},{row.time()}")
    )
    written.push(
      "{row.volume.key()},{row.path.key()},{copied},{row.source?.key() else ""},{row.time()}"
    )
    if row.renamed_from is some(old_path) and old_path.number != row.path.number {
      written.push("{row.volume.key()},{old_path.key()},,,renamed,,{row.time()}")
    }
  }

  found = read_back("backups", placed, style).backups
  records = found.flat_map(backup => backup.records.map(record => {
    said = match record.kind {
      :own(row) => {
        size = row.size.map(bytes => "{bytes}") else ""
        "{size},{cell_of(row.checksums)},{row.status.name},{row.source?.key else ""}"
      }
      :renamed_away(_) => ",,renamed,"
      :lost_with_folder(_) => "lost with a folder"
    }

    "{backup.volume.key},{backup.path.key},{said},{record.time.map(time => "{time}") else ""}"
  }))

  expect records.sorted() == written.sorted()
  expect Set.of(found.map(backup => (backup.volume.key, backup.path.key))).size == found.size
}
