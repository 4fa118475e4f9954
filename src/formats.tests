// Writes generated rows both as hash lists and as the CSV files that they stand for, and compares
// the two answers line by line.
import ./answers
import ./helpers { Few, hash_list, md5, time_cell, xxh }
import ./names { Name }
import ./paperwork { devices_of, listing_of, manifest_of, shoot_from }
import ./sheets { Sheet }

type Action = original | verified | failed

// Only Media's tool reads its copies back.
type Volume = media | shuttle | tape
type Hashed = md5 | xxh64 | both

// The card has the files 0 and 1, so file 2 is unknown. `damaged` has the algorithms that differ.
data Drawn {
  file: Few,
  is_renamed: Bool,
  hashed: Hashed,
  damaged: Hashed?,
  actions: [Action?; 2],
  hours_ago: [Few?; 2],
}

// Returns the md5 and then the xxh64.
fn Drawn.checksums(self) -> List<Text?> {
  [
    if @hashed is :xxh64 {
      none
    } else {
      md5(if @damaged is some(:md5 | :both) { 9 } else { @file + 1 })
    },
    if @hashed is :md5 {
      none
    } else {
      xxh(if @damaged is some(:xxh64 | :both) { 9 } else { @file + 1 })
    },
  ]
}

fn Drawn.path(self) -> Text {
  if @is_renamed { "take" } else { "R&D {@file}" }
}

fn Drawn.element(self, is_new: Bool) -> Text {
  path = @path().replace("&", "&amp;")
  var inside = if is_new {
    "<path size='5'>{path}</path>"
  } else {
    "<file>{path}</file><size>5</size><hashdate>{time_cell(@hours_ago[0])}</hashdate>"
  }

  if is_new and @is_renamed { inside.add("<previousPath>R&amp;D {@file}</previousPath>") }
  for at, checksum in @checksums() {
    name = if at == 0 { "md5" } else if is_new { "xxh64" } else { "xxhash64be" }
    action = @actions[at].map(given => " action='{given.name}'") else ""
    date = @hours_ago[at].map(hours => " hashdate='{time_cell(hours)}'") else ""
    inside.add("<{name}{action}{date}>{checksum?.cut(':').1 else ""}</{name}>")
  }

  "<hash>{inside}</hash>"
}

data Listed { rows: List<Drawn>, is_new: Bool, place: Place, carried_to: Place? }
data Place { volume: Volume, folder: Few, is_in_ascmhl: Bool }

fn Listed.places(self) -> List<Place> {
  if @carried_to is some(other) { [@place, other] } else { [@place] }
}

const folders: [Str] = ["", "A/", "day 1/A/"]

// The CSV row that stands for this one, in a manifest with the columns of `Day.sheets`.
fn Listed.csv_row(self, row: Drawn, place: Place) -> Text {
  is_verified = row.actions.has(some(:verified)) or place.volume is :media
  status = if row.actions.has(some(:failed)) {
    "failed"
  } else if is_verified and @carried_to is none {
    "verified"
  } else {
    "unverified"
  }

  folder = folders[place.folder]
  hours = if @is_new { row.hours_ago.filter_map(given => given).min() } else { row.hours_ago[0] }
  old_path = if @is_new and row.is_renamed { "{folder}R&D {row.file}" } else { "" }
  checksums = row.checksums().filter_map(checksum => checksum).join(" ")
  "{place.volume.name},{folder}{row.path()},5,{checksums},{status},{time_cell(hours)},{old_path}"
}

// The card is listed in one hash list, or one CSV file.
data Day { lists: List<Listed>, is_listing_new: Bool, originals: [Hashed; 2] }

// Both kinds of sheet have the same names but for the extension, and their rows on the same lines.
fn Day.sheets(self, as_lists: Bool) -> List<Sheet> {
  originals = [0, 1].map(file => Drawn {
    file,
    is_renamed: false,
    hashed: @originals[file],
    damaged: none,
    actions: [none, none],
    hours_ago: [none, none],
  })

  listing = if as_lists {
    elements = originals.map(row => row.element(@is_listing_new))
    hash_list("cards/A/a.mhl", if @is_listing_new { "2.0" } else { "1.1" }, elements)
  } else {
    rows = originals.map(
      row => "A,{row.path()},5,{row.checksums().filter_map(given => given).join(" ")}"
    )
    listing_of(rows)
  }

  var manifests = List<Sheet>()
  for number, list in @lists {
    for at, place in list.places() {
      folder = "{folders[place.folder]}{if place.is_in_ascmhl { "ascmhl/" } else { "" }}"
      name = "{place.volume.name}/{folder}{number}-{at}"
      manifests.push(
        if as_lists {
          // As a tool's own details do, the comment keeps two lists with the same rows apart.
          elements = list.rows.map(row => row.element(list.is_new)) + ["<!-- {number} -->"]
          hash_list("backups/{name}.mhl", if list.is_new { "2.0" } else { "1.1" }, elements)
        } else {
          rows = list.rows.map(row => list.csv_row(row, place))
          manifest_of(rows, more: "time,renamed_from", name: "{name}.csv")
        }
      )
    }
  }

  devices = devices_of(["media,RAID,yes", "shuttle,SSD,no", "tape,LTO,"], more: "read_back")
  manifests + [listing, devices]
}

fn Day.lines(self, as_lists: Bool, needed: Int) -> List<Text> {
  answers.answer(shoot_from(@sheets(as_lists)), [Name("A")], needed).lines
}

// Leaves out the one remark that a CSV row never gets.
fn as_for_csv(line: Str) -> Text {
  (before, after) = line.cut_text(": its list is also at ")
  plain = if after is some(rest) { "{before} ({rest.cut('(').1 else ""}" } else { "{line}" }
  plain.replace(".mhl", ".csv")
}

test "a list gets the answer that its rows would get in CSV, unverified if it's in two places" (
  day: Day,
  needs_two: Bool,
) {
  needed = if needs_two { 2 } else { 1 }
  expect day.lines(as_lists: true, needed: needed).map(line => as_for_csv(line))
    == day.lines(as_lists: false, needed: needed)
}
