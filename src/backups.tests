import ./helpers { refusal, sheet, today, xxh }

const header = "volume,path,size,checksum,status"

fn summary(backup: Backup) -> Text {
  statuses = backup.records.map(record => record.word())
  "{backup.volume.shown}:{backup.path.shown} {statuses.join(" ")}"
}

test "rows about one file on one volume are gathered from every manifest" {
  offload = sheet([header, "RAID,A001/a.mov,5,{xxh(1)},", "Shuttle,A001/a.mov,5,{xxh(1)},Verified"])
  audit = sheet([header, `raid,\a001\A.MOV,,,failed`, "RAID,A001/b.mov,,,missing"])
  expect read_manifests([offload, audit], today()).map(summary) == [
    "RAID:A001/a.mov unverified failed",
    "Shuttle:A001/a.mov verified",
    "RAID:A001/b.mov missing",
  ]
}

fn mistake_in(row: Str) -> Text {
  refusal(() => { _ = read_manifests([sheet([header, row])], today()) })
}

test mistake_in {
  "RAID,a.mov,5,,ok"      => `test.csv:2: the status "ok" isn't verified, unverified, failed or missing`
  "RAID,a.mov,,,verified" => "test.csv:2: the size is blank"
  ",a.mov,5,,verified"    => "test.csv:2: the volume is blank"
}

// Returns the numbers of the lines that stand, given the time on each.
fn current_lines(times: [Str]) -> List<Int> {
  rows = times.map(written => "RAID,a.mov,5,,,{written}").join("\n")
  backups = read_manifests([sheet(["{header},time", rows])], today())
  backups[0].current_records().map(record => record.line.number)
}

test "only a row that's known to be later replaces another" {
  (early, late) = ("2026-05-04T09:00:00Z", "2026-05-04T10:00:00Z")
  expect current_lines([early, late]) == [3]
  expect current_lines([late, early]) == [2]
  expect current_lines([late, "2026-05-04T11:30:00+02:00"]) == [2]
  expect current_lines([late, early, late]) == [2, 4]
  expect current_lines(["", early, late]) == [2, 4]
  expect current_lines(["", ""]) == [2, 3]
}

test "a time that can't be put in order is refused" {
  expect refusal(() => { _ = current_lines(["2026-05-04 09:00"]) })
    == `test.csv:2: the time "2026-05-04 09:00" isn't in the form 2026-05-04T18:30:00+02:00`
  expect refusal(() => { _ = current_lines(["2099-01-01T00:00:00Z"]) })
    == "test.csv:2: the time 2099-01-01T00:00:00Z is in the future, so a clock is wrong"
}

test "a rename leaves its old path, unless only the case changed" {
  manifest = sheet([
    "{header},renamed_from",
    "RAID,a.mov,5,,verified,",
    "RAID,b.mov,5,,failed,a.mov",
    "RAID,C.mov,5,,verified,c.mov",
  ])

  expect read_manifests([manifest], today()).map(summary)
    == ["RAID:a.mov verified renamed", "RAID:b.mov failed", "RAID:C.mov verified"]
  expect mistake_in("RAID,a.mov,5,,renamed").contains("isn't verified, unverified")
}

table Mounted | name: Str {
  shuttle     | "Shuttle"
  second      | "Shuttle 1"
  longer      | "Shuttle2"
  card        | "A001"
}

// What a name may have at either end, and still be the same name.
table Margin | text: Str {
  bare       | ""
  space      | " "
  no_break   | "\u{a0} "
  invisible  | "\u{200b}"
}

data Spelling { mounted: Mounted, before: Margin, after: Margin, is_upper_case: Bool }

fn Spelling.text(self) -> Text {
  name = "{@before.text}{@mounted.name}{@after.text}"
  if @is_upper_case { name.upper_ascii() } else { name }
}

table Start | text: Str           | is_from_root: Bool {
  slash     | "/Volumes/"         | true
  backslash | `\volumes\`         | true
  doubled   | "//VOLUMES//"       | true
  unseen    | "\u{200b}/Volumes/" | true
  kept      | "Volumes/"          | false
  dotted    | "./Volumes/"        | false
}

type Column = path | renamed_from | source

test "a path from /Volumes is a place on the row's own volume, or else is refused" (
  volume: Spelling,
  start: Start,
  named: Spelling,
  is_top: Bool,
  column: Column,
) {
  path = "{start.text}{named.text()}{if is_top { "" } else { "/A001/x" }}"
  cells = match column {
    :path => "{path},,"
    :renamed_from => "y,{path},"
    :source => "y,,{path}"
  }

  manifest =
    sheet(["volume,size,checksum,status,path,renamed_from,source", "{volume.text()},5,,,{cells}"])
  is_own = named.mounted == volume.mounted
  if start.is_from_root and not is_own and column is not :source {
    expect refusal(() => { _ = read_manifests([manifest], today()) })
      .starts_with("test.csv:2: the {column.name} ")
    return
  }

  place = read_manifests([manifest], today())[0].path.key
  if column is :source {
    expect place == "y"
  } else if is_own {
    expect place == if is_top { "" } else { "a001/x" }
  } else {
    expect place.starts_with("volumes/")
  }
}
