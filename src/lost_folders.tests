import ./helpers { refusal, sheet, today, xxh }

const header = "volume,path,size,checksum,status,source,renamed_from,time"

// Returns the rows that a verified copy on Shuttle is given, besides its own.
fn added(path: Str, rows: [Text]) -> List<Record> {
  manifest = sheet([header, "Shuttle,{path},5,{xxh(1)},verified,,,", rows.join("\n")])
  backups.read_manifests([manifest], today())[0].records[1..]
}

fn is_lost_with(path: Str, folder: Str) -> Bool {
  not added(path, ["Shuttle,{folder},,,missing,,,"]).is_empty()
}

test is_lost_with {
  "A001/CLIP/x.mov", "A001"                => true
  "A001/CLIP/x.mov", `a001\clip\`          => true
  "A001/x.mov", "/Volumes/Shuttle/A001/"   => true
  "/Volumes/Shuttle/A001/x.mov", `E:\A001` => true
  "/mnt/ssd/A001/x.mov", "/mnt/ssd"        => true
  "Day 1 /x.mov", "Day 1 /"                => true
  "x.mov", "/Volumes/SHUTTLE"              => true
  "x.mov", "E:"                            => true
  `F:\A001\x.mov`, `e:\`                   => true
  "A0010/x.mov", "A001"                    => false
  "A001.mov", "A001"                       => false
  "day 1/A001/x.mov", "A001"               => false
  "A001/x.mov", "A001/CLIP"                => false
  "x.mov", "Volumes/Media"                 => false
  "x.mov", "Volumes/Shuttle 2"             => false
  "x.mov", `E:\Volumes\Shuttle`            => false
  "x.mov", "Shuttle"                       => false
}

test "a loss of another volume's mount point is refused" {
  folder = each("/Volumes/Media", "/Volumes/Shuttle 2")
  expect refusal(() => { _ = is_lost_with("x.mov", folder) })
    == "test.csv:3: the path \"{folder}\" isn't on the volume Shuttle"
}

test "a folder's row brings its status, line and time, and nothing else" {
  rows = added("A001/x.mov", ["Shuttle,A001,4096,{xxh(2)},failed,B001/y.mov,incoming,{today()}"])
  expect rows.map(row => row.line.number) == [3]
  expect rows == [Record { line: rows[0].line, time: today(), kind: :lost_with_folder(:failed) }]
}

test "only a loss on its own volume reaches a copy" {
  row = each(
    "Media,A001,,,missing,,,",
    "Media,E:,,,failed,,,",
    "Shuttle,A001,0,,verified,,,",
    "Shuttle,A001,0,,unverified,,,",
    "Shuttle,B001,0,,verified,,A001,",
  )

  expect added("A001/x.mov", [row]).is_empty()
}

test "a folder that's found again doesn't bring its copies back" {
  rows = ["Shuttle,A001,,,missing,,,{today() - 1h}", "Shuttle,A001,0,,verified,,,{today()}"]
  expect added("A001/x.mov", rows).map(row => row.kind) == [:lost_with_folder(:missing)]
}

test "of a folder's rows with one status, a copy gets the latest, and the first with no time" {
  times = ["{today() - 2h}", "", "{today()}", "", "{today()}", "{today() - 1h}"]
  rows = added("A001/x.mov", times.map(time => "Shuttle,A001,,,failed,,,{time}"))
  expect rows.map(row => row.line.number) == [4, 5]
}
