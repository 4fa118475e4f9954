import ./helpers { Few, Outcome, time_cell, xxh }
import ./paperwork { devices_of, listing_of, manifest_of, report_of, shoot_from }

// Card A has the files 1.mov and 2.mov, and card B has 3.mov, which continues clip 2. Media and
// Mirror share a device.
fn shoot_with(manifest: [Text], report: [Text]) -> Shoot {
  shoot_from([
    listing_of(
      ["A,1.mov,5,{xxh(1)},", "A,2.mov,5,{xxh(2)},", "B,3.mov,5,{xxh(3)},2"],
      more: "clip",
    ),
    report_of(report),
    manifest_of(manifest),
    devices_of([
      "Media,RAID", "Mirror,RAID", "Shuttle,SSD", "Tape,LTO", "C,CFast", "Spare,CFast",
      "Untitled,D",
    ]),
  ])
}

// The rows for verified copies of one file.
fn copied(file: Int, volumes: [Str]) -> List<Text> {
  volumes.map(volume => "{volume},{file}.mov,5,{xxh(file)},verified")
}

fn passes(card: Str, manifest: [Text], needed: Needed = 2, report: [Text] = []) -> Bool {
  judge(shoot_with(manifest, report), Name(card), needed).is_safe()
}

test "a card passes when each of its files is on enough devices" {
  manifest = copied(1, ["Media", "Shuttle"]) + copied(2, ["Mirror", "Tape"])
  expect passes("A", manifest)
  expect not passes("A", manifest, needed: 3)
  expect not passes("B", manifest)
}

test "one file that falls short holds the card" {
  expect not passes("A", copied(1, ["Media", "Shuttle", "Tape"]) + copied(2, ["Media"]))
}

test "two copies on one device count as one" {
  manifest = copied(3, ["Media", "Mirror"]) + ["Media,again.mov,5,{xxh(3)},verified"]
  expect not passes("B", manifest)
  expect passes("B", manifest, needed: 1)
}

test "copies that agree only with each other don't count" {
  manifest = ["Media", "Shuttle", "Tape"].map(volume => "{volume},B/3.mov,5,{xxh(9)},verified")
  expect not passes("B", manifest, needed: 1)
}

test "a bad copy doesn't hold a card that has enough good ones" {
  expect passes("B", copied(3, ["Media", "Shuttle"]) + ["Tape,3.mov,5,{xxh(9)},verified"])
}

test "a card that nothing lists doesn't pass" { expect not passes("C", [], needed: 1) }

fn on_two_devices(files: [Int]) -> List<Text> {
  files.flat_map(file => copied(file, ["Media", "Shuttle"]))
}

test "a clip that spans cards holds both until each piece is safe" {
  expect passes(each("A", "B"), on_two_devices([1, 2, 3]), report: ["2,A+B"])
  expect not passes("A", on_two_devices([1, 2]), report: ["2,A+B"])
  expect not passes("B", on_two_devices([1, 3]), report: ["2,A+B"])
}

test "the pieces of a clip needn't be on the same devices" {
  expect passes("A", on_two_devices([1, 2]) + copied(3, ["Mirror", "Tape"]), report: ["2,A+B"])
}

test "a card isn't held by the other card's other clips, or by a clip of the same name" {
  expect passes("B", on_two_devices([2, 3]), report: ["1,A", "2,A+B"])
  expect passes("A", on_two_devices([1, 2]), report: ["2,A", "2,B"])
}

test "a missing piece holds a card whose own files are safe" {
  expect not passes("A", on_two_devices([1, 2, 3]), report: [each("9,A", "1,A+B", "2,A+B+C")])
}

test "a copy on a card that only a camera report names doesn't count" {
  manifest = copied(3, ["Media", each("C", "Spare", "Untitled")])
  expect passes("B", manifest)
  expect not passes("B", manifest, report: ["8,C", "9,E+D"])
}

test "a copy doesn't count once it has failed a check that gave its full path" {
  expect not passes("B", on_two_devices([3]) + ["Media,/Volumes/Media/3.mov,,,failed"])
}

// Where cameras put a clip's files. Only some of them are the footage itself.
table Stored   | path: Str                      | is_footage: Bool {
  plain        | "C1.braw"                      | true
  in_folder    | "PRIVATE/M4ROOT/CLIP/C1.MP4"   | true
  frame        | "C1/000001.ari"                | true
  in_subway    | "Subway/C1.mov"                | true
  not_proxy    | "no proxy/C1.mov"              | true
  dated        | "Clip/C1_260504_R1AB.mxf"      | true
  dated_frame  | "C1_260504_R1AB/000001.dng"    | true
  named_proxy  | "C1/Proxy"                     | true
  proxy        | "Proxy/C1.mp4"                 | false
  spaced_proxy | "Proxy /C1.mp4"                | false
  deep_proxy   | `day 1\PROXIES\h264\C1.mov`    | false
  inner_proxy  | "C1/proxy/000001.jpg"          | false
  sub          | "XDROOT/Sub/C1.MP4"            | false
  thumbnail    | "Thumbnails/C1.jpg"            | false
  sony_picture | "PRIVATE/M4ROOT/THMBNL/C1.JPG" | false
  sidecar      | "C1.xml"                       | false
  dated_proxy  | "Proxy/C1_260504_R1AB.mov"     | false
  dated_xml    | "Clip/C1_260504_R1AB.xml"      | false
  dated_hidden | "C1_260504_R1AB/.DS_Store"     | false
}

data Listed { stored: Stored, names_clip: Bool, is_copied: Bool }

test "a clip passes just when each card has its footage, and all of its files are copied" (
  drawn: List<Listed>,
) {
  var files = drawn.sorted_by(file => Int(file.stored))
  files.dedup_by(file => Int(file.stored))

  // The clip starts on A, where all is well, and B has the drawn files.
  var listing: List<Text> = ["A,C1.mov,5,{xxh(99)},"]
  var manifest: List<Text> = ["V,A/C1.mov,5,{xxh(99)},verified"]
  for at, file in files {
    cells = "{file.stored.path},5,{xxh(at + 1)}"
    listing.push("B,{cells},{if file.names_clip { "C1" } else { "" }}")
    if file.is_copied { manifest.push("V,B/{cells},verified") }
  }

  known = shoot_from([
    listing_of(listing, more: "clip"),
    report_of(["C1,A+B"]),
    manifest_of(manifest),
    devices_of(["V,RAID"]),
  ])

  is_safe = files.any(file => file.stored.is_footage) and files.all(file => file.is_copied)
  for card in ["A", "B"] { expect judge(known, Name(card), 1).is_safe() == is_safe }
}

data Check { outcome: Outcome, is_intact: Bool, hours_ago: Few? }

fn Check.cells(self) -> Text {
  "5,{xxh(if @is_intact { 1 } else { 9 })},{@outcome.name},{time_cell(@hours_ago)}"
}

test "a good copy of identical files counts for each, whatever became of the others" (
  others: List<List<Check>>,
) {
  var manifest = List<Text>()
  for at, checks in others {
    volume = if at % 2 == 0 { "Media" } else { "Shuttle" }
    manifest.append(checks.map(check => "{volume},old {at},{check.cells()}"))
  }

  manifest.push("Media,new,5,{xxh(1)},verified,")
  manifest.push("Shuttle,new,5,{xxh(1)},verified,")
  known = shoot_from([
    listing_of(["A,look,5,{xxh(1)}", "B,look,5,{xxh(1)}"]),
    manifest_of(manifest, more: "time"),
    devices_of(["Media,RAID", "Shuttle,SSD"]),
  ])

  for card in ["A", "B"] { expect judge(known, Name(card), 2).is_safe() }
}
