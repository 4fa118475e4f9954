import ./helpers { refusal, sheet }

fn clip(row: Str) -> Clip { read_reports([sheet(["Scene,Clip,Card", "4A,{row}"])])[0] }

// The row is the file's path, size and clip.
fn file(row: Str) -> Original {
  cards.read_listings([sheet(["card,checksum,path,size,clip", "A,,{row}"])])["a"].files[0]
}

test "a clip may span cards" {
  spanning = clip("C1,A001 + A002+A003")
  expect spanning.cards.map(card => card.shown) == ["A001", "A002", "A003"]
  expect spanning.is_on(Name("a002")) and not spanning.is_on(Name("A00"))
}

test "a span has to name each of its cards" {
  cell = each("A001+", "A001/A002")
  expect refusal(() => { _ = clip("C1,{cell}") })
    == "test.csv:2: the card \"{cell}\" isn't one name, or several joined by +"
}

table Joiner | text: Str {
  plus       | "+"
  comma      | ","
  semicolon  | ";"
  ampersand  | "&"
}

data Joint { joiner: Joiner, is_spaced: Bool }

test "a list of cards is read as each of them, or refused, and is never one card" (
  first: Joint,
  more: List<Joint>,
) {
  joints = [first] + more
  var cell = "A0"
  for at, joint in joints {
    space = if joint.is_spaced { " " } else { "" }
    cell.add("{space}{joint.joiner.text}{space}A{at + 1}")
  }

  if joints.all(joint => joint.joiner is :plus) {
    spanning = clip("C1,\"{cell}\"")
    for card in 0..=joints.size { expect spanning.is_on(Name("A{card}")) }
  } else {
    expect refusal(() => { _ = clip("C1,\"{cell}\"") }).starts_with("test.csv:2: the card ")
  }

  listing = sheet(["card,path,size,checksum", "\"{cell}\",C1.mov,5,"])
  expect refusal(() => { _ = cards.read_listings([listing]) }).starts_with("test.csv:2: a card ")
}

// Whether the file is part of this clip, when the card has no other.
fn is_part_of(clip_name: Str, row: Str) -> Bool {
  only = clip("{clip_name},A")
  Roster([only]).is_part_of(file(row), only, Name("A"))
}

test is_part_of {
  "C1", "clips/c1.MOV,5,"      => true
  "C1.mov", "clips/C1.mov,5,"  => true
  "C1", "C1/000001.ari,5,"     => true
  "C1", "C1.RDC/C1_002.R3D,5," => true
  "C1", "clips/00007.MTS,5,c1" => true
  "C1", "clips/C10.mov,5,"     => false
  "C1", "clips/AC1.mov,5,"     => false
  "C1.mov", "clips/C1.mp4,5,"  => false
  "C1", "clips/C1.mov,5,C2"    => false
}

test "a short name finds a file or a folder that goes on with an underscore" {
  expect is_part_of("A001C001", "Clip/A001C001_260504_R1AB.mxf,5,")
  expect is_part_of("A001C001", "A001C001_260504_R1AB/0000001.dng,5,")
  expect is_part_of("A001_C001", "A001_0504XY.RDM/A001_C001_0504AB.RDC/001.R3D,5,")
}

test "a short name finds no name that goes on in another way, or only contains it" {
  path = each(
    "A001C0010_260504.mxf",
    "A001C001-2.mov",
    "A001C001 _2.mov",
    "A001C001.old.mov",
    "A001C001.2_260504.mxf",
    "XA001C001_260504.mxf",
    "X_A001C001_260504.mxf",
    "._A001C001_260504.mxf",
  )

  expect not is_part_of("A001C001", "{path}{each("", "/0000001.dng")},5,")
}

test "a short name is compared as any name is" {
  expect is_part_of(" a001c001 ", "CLIP\\A001\u{200b}C001_260504.MXF,5,")
  expect is_part_of("CAFÉ  1", "cafe\u{301}\u{a0}1_260504.mxf,5,")
  expect is_part_of("ΟΔΟΣ", "{each("ΟΔΟΣ", "οδος", "οδοσ")}_A.mxf,5,")
  expect not is_part_of("Cafe", "cafe\u{301}_260504.mxf,5,")
}

test "a file's clip outranks its name" {
  row = "C1_260504.mxf,5,Interview_2"
  expect is_part_of("interview_2", row)
  expect not is_part_of(each("C1", "C1_260504", "Interview"), row)
}

table Sign   | text: Str {
  letter     | "c"
  digit      | "1"
  underscore | "_"
  dot        | "."
  dash       | "-"
}

fn spelled(signs: [Sign]) -> Text { signs.map(sign => sign.text).join("") }

test "a clip finds its own name, with or without an extension, or with an underscore after it" (
  stem: List<Sign>,
  front: Sign?,
  ending: List<Sign>,
  is_folder: Bool,
) {
  short = "c{spelled(stem.first_items(3))}"
  name = "{front?.text else ""}{short}{spelled(ending.first_items(4))}"
  path = if is_folder { "x/{name}/x.dng" } else { "x/{name}" }
  expect is_part_of(short, "{path},5,")
    == (name == short or name.cut_last('.').0 == short or name.starts_with("{short}_"))
}

test "sidecars and empty files aren't footage" {
  expect is_footage(file(each("C1.mov,5,", "C1,5,", "xml/C1,5,")))
  expect not is_footage(file(each("C1.XML,5,", "C1.mov,0,")))
}

test "a clip cell that only looks blank doesn't take a file out of its clip" {
  expect is_part_of("C1", "clips/C1.mov,5,\u{a0}")
}

// How cameras store the clip C1.
const footage_paths: [Str] = ["C1.RDC/C1_001.R3D", "C1/000001.ari", "CLIPS001/C1/C1.MXF"]

// What a computer leaves in any folder that it opens, and what cameras put in a clip's.
const clutter: [Str] = [
  ".DS_Store", ".directory", "Thumbs.db", "desktop.ini", "C1.CIF", "C101.SIF", "C1.CPI", "C1.SMI",
  "C1I01.PPN", "metadata.json", "lens.csv", "camera.log", "report.pdf",
]

test "of the files in a clip's folder, only its footage shows that it's there" {
  (folder, some(name)) = each(footage_paths).cut_last('/') else panic("it's in a folder")
  expect is_footage(file("{folder}/{name},5,"))
  expect not is_footage(file("{folder}/{each(clutter)},5,"))

  // A Mac's twin of the file, and a copy of it that was never finished.
  expect not is_footage(file("{folder}/._{name},5,"))
  expect not is_footage(file("{folder}/.{name}.Xk3a9Z,5,"))
}
