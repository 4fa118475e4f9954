import ./helpers { hash_list, md5, refusal, sha1, today, xxh }
import ./cards
import ./backups

const on_media = "backups/Media/A001/a.mhl"
const on_card = "cards/A001/a.mhl"

// The element for a checksum such as `xxh(1)`.
fn tag(name: Str, checksum: Str, attributes: Str = "") -> Text {
  "<{name} {attributes}>{checksum.cut(':').1 else ""}</{name}>"
}

// A row of version 2 for a file of 5 bytes.
fn hash(inside: Str = "", path: Str = "x") -> Text {
  "<hash><path size='5'>{path}</path>{inside}</hash>"
}

// Returns each row's line and the cells that aren't blank.
fn rows_in(list: Sheet) -> List<Text> {
  var rows = List<Text>()
  list.each_row([], row => {
    rows.push("{row.line.number} {headings[1..].filter_map(column => row.cell(column)).join(",")}")
  })

  rows
}

// Reads the list as the program does, with the rules for its cells.
fn mistake_in(list: Sheet) -> Text {
  refusal(() => {
    if list.name.starts_with("cards/") {
      _ = cards.read_listings([list])
    } else {
      _ = backups.read_manifests([list], today())
    }
  })
}

test "each version has its own cells, and the other's are ignored" {
  row = [
    "<hash><file>one</file><size>1</size><hashdate>{today() - 2h}</hashdate>",
    "<path size='2' lastmodificationdate='{today()}'>two</path><previousPath>old</previousPath>",
    tag("md5", md5(1), "hashdate='{today() - 1h}'") + tag("sha1", sha1(1)),
    tag("xxhash64be", xxh(1)) + tag("xxhash64", xxh(9)) + tag("xxh64", xxh(2)),
    tag("xxh3", xxh(3)) + tag("xxh128", md5(4)) + "<c4>c45</c4></hash>",
  ]

  both = "{md5(1)} {sha1(1)}"
  expect rows_in(hash_list(on_media, each("1.0", "1.1"), row))
    == ["2 Media,A001/one,1,{both} {xxh(1)},unverified,{today() - 2h}"]

  newer = "{xxh(2)} xxh3:{3.zero_pad(16)} xxh128:{4.zero_pad(32)}"
  expect rows_in(hash_list(on_media, each("2.0", "2.10"), row))
    == ["2 Media,A001/two,2,{both} {newer},unverified,{today() - 1h},A001/old"]
}

test "a row is read however its XML is written, and nothing else is a row" {
  text = [
    "\u{feff}<?xml version='1.0'?><m:hashlist xmlns:m='urn:ASC:MHL:v2.0' version='2.0'><m:hashes>",
    "<!-- <hash> --><directoryhash><path>/x</path><md5 action='odd'/></directoryhash><m:hash",
    "><m:path size=' 5'>\n  R&amp;<![CDATA[<D>]]>&#233;\n</m:path><md5/>",
    "<metadata><path>y</path>{tag("md5", md5(1))}</metadata></m:hash>{hash()}",
    "</m:hashes><references><hashlistreference><path>z</path></hashlistreference></references>",
    "</m:hashlist>",
  ].join(each("\n", "\r\n"))

  expect rows_in(Sheet { name: on_media, text })
    == ["2 Media,A001/R&<D>é,5,unverified", "6 Media,A001/x,5,unverified"]
}

fn first_path(name: Str) -> Text {
  rows_in(hash_list(name, "2.0", [hash()]))[0].trim_prefix("2 ").trim_suffix(",5,unverified")
}

test first_path {
  "cards/A001/a.mhl"                   => "A001,x"
  "cards/A001/ascmhl/a.mhl"            => "A001,x"
  "cards/A001/Clips/a.Mhl"             => "A001,Clips/x"
  "backups/Media/day 1/A/ASCMHL/a.MHL" => "Media,day 1/A/x"
  "backups/Media/ascmhl/old/a.mhl"     => "Media,ascmhl/old/x"
  "backups/Media/ascmhl/ascmhl/a.mhl"  => "Media,ascmhl/x"
}

test "only a .mhl file among the cards or backups is a hash list" {
  expect not is_hash_list(
    each("reports/A/a.mhl", "cards/A/a.mhl.csv", "backups/a.mhl/b", "cards/mhl")
  )
}

fn status_of(inside: Str) -> Text {
  hash_list(on_media, "2.0", [hash(inside)]).only_cell("status")
}

fn Sheet.only_cell(self, column: Str) -> Text {
  var cell = ""
  @each_row([], row => cell.add(row.cell(column) else ""))
  cell
}

test status_of {
  ""                                         => "unverified"
  "<md5 action='original'/>"                 => "unverified"
  "<md5 action='original'/><c4 action='verified'/>" => "verified"
  "<md5 action='failed'/><sha1 action='verified'/>" => "failed"
  "<md5 action='verified'/><a><b action='failed'/></a>" => "failed"
  "<md5 xmlns:m='urn:m' m:action='failed'/>" => "failed"
}

test "a row's time is its latest, whichever zone that's written in" {
  dates = ["2026-05-04T11:00:00+02:00", "2026-05-04T10:00:00Z", "", "2026-05-04T08:00:00Z"]
  row = hash(dates.map(date => "<c4 hashdate='{date}'/>").join(""))
  expect hash_list(on_media, "2.0", [row]).only_cell("time") == "2026-05-04T10:00:00Z"
}

test "a row that can't be used is refused at the line where it starts" {
  (row, message) = each(
    (hash("\n<md5 action='Failed'/>"), `the action "Failed" isn't original, verified or failed`),
    (hash("<md5 action='failed'/><c4 action=''/>"), `the action "" isn't original`),
    (hash(path: "/x"), `the path "/x" is absolute`),
    (hash(path: ` \x`), `the path "\x" is absolute`),
    (hash(path: `E:\x`), `the path "E:\x" is absolute`),
    (hash(path: "\u{200b}/x"), "the path \"\u{200b}/x\" is absolute"),
    (hash("<previousPath>/y</previousPath>"), `the path "/y" is absolute`),
    (hash(path: "../x"), `the path "../x" isn't a plain path to a file`),
    (hash(path: "."), `the path "." isn't a plain path to a file`),
    (hash(path: " "), "the path is blank"),
    ("<hash/>", "the path is blank"),
    ("<hash><path>x</path></hash>", "the size is blank"),
    (hash("<path>y</path>"), "there are two path elements"),
    (hash(hash()), "this hash is inside another"),
    (hash(tag("md5", md5(1)).repeat(2)), "there are two md5 checksums"),
    (hash(tag("md5", md5(0))), "the checksum \"{md5(0)}\" isn't a whole hex digest"),
    (hash(tag("md5", "{md5(1)} {xxh(1)}")), "the md5 "),
  )

  name = each(on_card, on_media)
  expect mistake_in(hash_list(name, "2.0", [hash(path: "ok"), row]))
    .starts_with("{name}:3: {message}")
}

test "a manifest's times have to be usable, and a listing's are ignored" {
  row = hash("<md5 hashdate='{today()}'/><c4 hashdate='{each("noon", "{today() + 1s}")}'/>")
  expect mistake_in(hash_list(on_media, "2.0", [row])).starts_with("{on_media}:2: the time ")
  expect mistake_in(hash_list(on_card, "2.0", [row])) == "nothing was refused"
}

test "a listing that may be wrong or partial is refused, though such a manifest isn't" {
  element = each(hash("<md5 action='failed'/>"), "<references><hashlistreference/></references>")
  expect mistake_in(hash_list(on_card, "2.0", [hash(), element])).starts_with("{on_card}:3: this ")
  expect mistake_in(hash_list(on_media, "2.0", [hash(), element])) == "nothing was refused"
}

test "another root or version is refused" {
  version = each("", "1", "2.", "3.0", "11.0", "2.x")
  expect mistake_in(hash_list(on_media, version, []))
    == "{on_media}:1: the version \"{version}\" isn't 1.x or 2.x"
  expect mistake_in(Sheet { name: on_media, text: "\n<list version='2.0'/>" })
    == "{on_media}:2: the root element isn't hashlist"
}

test "a list needs the folder of a card or a volume, even if it's empty" {
  name = each("cards/a.mhl", "backups/a.mhl", "cards/ascmhl/a.mhl", "backups/ascmhl/a.mhl")
  expect mistake_in(hash_list(name, "2.0", []))
    == "{name}:1: a hash list has to be below cards/CARD/ or backups/VOLUME/"
  expect mistake_in(hash_list("cards/A+B/a.mhl", "2.0", [hash()])).contains("a card needs a name")
}

test "a list that's cut short anywhere, or goes on after its end, is refused" {
  whole = hash_list(on_card, "2.0", [hash(tag("md5", md5(1))), hash(path: "y")]).text.trim()
  for size in 0..whole.size {
    text = whole.first_bytes(size)
    expect mistake_in(Sheet { name: on_card, text })
      .starts_with("{on_card}:{text.count("\n") + 1}: ")
  }

  expect mistake_in(Sheet { name: on_card, text: "{whole}\n{whole}" }).starts_with("{on_card}:5: ")
}
