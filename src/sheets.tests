import unicode
import ./helpers { md5, refusal, sheet, xxh }

fn files_in(text: Str) -> List<Text> {
  var files = List<Text>()
  Sheet { name: "test.csv", text }.each_row(["path", "size"], row => {
    files.push("{row.line.number} {row.path("path").shown} {row.size()}")
  })

  files
}

test "columns are found by name, as a spreadsheet saves them" {
  text = each(
    "path,size\n\na.mov,5",
    "\u{feff}Size, Path ,Notes\r\n,,\r\n5, a.mov ,\"good, print\"\r\n",
    "path;size\n;\na.mov;5\n",
    "path\tsize\n\na.mov\t5\n",
  )

  expect files_in(text) == ["3 a.mov 5"]
}

fn mistake_in(text: Str) -> Text {
  refusal(() => { _ = files_in(text) })
}

test mistake_in {
  ""                      => "test.csv:1: there's no path column"
  "path,bytes\n"          => "test.csv:1: there's no size column"
  "path,size\na,1\n ,2"   => "test.csv:3: the path is blank"
  "path,size\n../a,1"     => `test.csv:2: the path "../a" isn't a plain path to a file`
  "path,size\na,-1"       => `test.csv:2: the size "-1" isn't a number of bytes`
  "path,size\na,1.2E+10"  => `test.csv:2: the size "1.2E+10" isn't a number of bytes`
  "path,size\na,1\n\"b,2" => "test.csv:3: a quote isn't closed"
}

test "a row that was cut short, or a size too large to hold, is refused" {
  expect files_in(each("path,size\na,1\nb", "path,size\na,9223372036854775808")) fails BadInput {
    ..,
  }
}

test "a checksum that can't be read is refused, and isn't taken as blank" {
  expect refusal(() => sheet(["checksum", "md5:12"]).each_row([], row => { _ = row.checksums() }))
    == `test.csv:2: the checksum "md5:12" isn't a whole hex digest after one of `
      + "md5: sha1: sha256: sha512: xxh64: xxh3: xxh128:"
}

fn checksums_in(cell: Str) -> List<Text> {
  var found = List<Text>()
  sheet(["checksum", cell]).each_row([], row => {
    found.append(row.checksums().map(checksum => checksum.text()))
  })

  found
}

test "spaces of any kind separate checksums, which are put in alphabetical order" {
  (xxh3, xxh128) = ("xxh3:{"3".repeat(16)}", "xxh128:{"8".repeat(32)}")
  cell = [xxh(1), xxh3, md5(1), xxh128].join(each(" ", "  ", "\u{a0}"))
  expect checksums_in(cell) == [md5(1), xxh128, xxh3, xxh(1)]
}

test "two checksums in one algorithm are refused, even if they're the same" {
  expect refusal(() => { _ = checksums_in("{xxh(1)} {md5(1)} {xxh(each(1, 2))}") })
    == "test.csv:2: there are two xxh64 checksums"
}

test "a checksum that can't be read is refused, even beside one that can" {
  expect refusal(() => { _ = checksums_in("{xxh(1)} {each("md5:12", md5(0))}") })
    .contains("isn't a whole hex digest")
}

fn chars_that_are(property: Str) -> List<Char> {
  ranges = unicode.property_ranges(property) else panic("Unicode has that property")
  var chars = List<Char>()
  for range in ranges.chunks(2) {
    for code in range[0]..=range[1] {
      chars.push(Char.of(u32(code)) else panic("it's a character"))
    }
  }

  chars
}

// Returns the keys that a cell has as a name and as a path, or none if it's blank or isn't found.
fn keys_of(heading: Str, cell: Str) -> (Text, Text)? {
  var keys: (Text, Text)? = none
  sheet(["n,\"{heading}\"", "1,\"{cell}\""]).each_row([], row => {
    if row.cell("old_name") is not none {
      keys = (row.name("old_name").key, row.path("old_name").key)
    }
  })

  keys
}

test "headings and cells that look the same are the same, whichever spaces they have" {
  another = each("", " ")
  for space in chars_that_are("White_Space") {
    spaced = " {space}old{space}{another}name{space}"
    expect keys_of(spaced, spaced) == ("old name", "old name")
    expect keys_of("old_name", "{space}") is none
  }
}

test "no character that can't be seen makes a heading or a cell another one" {
  controls = chars_that_are("Cc").filter(char => not chars_that_are("White_Space").has(char))
  for unseen in chars_that_are("Default_Ignorable_Code_Point") + controls {
    disguised = "{unseen} o{unseen}ld {unseen} name {unseen}"
    expect keys_of(disguised, disguised) == ("old name", "old name")
    expect keys_of("old_name", "{unseen}/a/.{unseen}/b")?.1 == "a/b"
    expect keys_of("old_name", "{unseen} {unseen}") is none
  }
}
