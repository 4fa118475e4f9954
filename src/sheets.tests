import ./helpers { refusal, sheet }

fn files_in(text: Str) -> List<Text> {
  var files = List<Text>()
  Sheet { name: "test.csv", text }.each_row(["path", "size"], row => {
    files.push("{row.line.number} {row.path("path").shown} {row.size()}")
  })

  files
}

test "columns are found by name, as a spreadsheet saves them" {
  text = each(
    "path,size\n\na.mov,5",
    "\u{feff}Size, Path ,Notes\r\n,,\r\n5, a.mov ,\"good, print\"\r\n",
    "path;size\n;\na.mov;5\n",
    "path\tsize\n\na.mov\t5\n",
  )

  expect files_in(text) == ["3 a.mov 5"]
}

fn mistake_in(text: Str) -> Text {
  refusal(() => { _ = files_in(text) })
}

test mistake_in {
  ""                      => "test.csv:1: there's no path column"
  "path,bytes\n"          => "test.csv:1: there's no size column"
  "path,size\na,1\n ,2"   => "test.csv:3: the path is blank"
  "path,size\n../a,1"     => `test.csv:2: the path "../a" isn't a plain path to a file`
  "path,size\na,-1"       => `test.csv:2: the size "-1" isn't a number of bytes`
  "path,size\na,1.2E+10"  => `test.csv:2: the size "1.2E+10" isn't a number of bytes`
  "path,size\na,1\n\"b,2" => "test.csv:3: a quote isn't closed"
}

test "a row that was cut short, or a size too large to hold, is refused" {
  expect files_in(each("path,size\na,1\nb", "path,size\na,9223372036854775808")) fails BadInput {
    ..,
  }
}

test "a checksum that can't be read is refused, and isn't taken as blank" {
  expect refusal(() => sheet(["checksum", "md5:12"]).each_row([], row => { _ = row.checksum() }))
    == `test.csv:2: the checksum "md5:12" isn't a whole hex digest after one of `
      + "md5: sha1: sha256: sha512: xxh64: xxh3: xxh128:"
}
