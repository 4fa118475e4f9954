import ./helpers { md5, refusal, sha1, sheet, xxh }

const header = "card,path,size,checksum"

fn contents(cards: Cards) -> List<Text> {
  cards.map((_, card) => "{card.name.shown}: {card.files.map(file => file.path.shown).join(" ")}")
}

test "a card's files are gathered from every listing, once each" {
  first = sheet([header, "A001,a.mov,5,{xxh(1)}", "B001,a.mov,6,{xxh(2)}"])
  second = sheet([header, "a001,A.MOV,5,{xxh(1)}", "a001,b.mov,7,{xxh(3)}"])
  expect contents(read_listings([first, second])) == ["A001: a.mov b.mov", "B001: a.mov"]
}

test "a file that nobody hashed is still on the card" {
  cards = read_listings([sheet([header, "A001,a.mov,5,"])])
  expect cards["a001"].files
    == [Original { card: Name("A001"), path: Name("a.mov"), size: 5, checksums: [] }]
}

test "a file can't have two originals" {
  again = each("A001,a.mov,6,{xxh(1)}", "A001,a.mov,5,{xxh(2)}", "A001,a.mov,5,")
  listing = sheet([header, "A001,a.mov,5,{xxh(1)}", again])
  expect refusal(() => { _ = read_listings([listing]) })
    == "test.csv:3: A001/a.mov is listed differently at test.csv:2. "
      + "If the card was reused, give each load its own name"
}

// Lists one file once for each cell, and returns its checksums or the refusal.
fn merged(cells: [Text]) -> Text {
  listing = sheet([header, cells.map(cell => "A001,a.mov,5,{cell}").join("\n")])
  cards = read_listings([listing]) catch e { return "{e.line.text()}: {e.message}" }
  cards["a001"].files[0].checksums.map(checksum => checksum.text()).join(" ")
}

test "a file that's listed several times has all of those rows' checksums" {
  expect merged(["{xxh(1)} {sha1(1)}", xxh(1), "{md5(1)} {xxh(1)}"])
    == "{md5(1)} {sha1(1)} {xxh(1)}"
  expect merged(["", ""]) == ""
}

test "a third row doesn't join two that share no algorithm" {
  expect merged(["{md5(1)} {xxh(1)}", md5(1), xxh(1)])
    .starts_with("test.csv:4: A001/a.mov is listed differently at test.csv:3")
}

type Bit = Int where 1 <= it <= 2

// Most rows have the first digest, so that several of them can match.
data Drawn { has: [Bool; 3], changed: Bit?, is_changed: Bool }

fn Drawn.words(self) -> List<Text> {
  digests = [0, 1, 2].map(at => if @is_changed and @changed == at { 2 } else { 1 })
  all = [md5(digests[0]), sha1(digests[1]), xxh(digests[2])]
  [0, 1, 2].filter(at => @has[at]).map(at => all[at])
}

fn Drawn.goes_with(self, other: Drawn) -> Bool {
  algorithms = [0, 1, 2].count(at => @has[at] and other.has[at])
  agreeing = @words().count(word => other.words().has(word))
  @words() == other.words() or (algorithms > 0 and agreeing == algorithms)
}

test "a file's rows are accepted just when every two of them match or are identical" (
  first: Drawn,
  more: List<Drawn>,
) {
  rows = [first] + more.first_items(3)
  outcome = merged(rows.map(row => row.words().join(" ")))
  if rows.all(row => rows.all(other => row.goes_with(other))) {
    expect outcome == Set.of(rows.flat_map(row => row.words())).keys().sorted().join(" ")
  } else {
    expect outcome.contains("is listed differently")
  }
}

test "a file can't be in two clips" {
  listing = sheet(["{header},clip", "A001,a.mov,5,,C1", "A001,a.mov,5,,C2"])
  expect refusal(() => { _ = read_listings([listing]) }).contains("is listed differently")
}

// Lists one file once for each size, checksum and clip. Returns its clip, or the lines that differ.
fn clip_of(rows: [Text]) -> Text {
  listing = sheet(["{header},clip", rows.map(row => "A001,a.mov,{row}").join("\n")])
  cards = read_listings([listing]) catch e {
    return "{e.line.text()}: {e.message.cut_text(". If").0}"
  }

  cards["a001"].files[0].clip?.key else "no clip"
}

fn differs(line: Int, earlier_line: Int) -> Text {
  "test.csv:{line}: A001/a.mov is listed differently at test.csv:{earlier_line}"
}

test "a file takes the clip that some of its rows give, whichever comes first" {
  (named, blank) = ("5,{xxh(1)},C1", "5,{each("", "{md5(1)} ")}{xxh(1)},{each("", "\u{a0}")}")
  expect clip_of([named, blank]) == "c1"
  expect clip_of([blank, named]) == "c1"
  expect clip_of([blank, named, blank, "5,{xxh(1)},c1"]) == "c1"
  expect clip_of([blank, blank]) == "no clip"
}

test "a second clip is refused with the row that gave the first" {
  expect clip_of(["5,,", "5,,C1", "5,,C2"]) == differs(4, 3)
  expect clip_of(["5,,C1", "5,,", "5,,C2"]) == differs(4, 2)
}

test "a row with no clip still has to match the others" {
  other = each("6,{xxh(1)},", "5,{xxh(2)},", "5,{md5(1)},", "5,,")
  expect clip_of(["5,{xxh(1)},C1", other]) == differs(3, 2)
  expect clip_of([other, "5,{xxh(1)},C1"]) == differs(3, 2)
}

data ClipRow { clip: Bit?, has_md5: Bool, has_xxh: Bool }

fn ClipRow.cells(self) -> Text {
  sums = "{if @has_md5 { md5(1) } else { "" }} {if @has_xxh { xxh(1) } else { "" }}"
  "5,{sums},{@clip.map(number => "c{number}") else ""}"
}

fn ClipRow.goes_with(self, other: ClipRow) -> Bool {
  are_alike = @has_md5 == other.has_md5 and @has_xxh == other.has_xxh
  (are_alike or (@has_md5 and other.has_md5) or (@has_xxh and other.has_xxh))
    and (@clip is none or other.clip is none or @clip == other.clip)
}

fn expected_clip(rows: [ClipRow]) -> Text {
  for at, row in rows {
    if rows[..at].find_where(earlier => not row.goes_with(earlier)) is some(earlier) {
      return differs(at + 2, earlier + 2)
    }
  }

  rows.filter_map(row => row.clip).first().map(number => "c{number}") else "no clip"
}

test "a file has its rows' one clip, or is refused at the first two rows that differ" (
  first: ClipRow,
  more: List<ClipRow>,
) {
  rows = [first] + more.first_items(4)
  expect clip_of(rows.map(row => row.cells())) == expected_clip(rows)
}

test "a card's name can't be mistaken for a path or for two cards" {
  listing = sheet([header, "{each("A/1", `A\1`, "A+1")},a.mov,5,{xxh(1)}"])
  expect refusal(() => { _ = read_listings([listing]) })
    == "test.csv:2: a card needs a name with no slash or plus in it, and no comma, semicolon or ampersand"
}
