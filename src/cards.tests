import ./helpers { md5, refusal, sha1, sheet, xxh }

const header = "card,path,size,checksum"

fn contents(cards: Cards) -> List<Text> {
  cards.map((_, card) => "{card.name.shown}: {card.files.map(file => file.path.shown).join(" ")}")
}

test "a card's files are gathered from every listing, once each" {
  first = sheet([header, "A001,a.mov,5,{xxh(1)}", "B001,a.mov,6,{xxh(2)}"])
  second = sheet([header, "a001,A.MOV,5,{xxh(1)}", "a001,b.mov,7,{xxh(3)}"])
  expect contents(read_listings([first, second])) == ["A001: a.mov b.mov", "B001: a.mov"]
}

test "a file that nobody hashed is still on the card" {
  cards = read_listings([sheet([header, "A001,a.mov,5,"])])
  expect cards["a001"].files
    == [Original { card: Name("A001"), path: Name("a.mov"), size: 5, checksums: [] }]
}

test "a file can't have two originals" {
  again = each("A001,a.mov,6,{xxh(1)}", "A001,a.mov,5,{xxh(2)}", "A001,a.mov,5,")
  listing = sheet([header, "A001,a.mov,5,{xxh(1)}", again])
  expect refusal(() => { _ = read_listings([listing]) })
    == "test.csv:3: A001/a.mov is listed differently at test.csv:2. "
      + "If the card was reused, give each load its own name"
}

// Lists one file once for each cell, and returns its checksums or the refusal.
fn merged(cells: [Text]) -> Text {
  listing = sheet([header, cells.map(cell => "A001,a.mov,5,{cell}").join("\n")])
  cards = read_listings([listing]) catch e { return "{e.line.text()}: {e.message}" }
  cards["a001"].files[0].checksums.map(checksum => checksum.text()).join(" ")
}

test "a file that's listed several times has all of those rows' checksums" {
  expect merged(["{xxh(1)} {sha1(1)}", xxh(1), "{md5(1)} {xxh(1)}"])
    == "{md5(1)} {sha1(1)} {xxh(1)}"
  expect merged(["", ""]) == ""
}

test "a third row doesn't join two that share no algorithm" {
  expect merged(["{md5(1)} {xxh(1)}", md5(1), xxh(1)])
    .starts_with("test.csv:4: A001/a.mov is listed differently at test.csv:3")
}

type Bit = Int where 1 <= it <= 2

// Most rows have the first digest, so that several of them can match.
data Drawn { has: [Bool; 3], changed: Bit?, is_changed: Bool }

fn Drawn.words(self) -> List<Text> {
  digests = [0, 1, 2].map(at => if @is_changed and @changed == at { 2 } else { 1 })
  all = [md5(digests[0]), sha1(digests[1]), xxh(digests[2])]
  [0, 1, 2].filter(at => @has[at]).map(at => all[at])
}

fn Drawn.goes_with(self, other: Drawn) -> Bool {
  algorithms = [0, 1, 2].count(at => @has[at] and other.has[at])
  agreeing = @words().count(word => other.words().has(word))
  @words() == other.words() or (algorithms > 0 and agreeing == algorithms)
}

test "a file's rows are accepted just when every two of them match or are identical" (
  first: Drawn,
  more: List<Drawn>,
) {
  rows = [first] + more.first_items(3)
  outcome = merged(rows.map(row => row.words().join(" ")))
  if rows.all(row => rows.all(other => row.goes_with(other))) {
    expect outcome == Set.of(rows.flat_map(row => row.words())).keys().sorted().join(" ")
  } else {
    expect outcome.contains("is listed differently")
  }
}

test "a file can't be in two clips" {
  listing = sheet(["{header},clip", "A001,a.mov,5,,C1", "A001,a.mov,5,,{each("C2", "")}"])
  expect refusal(() => { _ = read_listings([listing]) }).contains("is listed differently")
}

test "a card's name can't be mistaken for a path or for two cards" {
  listing = sheet([header, "{each("A/1", `A\1`, "A+1")},a.mov,5,{xxh(1)}"])
  expect refusal(() => { _ = read_listings([listing]) })
    == "test.csv:2: a card needs a name with no slash or plus in it, and no comma, semicolon or ampersand"
}
