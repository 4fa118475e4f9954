import ./helpers { refusal, sheet, xxh }

const header = "card,path,size,checksum"

fn contents(cards: Cards) -> List<Text> {
  cards.map((_, card) => "{card.name.shown}: {card.files.map(file => file.path.shown).join(" ")}")
}

test "a card's files are gathered from every listing, once each" {
  first = sheet([header, "A001,a.mov,5,{xxh(1)}", "B001,a.mov,6,{xxh(2)}"])
  second = sheet([header, "a001,A.MOV,5,{xxh(1)}", "a001,b.mov,7,{xxh(3)}"])
  expect contents(read_listings([first, second])) == ["A001: a.mov b.mov", "B001: a.mov"]
}

test "a file that nobody hashed is still on the card" {
  cards = read_listings([sheet([header, "A001,a.mov,5,"])])
  expect cards["a001"].files
    == [Original { card: Name("A001"), path: Name("a.mov"), size: 5, checksums: [] }]
}

test "a file can't have two originals" {
  again = each("A001,a.mov,6,{xxh(1)}", "A001,a.mov,5,{xxh(2)}", "A001,a.mov,5,")
  listing = sheet([header, "A001,a.mov,5,{xxh(1)}", again])
  expect refusal(() => { _ = read_listings([listing]) })
    == "test.csv:3: A001/a.mov is listed differently at test.csv:2. "
      + "If the card was reused, give each load its own name"
}

test "a file can't be in two clips" {
  listing = sheet(["{header},clip", "A001,a.mov,5,,C1", "A001,a.mov,5,,{each("C2", "")}"])
  expect refusal(() => { _ = read_listings([listing]) }).contains("is listed differently")
}

test "a card's name can't be mistaken for a path or for two cards" {
  listing = sheet([header, "{each("A/1", `A\1`, "A+1")},a.mov,5,{xxh(1)}"])
  expect refusal(() => { _ = read_listings([listing]) })
    == "test.csv:2: a card needs a name with no slash or plus in it, and no comma, semicolon or ampersand"
}
