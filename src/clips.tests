import ./helpers { refusal, sheet }

fn clip(row: Str) -> Clip { read_reports([sheet(["Scene,Clip,Card", "4A,{row}"])])[0] }

// The row is the file's path, size and clip.
fn file(row: Str) -> Original {
  cards.read_listings([sheet(["card,checksum,path,size,clip", "A,,{row}"])])["a"].files[0]
}

test "a clip may span cards" {
  spanning = clip("C1,A001 + A002+A003")
  expect spanning.cards.map(card => card.shown) == ["A001", "A002", "A003"]
  expect spanning.is_on(Name("a002")) and not spanning.is_on(Name("A00"))
}

test "a span has to name each of its cards" {
  cell = each("A001+", "A001/A002")
  expect refusal(() => { _ = clip("C1,{cell}") })
    == "test.csv:2: the card \"{cell}\" isn't one name, or several joined by +"
}

fn is_included(clip_name: Str, row: Str) -> Bool { clip("{clip_name},A").includes(file(row)) }

test is_included {
  "C1", "clips/c1.MOV,5,"      => true
  "C1.mov", "clips/C1.mov,5,"  => true
  "C1", "C1/000001.ari,5,"     => true
  "C1", "C1.RDC/C1_002.R3D,5," => true
  "C1", "clips/00007.MTS,5,c1" => true
  "C1", "clips/C10.mov,5,"     => false
  "C1", "clips/AC1.mov,5,"     => false
  "C1.mov", "clips/C1.mp4,5,"  => false
  "C1", "clips/C1.mov,5,C2"    => false
}

test "sidecars and empty files aren't footage" {
  expect is_footage(file(each("C1.mov,5,", "C1,5,", "xml/C1,5,")))
  expect not is_footage(file(each("C1.XML,5,", "C1.mov,0,")))
}

test "a clip cell that only looks blank doesn't take a file out of its clip" {
  expect is_included("C1", "clips/C1.mov,5,\u{a0}")
}
