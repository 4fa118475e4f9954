import ./helpers { md5, sha1, sheet, today, xxh }

// Both cards have a C1.mp4, as cameras that start counting again do, and the same empty file.
fn two_cards() -> Cards {
  cards.read_listings([
    sheet([
      "card,path,size,checksum",
      "A,clip/C1.mp4,5,{xxh(1)}",
      "A,proxy/C1.mp4,5,{xxh(2)}",
      "A,clip/C2.mp4,5,{xxh(3)}",
      "A,lock,0,{xxh(4)}",
      "B,clip/C1.mp4,5,{xxh(5)}",
      "B,lock,0,{xxh(4)}",
    ]),
  ])
}

// Returns the originals that the manifest's last backup is traced to.
fn last_traced(manifest: [Str]) -> Text {
  listed = two_cards()
  found = backups.read_manifests([sheet(manifest)], today())
  trails = trace_backups(listed, found)
  files = listed.values().flat_map(card => card.files)
  files.filter(file => trails.of(file).has(found.size - 1)).map(file => file.key()).join(" ")
}

// A digest of 9 matches no original.
fn traced(path: Str, digest: Int, source: Str = "") -> Text {
  size = if digest == 4 { 0 } else { 5 }
  last_traced([
    "volume,path,size,checksum,status,source",
    "V,{path},{size},{xxh(digest)},,{source}",
  ])
}

test "a path that ends in a card and its file is that file, whatever it holds" {
  expect traced("day 1/A/clip/C1.mp4", each(1, 5, 9)) == "a/clip/c1.mp4"
}

test "a renamed copy is known by its content" {
  expect traced("scene 4/take 1.mp4", 3) == "a/clip/c2.mp4"
  expect traced("C1.mp4", 5) == "b/clip/c1.mp4"
}

test "a renamed copy that's damaged is known by its source" {
  expect traced("take 1.mp4", 9, source: each("B/clip/C1.mp4", "/Volumes/B/clip/C1.mp4"))
    == "b/clip/c1.mp4"
  expect traced("take 1.mp4", 9) == ""
}

test "a damaged copy that was moved is known by its name" {
  expect traced("rushes/C2.mp4", 9) == "a/clip/c2.mp4"
  expect traced("rushes/proxy/C1.mp4", 9) == "a/proxy/c1.mp4"
  expect traced("B/C1.mp4", 9) == "b/clip/c1.mp4"
  expect traced("rushes/clip/C1.mp4", 9) == ""
  expect traced("B/C2.mp4", 9) == ""
}

test "a copy that holds another file is tied to both" {
  expect traced("B/C1.mp4", 3) == "a/clip/c2.mp4 b/clip/c1.mp4"
  expect traced("A/C2.mp4", 4) == "a/clip/c2.mp4 a/lock"
}

test "files with the same content are told apart by their paths, if they can be" {
  expect traced("B/extras/lock", 4) == "b/lock"
  expect traced("extras/lock", 4) == "a/lock b/lock"
}

test "a copy that was overwritten is still tied to its first original" {
  manifest = ["volume,path,size,checksum,status", "V,x.mp4,5,{xxh(1)},", "V,x.mp4,5,{xxh(5)},"]
  expect last_traced(manifest) == "a/clip/c1.mp4 b/clip/c1.mp4"
}

const renaming_header = "volume,path,size,checksum,status,renamed_from"

test "a damaged copy is followed back through its renames, even in a circle" {
  manifest = [
    renaming_header,
    "V,first,5,{xxh(9)},,A/clip/C2.mp4",
    "V,second,5,{xxh(9)},,first",
    "V,first,5,{xxh(9)},,second",
    "V,third,5,{xxh(9)},,first",
  ]

  expect last_traced(manifest) == "a/clip/c2.mp4"
}

test "a good copy isn't blamed for what its old name once held" {
  manifest = [
    renaming_header,
    "V,incoming,5,{xxh(1)},,",
    "V,first,5,{xxh(1)},,incoming",
    "V,second,5,{xxh(5)},,incoming",
  ]

  expect last_traced(manifest) == "b/clip/c1.mp4"
}

test "a renamed copy whose source could be on either card is a stray under that name" {
  row = "V,take 1.mp4,5,{xxh(9)},,clip/C1.mp4"
  manifest = sheet(["volume,path,size,checksum,status,source", row, row])
  trails = trace_backups(two_cards(), backups.read_manifests([manifest], today()))
  expect trails.strays_named_like([Name("clip/C1.mp4"), Name("proxy/C1.mp4")]) == [0]
  expect trails.strays_named_like([Name("clip/C2.mp4")]).is_empty()
}

test "a source that leads nowhere doesn't hide what the path says" {
  expect traced("A/clip/C2.mp4", 9, source: "Media/take 1.mp4") == "a/clip/c2.mp4"
  expect traced("rushes/C2.mp4", 9, source: "Media/take 1.mp4") == "a/clip/c2.mp4"
  expect traced("A/lock", 4, source: "Media/take 1.mp4") == "a/lock"
  expect traced("A/clip/C2.mp4", 9, source: "B/clip/C1.mp4") == "b/clip/c1.mp4"
}

fn strays_named_c1(row: Str) -> List<Text> {
  manifest = sheet(["{renaming_header},source", row])
  found = backups.read_manifests([manifest], today())
  strays = trace_backups(two_cards(), found).strays_named_like([Name("clip/C1.mp4")])
  strays.map(position => found[position].path.shown)
}

test "a stray goes by its own name, whatever its source, and by the names that it has had" {
  expect strays_named_c1("V,C1.mp4,5,{xxh(9)},,,Media/take 1.mp4") == ["C1.mp4"]
  expect strays_named_c1("V,take 1.mp4,5,{xxh(9)},,C1.mp4,") == ["C1.mp4", "take 1.mp4"]
}

type Several = Int where 1 <= it <= 30

test "good copies of identical files are judged about once each, and not once for every file" (
  card_count: Several,
  clip_count: Several,
  is_renamed: Bool,
) {
  var listing: List<Text> = ["card,path,size,checksum"]
  var manifest: List<Text> = ["volume,path,size,checksum,status"]
  for card in 0..card_count {
    for clip in 0..clip_count {
      listing.push("A{card},C{clip}/look.cube,5,{xxh(1)}")
      path = if is_renamed { "take {card}-{clip}" } else { "roll {card}/C{clip}/look.cube" }
      manifest.push("V,{path},5,{xxh(1)},verified")
    }
  }

  listed = cards.read_listings([sheet([listing.join("\n")])])
  trails = trace_backups(listed, backups.read_manifests([sheet([manifest.join("\n")])], today()))
  files = listed.values().flat_map(card => card.files)
  expect files.all(file => not trails.of(file).is_empty())
  expect files.sum(file => trails.of(file).size) <= 2 * files.size
}

// Returns, for each of these identical files, the renamed copies that are traced to it.
fn traced_to_twins(originals: [Text], rows: [Text]) -> List<List<Size>> {
  var listing: List<Text> = ["card,path,size,checksum"]
  for at, cell in originals { listing.push("A,{at},5,{cell}") }

  listed = cards.read_listings([sheet([listing.join("\n")])])
  manifest =
    sheet(["volume,status,size,path,checksum", rows.map(row => "V,verified,5,{row}").join("\n")])
  trails = trace_backups(listed, backups.read_manifests([manifest], today()))
  listed["a"].files.map(file => trails.of(file))
}

test "a renamed copy is traced to each file that it matches, and to none that it differs from" {
  originals = [md5(1), xxh(1), "{md5(1)} {xxh(1)}", "{md5(1)} {xxh(2)}", sha1(1)]
  expect traced_to_twins(originals, ["x,{md5(1)} {xxh(1)}"]) == [[0], [0], [0], [], []]
  expect traced_to_twins(originals, ["x,{xxh(2)}"]) == [[], [], [], [0], []]
}

test "a good copy of some identical files doesn't take the place of one that matches others" {
  originals = [md5(1), xxh(1), sha1(1), md5(1)]
  expect traced_to_twins(originals, ["x,{md5(1)} {xxh(1)}", "y,{md5(1)} {sha1(1)}"])
    == [[0, 1], [0], [1], [0, 1]]

  // The second row about x spoils it for the file that has only md5.
  rows = ["x,{md5(1)} {xxh(1)}", "x,{xxh(1)}", "y,{md5(1)} {xxh(1)}"]
  expect traced_to_twins([xxh(1), md5(1)], rows) == [[0, 1], [0, 1]]
}

test "a further good copy of identical files is spare, though its rows have different algorithms" {
  both = "{md5(1)} {xxh(1)}"
  rows = ["x,{md5(1)}", "x,{xxh(1)}", "y,{md5(1)}", "y,{both}"]
  expect traced_to_twins([both, both], rows) == [[0, 1], [0]]
}
