import ./helpers { Few, Outcome, md5, sha1, sheet, time_cell, today, xxh }

// Whether a copy from this source shows that card A's listing is short. A digest of 9 is no file's.
fn is_omitted(source: Str, digest: Int) -> Bool {
  listing = ["A,m/clip/C1.mp4,5,{xxh(1)}", "A,lock,0,{xxh(4)}", "B,m/clip/C2.mp4,5,{xxh(2)}"]
  row = "V,x,{if digest == 4 { 0 } else { 5 }},{xxh(digest)},,{source}"
  omitted = find_omissions(
    cards.read_listings([sheet(["card,path,size,checksum"] + listing)]),
    backups.read_manifests([sheet(["volume,path,size,checksum,status,source", row])], today()),
  )

  omitted.any(omission => omission.card == "a")
}

test is_omitted {
  "A/m/clip/C2.mp4", 9          => true
  "/Volumes/a/m/clip/C2.mp4", 2 => true
  "A/m/clip/C3.mp4", 4          => true
  "A/m/proxy/C1.mp4", 9         => true
  "A/m/clip/C1.mp4", 9          => false
  "A/clip/C1.mp4", 9            => false
  "A/private/m/clip/C1.mp4", 9  => false
  "A/take 1.mp4", 1             => false
  "/Volumes/RAID/A/log.pdf", 9  => false
  "B/m/clip/C3.mp4", 9          => false
  "A", 9                        => false
}

test "a source that no path explains is listed only if its row matches a file" {
  (cell, is_listed) = each(
    (md5(1), true),
    ("{sha1(9)} {xxh(1)}", true),
    ("{md5(1)} {xxh(9)}", false),
    (sha1(1), false),
  )

  omitted = find_omissions(
    cards.read_listings([sheet(["card,path,size,checksum", "A,C1,5,{md5(1)} {xxh(1)}"])]),
    backups.read_manifests(
      [sheet(["volume,path,size,checksum,status,source", "V,x,5,{cell},,A/y"])],
      today(),
    ),
  )

  expect omitted.is_empty() == is_listed
}

// Card A's listing has only the first of these.
type Source = listed | first_unlisted | second_unlisted

data CopyRow {
  path: Few,
  source: Source?,
  outcome: Outcome,
  has_size: Bool,
  has_checksum: Bool,
  hours_ago: Few?,
}

fn CopyRow.text(self) -> Text {
  size = if @has_size or @outcome is :verified | :unverified { "5" } else { "" }
  checksum = if not @has_checksum { "" } else if @source is some(:listed) { xxh(1) } else { xxh(9) }
  source = @source.map(file => "A/{file.name}") else ""
  "V,{@path},{size},{checksum},{@outcome.name},{source},{time_cell(@hours_ago)}"
}

test "just the sources that a listing lacks are found, whatever else their rows say" (
  rows: List<CopyRow>,
) {
  manifest =
    sheet(["volume,path,size,checksum,status,source,time", rows.map(row => row.text()).join("\n")])

  omitted = find_omissions(
    cards.read_listings([sheet(["card,path,size,checksum", "A,listed,5,{xxh(1)}"])]),
    backups.read_manifests([manifest], today()),
  )

  unlisted = Source.all.filter(file => file is not :listed and rows.any(row => row.source == file))
  expect omitted.map(omission => omission.source.shown).sorted()
    == unlisted.map(file => "A/{file.name}")
}

test "a source's card is known by its name, whatever spaces are around that" {
  (before, after) = (each("", " ", "\u{a0}"), each("", " ", "\u{200b} "))
  card = "{each("", "/Volumes/", `\Volumes\`)}{before}a{after}"
  expect is_omitted("{card}/m/clip/C2.mp4", 9) and not is_omitted("{card}/m/clip/C1.mp4", 9)
}
