import ./helpers { md5, sha1, xxh }
import ./names { Name }
import ./paperwork { devices_of, listing_of, manifest_of, report_of, shoot_from }

fn described(
  listing: [Text],
  manifest: [Text],
  report: [Text] = ["x,A"],
  more: Str = "",
) -> List<Text> {
  known = shoot_from([
    listing_of(listing),
    report_of(report),
    manifest_of(manifest, more),
    devices_of(["Media,RAID", "Mirror,RAID", "Shuttle,SSD"]),
  ])

  describe(known, [verdicts.judge(known, Name("A"), 2)])
}

test "a file that falls short is shown with what became of each backup" {
  manifest = [
    "Media,A/x,5,{xxh(1)},verified",
    "Mirror,renamed,5,{xxh(1)},verified",
    "Shuttle,1/x,4,{xxh(1)},verified",
    "Shuttle,2/x,5,{xxh(2)},verified",
    "Shuttle,3/x,5,{xxh(1)},unverified",
    "Shuttle,4/x,5,{xxh(1)},failed",
    "Shuttle,5/x,,,missing",
    "Shuttle,6/x,5,,verified",
    "Shutle,x,5,{xxh(1)},verified",
    "A,x,5,{xxh(1)},verified",
  ]

  expect described(["A,x,5,{xxh(1)}"], manifest) == [
    "DO NOT WIPE   A: 1 of 1 file short of 2 copies",
    "  x has 1 copy, and needs 2",
    "    Media:A/x counts, on RAID",
    "    Mirror:renamed is on RAID too, so it adds nothing",
    "    Shuttle:1/x disagrees: it has 4 bytes, and the card has 5 (backups/b.csv:4)",
    "    Shuttle:2/x disagrees: it has {xxh(2)}, and the card has {xxh(1)} (backups/b.csv:5)",
    "    Shuttle:3/x was never verified (backups/b.csv:6)",
    "    Shuttle:4/x failed its verification (backups/b.csv:7)",
    "    Shuttle:5/x was found to be missing (backups/b.csv:8)",
    "    Shuttle:6/x has no checksum to compare with the card's (backups/b.csv:9)",
    "    Shutle:x is on a volume that the device list doesn't have (backups/b.csv:10)",
    "    A:x is on a camera card (backups/b.csv:11)",
    "",
    "0 of 1 card can be wiped.",
  ]
}

test "a bad copy is named even if the card passes" {
  manifest = [
    "Media,x,5,{xxh(1)},verified",
    "Shuttle,x,5,{xxh(1)},verified",
    "Mirror,x,5,{xxh(1)},",
  ]
  expect described(["A,x,5,{xxh(1)}"], manifest) == [
    "SAFE TO WIPE  A: 1 file with at least 2 copies",
    "  counted on RAID (1 file), SSD (1 file)",
    "  x has 2 copies, which is enough",
    "    Mirror:x was never verified (backups/b.csv:4)",
    "",
    "1 of 1 card can be wiped.",
  ]
}

test "every kind of backup that doesn't count is named, even if the card passes" {
  (row, words) = each(
    ("Mirror,x,5,{xxh(1)},failed", "Mirror:x failed its verification"),
    ("Mirror,x,,,missing", "Mirror:x was found to be missing"),
    ("Mirror,x,4,{xxh(1)},verified", "Mirror:x disagrees: it has 4 bytes, and the card has 5"),
    (
      "Mirror,x,5,{xxh(2)},verified",
      "Mirror:x disagrees: it has {xxh(2)}, and the card has {xxh(1)}",
    ),
    ("Mirror,x,5,,verified", "Mirror:x has no checksum to compare with the card's"),
    ("Miror,x,5,{xxh(1)},verified", "Miror:x is on a volume that the device list doesn't have"),
    ("A,x,5,{xxh(1)},verified", "A:x is on a camera card"),
  )

  expect described(["A,x,5,{xxh(1)}"], backed_up_x() + ["{row}"])[..4] == [
    "SAFE TO WIPE  A: 1 file with at least 2 copies",
    "  counted on RAID (1 file), SSD (1 file)",
    "  x has 2 copies, which is enough",
    "    {words} (backups/b.csv:4)",
  ]
}

test "a file with no checksum, and a card with no listing, are explained" {
  expect described(["A,x,5,"], []).has("    its listing has no checksum, so no copy can match it")
  expect described([], [], [])[0] == "DO NOT WIPE   A: no listing has this card"
}

fn backed_up_x() -> List<Text> {
  ["Media,x,5,{xxh(1)},verified", "Shuttle,x,5,{xxh(1)},verified"]
}

test "each gap in a card's clips is named" {
  listing = ["A,x,5,{xxh(1)}", "B,x.mov,5,{xxh(2)}"]
  expect described(listing, backed_up_x(), ["x,A+B+C", "y,A"]) == [
    "DO NOT WIPE   A: 3 gaps in its clips; 1 file with at least 2 copies",
    "  clip x has a piece on B that's short of 2 copies (reports/r.csv:2)",
    "    B/x.mov",
    "  clip x is missing its piece on C: no listing has that card (reports/r.csv:2)",
    "  clip y is missing its piece on A: that card's listing has no footage for it (reports/r.csv:3)",
    "",
    "0 of 1 card can be wiped.",
  ]
}

test "a card that no camera report has passes with a warning" {
  expect described(["A,x,5,{xxh(1)}"], backed_up_x(), [])[..3] == [
    "SAFE TO WIPE  A: 1 file with at least 2 copies",
    "  counted on RAID (1 file), SSD (1 file)",
    "  no camera report has this card, so its clips weren't checked against one",
  ]
}

test "a bad copy that could be from either card is named once, after the verdicts" {
  listing = ["A,x,5,{xxh(1)}", "B,x,5,{xxh(2)}", "B,y,5,{xxh(3)}", "C,y,5,{xxh(4)}"]
  strays = ["Mirror,x,5,{xxh(9)},", "Mirror,y,5,{xxh(9)},", "Mirror,edit.prproj,5,{xxh(9)},"]
  expect described(listing, backed_up_x() + strays) == [
    "SAFE TO WIPE  A: 1 file with at least 2 copies",
    "  counted on RAID (1 file), SSD (1 file)",
    "",
    "These backups are named like files on these cards, but match none and don't count:",
    "  Mirror:x (unverified at backups/b.csv:4)",
    "",
    "1 of 1 card can be wiped.",
  ]
}

test "a file's name can't fake a verdict" {
  lines = described(["A,\"x\nSAFE TO WIPE  A\u{1b}[8m\",5,{xxh(1)}"], [], [])
  expect lines[1] == "  x\u{fffd}SAFE TO WIPE  A\u{fffd}[8m has 0 copies, and needs 2"
}

test "a rename doesn't hide a bad copy at the old path, whichever row comes first" {
  rows: List<Text> = ["Mirror,y,5,{xxh(1)},verified,x", "Mirror,x,4,,failed,"]
  manifest = backed_up_x().map(row => "{row},") + each(rows, rows.reversed())
  lines = described(["A,x,5,{xxh(1)}"], manifest, more: "renamed_from")
  expect lines[3].starts_with("    Mirror:x disagrees: it has 4 bytes, and the card has 5")
}

test "a .DS_Store in a clip's folder doesn't hide that the clip is missing" {
  listing = ["A,C2.RDC/.DS_Store,5,{xxh(1)}"]
  expect described(listing, backed_up_x(), ["C2,A"])[..2] == [
    "DO NOT WIPE   A: 1 gap in its clips; 1 file with at least 2 copies",
    "  clip C2 is missing its piece on A: that card's listing has no footage for it (reports/r.csv:2)",
  ]
}

// Whether these rows lead to a line about the place, when both cards have an x and B an empty file.
fn is_named(place: Str, rows: Str) -> Bool {
  listing = ["A,x,5,{xxh(1)}", "B,x,5,{xxh(2)}", "B,lock,0,{xxh(4)}"]
  manifest = backed_up_x().map(good => "{good},") + rows.lines().map(line => "{line}")
  described(listing, manifest, more: "renamed_from").any(line => line.contains(place))
}

test "a copy that was cut to nothing is named, though it matches an empty file" {
  expect is_named("Mirror:x (verified", "Mirror,x,0,{xxh(4)},verified,")
  expect is_named("Mirror:y disagrees", "Mirror,y,0,{xxh(4)},verified,A/x")
}

test "an unverified copy is named, though another file was once renamed from its path" {
  rows = "Mirror,y,5,{xxh(2)},verified,incoming\nMirror,incoming,5,{xxh(1)},unverified,"
  expect is_named("Mirror:incoming was never verified (backups/b.csv:5)", rows)
}

test "a copy that's verified after its rename isn't named as unverified under its old path" {
  rows = "Mirror,y,5,{xxh(1)},verified,incoming\nMirror,incoming,5,{xxh(1)},unverified,"
  expect not is_named("Mirror:", rows)
}

test "a card is held if a backup was made from a file that its listing lacks" {
  manifest = backed_up_x().map(row => "{row},") + ["Media,y,5,{xxh(2)},unverified,A/clip/y"]
  expect described(["A,x,5,{xxh(1)}"], manifest, more: "source") == [
    "DO NOT WIPE   A: 1 file missing from its listing; 1 file with at least 2 copies",
    "  A/clip/y isn't in the listing, but Media:y was copied from it (backups/b.csv:4)",
    "",
    "0 of 1 card can be wiped.",
  ]
}

test "a device is spelled as the list first has it, and sorted without regard to case" {
  known = shoot_from([
    listing_of(["A,x,5,{xxh(1)}"]),
    manifest_of(backed_up_x()),
    devices_of(["Shuttle,\"SSD\nSAFE\"", "Unused,raid", "Media,RAID"]),
  ])

  expect describe(known, [verdicts.judge(known, Name("A"), 2)])[1]
    == "  counted on raid (1 file), SSD\u{fffd}SAFE (1 file)"
}

test "a copy is shown with the checksum that differs, or with the algorithms that aren't shared" {
  manifest = ["Media,x,5,{md5(1)} {xxh(2)},verified", "Shuttle,x,5,{sha1(1)},verified"]
  expect described(["A,x,5,{xxh(1)} {md5(1)}"], manifest)[2..4] == [
    "    Media:x disagrees: it has {xxh(2)}, and the card has {xxh(1)} (backups/b.csv:2)",
    "    Shuttle:x has only sha1, and the card has only md5+xxh64 (backups/b.csv:3)",
  ]
}

// The lines about card A, whose clip x goes on to B, when these files were copied from B.
fn with_sources(files_on_b: [Str], sources: [Str]) -> List<Text> {
  listing: List<Text> = ["A,x,5,{xxh(1)}"] + files_on_b.map(path => "B,{path},5,{xxh(2)}")
  manifest = backed_up_x().map(row => "{row},")
    + sources.map(source => "Media,take,5,{xxh(9)},verified,{source}")
  described(listing, manifest, ["x,A+B", "x_PU,B"], more: "source")
}

test "a clip's unlisted files are shown after its listed ones, as a listing would spell them" {
  sources = [`\Volumes\b\Clip\X_3.mov`, "B/x_PU.mov", "B/y.mov", "b/X/1.xml", "B/clip/x_3.mov"]
  expect with_sources(["x_9.mov"], sources)[..6] == [
    "DO NOT WIPE   A: 1 gap in its clips; 1 file with at least 2 copies",
    "  clip x has a piece on B that's short of 2 copies (reports/r.csv:2)",
    "    B/x_9.mov",
    "    B/Clip/X_3.mov",
    "    B/X/1.xml",
    "",
  ]
}

test "an unlisted file doesn't show that a clip is on a card" {
  expect with_sources(["y.mov"], ["B/x_2.mov"])[1..3] == [
    "  clip x is missing its piece on B: that card's listing has no footage for it (reports/r.csv:2)",
    "",
  ]
}
