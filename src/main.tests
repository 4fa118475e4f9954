// These tests run the real main on a simulated machine.
import server/scenarios { CommandResult, run_command, start_command, write_file }
import ./paperwork { listing_of, manifest_of, report_of }
import ./sheets { Sheet }
import ./command/samples { a_is_safe, row_1, two_cards, version_1 }

// Plays the scene on a machine that has the sheets in the folder `shoot`.
pub fn in_shoot(sheets: [Sheet], scene: fn()) {
  scenarios.run(main, autostart: false, () => {
    for sheet in sheets { add_to_shoot(sheet) }
    scene()
  })
}

// This replaces any sheet with the same name.
pub fn add_to_shoot(sheet: Sheet) { write_file("shoot/{sheet.name}", sheet.text) }

pub fn expect_run(sheets: [Sheet], args: Str, expected: CommandResult) {
  in_shoot(sheets, () => { expect run_command(args) == expected })
}

pub fn refused(message: Str) -> CommandResult {
  CommandResult { exit_code: 2, stderr: "safe-to-wipe: {message}\n" }
}

const listing_header = "card,path,size,checksum\n"
const manifest_header = "volume,path,size,checksum,status\n"

test "every card gets a verdict, and one that isn't safe makes the exit code 1" with scenarios {
  stdout = """
    SAFE TO WIPE  A: 1 file with at least 2 copies
      counted on RAID (1 file), SSD (1 file)

    DO NOT WIPE   B: 1 of 1 file short of 2 copies
      b.mov has 1 copy, and needs 2
        Media:b.mov counts, on RAID

    1 of 2 cards can be wiped.

    """

  in_shoot(two_cards(), () => {
    expect run_command("shoot") == CommandResult { exit_code: 1, stdout }
  })
}

test "the exit code is about the cards and the number of copies that were asked for"
    with scenarios {
  in_shoot(two_cards(), () => {
    expect run_command("shoot A a") == CommandResult { stdout: a_is_safe }
    expect run_command("shoot A B").exit_code == 1
    expect run_command("shoot A C").exit_code == 1
    expect run_command("shoot --copies 1").exit_code == 0
    expect run_command("shoot A -c 3").exit_code == 1
    expect run_command("shoot --copies 0").exit_code == 2
  })
}

test "input that can't be used gets no verdicts" with scenarios {
  in_shoot(two_cards(), () => {
    expect run_command("elsewhere") == refused("elsewhere/cards: no such file or folder")

    add_to_shoot(manifest_of(["Media,a.mov,5,,bad"], name: "audit.txt"))
    expect run_command("shoot A") == refused(
      `backups/audit.txt:2: the status "bad" isn't verified, unverified, failed or missing`
    )
  })
}

test "a shoot with no cards isn't reported as safe" with scenarios {
  in_shoot(two_cards(), () => {
    add_to_shoot(listing_of([]))
    add_to_shoot(report_of([]))
    expect run_command("shoot") == refused("there are no cards to judge")
  })
}

test "a card that only a camera report knows of is judged too" with scenarios {
  in_shoot(two_cards(), () => {
    add_to_shoot(report_of(["c,C"], name: "day2.csv"))
    result = run_command("shoot --copies 1")
    expect result.exit_code == 1 and result.stdout.contains("DO NOT WIPE   C: no listing")
  })
}

test "hidden files are passed over" with scenarios {
  in_shoot(two_cards(), () => {
    write_file("shoot/cards/.DS_Store", "junk")
    write_file("shoot/backups/.trash/old.csv", "junk")
    expect run_command("shoot A").exit_code == 0
  })
}

test "verdicts that nobody saw aren't a success" with scenarios {
  in_shoot(two_cards(), () => {
    process = start_command("shoot A")
    process.close_output()
    expect process.wait_for_exit(1m) == 3
  })
}

const example = embed "../example/"
const example_output: [u8] = embed "../test/example.out"

test "the README's example" with scenarios {
  scenarios.run(main, autostart: false, files: example, () => {
    result = run_command(".")
    expect result.exit_code == 1 and result.stdout.bytes == example_output
  })
}

const lists_example = embed "../example-lists/"
const lists_output: [u8] = embed "../test/example-lists.out"

test "the README's example with hash lists" with scenarios {
  scenarios.run(main, autostart: false, files: lists_example, () => {
    result = run_command(".")
    expect result.exit_code == 0 and result.stdout.bytes == lists_output
  })
}

test "a manifest that isn't text stops the run, and isn't passed over" with scenarios {
  in_shoot(two_cards(), () => {
    audit = manifest_of(["Media,a.mov,,,failed"])
    write_file("shoot/backups/audit.csv", concat([audit.text, "\n", [u8(255)]]))
    result = run_command("shoot A")
    expect result.exit_code == 2 and result.stdout == ""
  })
}

test "a heading that ends in a no-break space is still read" with scenarios {
  in_shoot(two_cards(), () => {
    add_to_shoot(manifest_of(["Media,4A-1.mov,,,missing,a.mov"], more: "renamed_from\u{a0}"))
    expect run_command("shoot A").exit_code == 1
  })
}

// Runs a shoot whose report has the clip C1 on A001.
fn expect_shoot(devices: Str, files: [(Text, Text)], expected: CommandResult) {
  scenarios.run(main, autostart: false, () => {
    write_file("shoot/reports/r.csv", "clip,card\nC1,A001\n")
    write_file("shoot/devices.csv", devices)
    for (name, text) in files { write_file("shoot/{name}", text) }
    expect run_command("shoot") == expected
  })
}

// A file on a card, with a verified copy on each of `volumes`. Its place among the shots decides
// its size and checksum.
data Shot { card: Text = "A001", path: Text, volumes: List<Text> = ["R", "S"] }

fn size_and_checksum(at: Int) -> Text { "{101 + at},xxh64:{"{at + 1}".repeat(16)}" }

fn csv_listing(shots: [Shot]) -> (Text, Text) {
  var listing = "{listing_header}"
  for at, shot in shots {
    listing.add("{shot.card},{shot.path},{size_and_checksum(at)}\n")
  }

  ("cards/c.csv", listing)
}

fn list_of(shots: [Shot]) -> (Text, Text) {
  var rows = List<Text>()
  for at, shot in shots {
    rows.push(row_1(shot.path, 101 + at, "<xxhash64be>{"{at + 1}".repeat(16)}</xxhash64be>", 8))
  }

  ("cards/A001/card.mhl", version_1(rows))
}

fn expect_clips(report: [Str], shots: [Shot], listings: [(Text, Text)], expected: CommandResult) {
  var manifest = "{manifest_header}"
  for at, shot in shots {
    for volume in shot.volumes {
      manifest.add("{volume},{shot.card}/{shot.path},{size_and_checksum(at)},verified\n")
    }
  }

  files: List<(Text, Text)> = [
    ("reports/r.csv", "clip,card\n{report.join("\n")}\n"),
    ("backups/b.csv", manifest),
  ]

  expect_shoot("volume,device\nR,RAID\nS,SSD\n", files + listings, expected)
}

test "a report's short names find the files of a card's hash list" with scenarios {
  shots = [
    Shot { path: "A001R1AB/A001C001_260504_R1AB.mxf" },
    Shot { path: "A001R1AB/A001C002_260504_R1AB.mxf" },
  ]

  stdout = """
    SAFE TO WIPE  A001: 2 files with at least 2 copies
      counted on RAID (2 files), SSD (2 files)

    1 of 1 card can be wiped.

    """

  report = ["A001C001,A001", "A001C002,A001"]
  expect_clips(report, shots, [list_of(shots)], CommandResult { stdout })
}

test "a short name finds what's in a clip's folder" with scenarios {
  shots = [
    Shot { path: "A001_0504XY.RDM/A001_C001_0504AB.RDC/A001_C001_0504AB_001.R3D" },
    Shot { card: "B001", path: "B001C001_260504_R2CD/0000001.dng" },
    Shot { card: "B001", path: "B001C001_260504_R2CD/0000002.dng" },
  ]

  stdout = """
    SAFE TO WIPE  A001: 1 file with at least 2 copies
      counted on RAID (1 file), SSD (1 file)

    SAFE TO WIPE  B001: 2 files with at least 2 copies
      counted on RAID (2 files), SSD (2 files)

    2 of 2 cards can be wiped.

    """

  report = ["a001_c001,A001", "B001C001,B001"]
  expect_clips(report, shots, [csv_listing(shots)], CommandResult { stdout })
}

test "a short name finds no near miss, and nothing on another card" with scenarios {
  shots = [
    Shot { path: "A001C0010_260504.mxf" },
    Shot { path: "A001C001-2.mov" },
    Shot { path: "XA001C001_260504.mxf" },
    Shot { card: "A002", path: "A001C001_260504_R1AB.mxf" },
    Shot { card: "A002", path: "A002C001_260504_R1AB.mxf" },
  ]

  stdout = """
    DO NOT WIPE   A001: 1 gap in its clips; 3 files with at least 2 copies
      clip A001C001 is missing its piece on A001: that card's listing has no footage for it (reports/r.csv:2)

    SAFE TO WIPE  A002: 2 files with at least 2 copies
      counted on RAID (2 files), SSD (2 files)

    1 of 2 cards can be wiped.

    """

  report = ["A001C001,A001", "A002C001,A002"]
  expect_clips(report, shots, [csv_listing(shots)], CommandResult { exit_code: 1, stdout })
}

test "a sidecar that a short name finds holds each of the clip's cards until it's copied"
    with scenarios {
  shots = [
    Shot { path: "A001C009_260504_R1AB.mxf" },
    Shot { card: "A002", path: "A001C009_260504_R1AB.mxf" },
    Shot { card: "A002", path: "A001C009_260504_R1AB.xml", volumes: ["R"] },
  ]

  stdout = """
    DO NOT WIPE   A001: 1 gap in its clips; 1 file with at least 2 copies
      clip A001C009 has a piece on A002 that's short of 2 copies (reports/r.csv:2)
        A002/A001C009_260504_R1AB.xml

    DO NOT WIPE   A002: 1 of 2 files short of 2 copies
      A001C009_260504_R1AB.xml has 1 copy, and needs 2
        R:A002/A001C009_260504_R1AB.xml counts, on RAID

    0 of 2 cards can be wiped.

    """

  report = ["A001C009,A001+A002"]
  expect_clips(report, shots, [csv_listing(shots)], CommandResult { exit_code: 1, stdout })
}

test "a sidecar or a proxy that a short name finds doesn't show that the clip is there"
    with scenarios {
  shots = [
    Shot { path: "Clip/A001C001_260504_R1AB.xml" },
    Shot { path: "Proxy/A001C001_260504_R1AB.mov" },
    Shot { path: "Clip/A001C002_260504_R1AB.mxf" },
  ]

  stdout = """
    DO NOT WIPE   A001: 1 gap in its clips; 3 files with at least 2 copies
      clip A001C001 is missing its piece on A001: that card's listing has no footage for it (reports/r.csv:2)

    0 of 1 card can be wiped.

    """

  report = ["A001C001,A001", "A001C002,A001"]
  expect_clips(report, shots, [csv_listing(shots)], CommandResult { exit_code: 1, stdout })
}

// Lists the first shot once for each cell of the `clip` column.
fn clip_rows(path: Str, cells: [Str]) -> Text {
  rows = cells.map(cell => "A001,{path},{size_and_checksum(0)},{cell}\n")
  "card,path,size,checksum,clip\n{rows.join("")}"
}

test "a CSV listing gives a clip to a hash list's file, whichever is read first" with scenarios {
  shots = [Shot { path: "00001.MTS" }]
  listing: (Text, Text) = ("cards/{each("0", "c")}.csv", clip_rows("00001.MTS", ["Interview"]))
  stdout = """
    SAFE TO WIPE  A001: 1 file with at least 2 copies
      counted on RAID (1 file), SSD (1 file)

    1 of 1 card can be wiped.

    """

  expect_clips(["Interview,A001"], shots, [listing, list_of(shots)], CommandResult { stdout })
}

test "a clip in any of a file's rows outranks its name" with scenarios {
  path = "A001C001_260504_R1AB.mxf"
  listing = clip_rows(path, each(["Interview", ""], ["", "Interview"]))
  stdout = """
    DO NOT WIPE   A001: 1 gap in its clips; 1 file with at least 2 copies
      clip A001C001 is missing its piece on A001: that card's listing has no footage for it (reports/r.csv:2)

    0 of 1 card can be wiped.

    """

  report = ["A001C001,A001", "Interview,A001"]
  expected = CommandResult { exit_code: 1, stdout }
  expect_clips(report, [Shot { path }], [("cards/c.csv", listing)], expected)
}

test "two clips for one file are refused, even after a row with none" with scenarios {
  path = "00001.MTS"
  listing = clip_rows(path, ["", "Interview", "Cutaway"])
  message = "cards/c.csv:4: A001/00001.MTS is listed differently at cards/c.csv:3. "
    + "If the card was reused, give each load its own name"
  expect_clips(["Interview,A001"], [Shot { path }], [("cards/c.csv", listing)], refused(message))
}

test "a pickup doesn't stand in for its scene, if both are reported on the card" with scenarios {
  shots = [
    Shot { path: "SC12_PU_260504.mov" },
    Shot { card: "A002", path: "SC14_260504.mov" },
    Shot { card: "A002", path: "SC14_PU.mov" },
    Shot { card: "A003", path: "SC12_PU.mov" },
  ]

  stdout = """
    DO NOT WIPE   A001: 1 gap in its clips; 1 file with at least 2 copies
      clip SC12 is missing its piece on A001: that card's listing has no footage for it (reports/r.csv:2)

    SAFE TO WIPE  A002: 2 files with at least 2 copies
      counted on RAID (2 files), SSD (2 files)

    SAFE TO WIPE  A003: 1 file with at least 2 copies
      counted on RAID (1 file), SSD (1 file)

    2 of 3 cards can be wiped.

    """

  report = ["SC12,A001", "SC12_PU,A001", "SC14,A002", "SC14_PU,A002", "SC12,A003"]
  expect_clips(report, shots, [csv_listing(shots)], CommandResult { exit_code: 1, stdout })
}

test "a pickup's copies hold none of its scene's other cards" with scenarios {
  shots = [
    Shot { path: "SC12.mov" },
    Shot { card: "A002", path: "SC12_2.mov" },
    Shot { card: "A002", path: "SC12_PU.mov", volumes: ["R"] },
  ]

  stdout = """
    SAFE TO WIPE  A001: 1 file with at least 2 copies
      counted on RAID (1 file), SSD (1 file)

    DO NOT WIPE   A002: 1 of 2 files short of 2 copies
      SC12_PU.mov has 1 copy, and needs 2
        R:A002/SC12_PU.mov counts, on RAID

    1 of 2 cards can be wiped.

    """

  report = ["SC12,A001+A002", "SC12_PU,A002"]
  expect_clips(report, shots, [csv_listing(shots)], CommandResult { exit_code: 1, stdout })
}
