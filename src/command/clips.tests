// Which files are a clip's, and which cards it holds.
import server/scenarios { CommandResult }
import ../helpers { xxh }
import ../main { expect_run, refused }
import ../paperwork { listing_of, manifest_of, report_of }
import ../sheets { Sheet }
import ./samples { row_1, two_drives, version_1 }

// A file on a card, with a verified copy on each of `volumes`. Its place among the shots decides
// its size and checksum.
data Shot { card: Text = "A001", path: Text, volumes: List<Text> = ["Media", "Shuttle"] }

fn size_and_checksum(at: Int) -> Text { "{101 + at},xxh64:{"{at + 1}".repeat(16)}" }

fn csv_listing(shots: [Shot]) -> Sheet {
  var rows = List<Text>()
  for at, shot in shots { rows.push("{shot.card},{shot.path},{size_and_checksum(at)}") }
  listing_of(rows)
}

fn hash_listing(shots: [Shot]) -> Sheet {
  var rows = List<Text>()
  for at, shot in shots {
    rows.push(row_1(shot.path, 101 + at, "<xxhash64be>{"{at + 1}".repeat(16)}</xxhash64be>", 8))
  }

  Sheet { name: "cards/A001/card.mhl", text: version_1(rows) }
}

// Lists the first shot once for each cell of the `clip` column.
fn listing_with_clips(path: Str, cells: [Str], name: Str = "c.csv") -> Sheet {
  rows = cells.map(cell => "A001,{path},{size_and_checksum(0)},{cell}")
  listing_of(rows, more: "clip", name: name)
}

fn copies_of(shots: [Shot]) -> Sheet {
  var rows = List<Text>()
  for at, shot in shots {
    for volume in shot.volumes {
      rows.push("{volume},{shot.card}/{shot.path},{size_and_checksum(at)},verified")
    }
  }

  manifest_of(rows)
}

test "a span that's written with a comma doesn't let its first card pass" with scenarios {
  sheets = [
    listing_of(["A002,C1.mov,100,{xxh(1)}", "A003,C1.mov,100,{xxh(2)}"]),
    report_of([`C1,"A002,A003"`]),
    manifest_of([
      "Media,A002/C1.mov,100,{xxh(1)},verified",
      "Shuttle,A002/C1.mov,100,{xxh(1)},verified",
    ]),
    two_drives(),
  ]

  message = `reports/r.csv:2: the card "A002,A003" isn't one name, or several joined by +`
  expect_run(sheets, "shoot A002", refused(message))
}

test "a proxy doesn't stand in for its clip" with scenarios {
  files = ["C1.braw,100,{xxh(1)}", "Proxy/C1.mp4,100,{xxh(2)}", "Proxy/C2.mp4,100,{xxh(3)}"]
  sheets = [
    listing_of(files.map(file => "A001,{file}")),
    report_of(["C1,A001", "C2,A001"]),
    manifest_of(
      files.map(file => "Media,A001/{file},verified")
        + files.map(file => "Shuttle,A001/{file},verified")
    ),
    two_drives(),
  ]

  stdout = """
    DO NOT WIPE   A001: 1 gap in its clips; 3 files with at least 2 copies
      clip C2 is missing its piece on A001: that card's listing has no footage for it (reports/r.csv:3)

    0 of 1 card can be wiped.

    """

  expect_run(sheets, "shoot", CommandResult { exit_code: 1, stdout })
}

test "a report's short names find the files of a card's hash list" with scenarios {
  shots = [
    Shot { path: "A001R1AB/A001C001_260504_R1AB.mxf" },
    Shot { path: "A001R1AB/A001C002_260504_R1AB.mxf" },
  ]

  stdout = """
    SAFE TO WIPE  A001: 2 files with at least 2 copies
      counted on RAID (2 files), SSD (2 files)

    1 of 1 card can be wiped.

    """

  report = report_of(["A001C001,A001", "A001C002,A001"])
  sheets = [hash_listing(shots), report, copies_of(shots), two_drives()]
  expect_run(sheets, "shoot", CommandResult { stdout })
}

test "a short name finds what's in a clip's folder" with scenarios {
  shots = [
    Shot { path: "A001_0504XY.RDM/A001_C001_0504AB.RDC/A001_C001_0504AB_001.R3D" },
    Shot { card: "B001", path: "B001C001_260504_R2CD/0000001.dng" },
    Shot { card: "B001", path: "B001C001_260504_R2CD/0000002.dng" },
  ]

  stdout = """
    SAFE TO WIPE  A001: 1 file with at least 2 copies
      counted on RAID (1 file), SSD (1 file)

    SAFE TO WIPE  B001: 2 files with at least 2 copies
      counted on RAID (2 files), SSD (2 files)

    2 of 2 cards can be wiped.

    """

  report = report_of(["a001_c001,A001", "B001C001,B001"])
  sheets = [csv_listing(shots), report, copies_of(shots), two_drives()]
  expect_run(sheets, "shoot", CommandResult { stdout })
}

test "a short name finds no near miss, and nothing on another card" with scenarios {
  shots = [
    Shot { path: "A001C0010_260504.mxf" },
    Shot { path: "A001C001-2.mov" },
    Shot { path: "XA001C001_260504.mxf" },
    Shot { card: "A002", path: "A001C001_260504_R1AB.mxf" },
    Shot { card: "A002", path: "A002C001_260504_R1AB.mxf" },
  ]

  stdout = """
    DO NOT WIPE   A001: 1 gap in its clips; 3 files with at least 2 copies
      clip A001C001 is missing its piece on A001: that card's listing has no footage for it (reports/r.csv:2)

    SAFE TO WIPE  A002: 2 files with at least 2 copies
      counted on RAID (2 files), SSD (2 files)

    1 of 2 cards can be wiped.

    """

  report = report_of(["A001C001,A001", "A002C001,A002"])
  sheets = [csv_listing(shots), report, copies_of(shots), two_drives()]
  expect_run(sheets, "shoot", CommandResult { exit_code: 1, stdout })
}

test "a sidecar that a short name finds holds each of the clip's cards until it's copied"
    with scenarios {
  shots = [
    Shot { path: "A001C009_260504_R1AB.mxf" },
    Shot { card: "A002", path: "A001C009_260504_R1AB.mxf" },
    Shot { card: "A002", path: "A001C009_260504_R1AB.xml", volumes: ["Media"] },
  ]

  stdout = """
    DO NOT WIPE   A001: 1 gap in its clips; 1 file with at least 2 copies
      clip A001C009 has a piece on A002 that's short of 2 copies (reports/r.csv:2)
        A002/A001C009_260504_R1AB.xml

    DO NOT WIPE   A002: 1 of 2 files short of 2 copies
      A001C009_260504_R1AB.xml has 1 copy, and needs 2
        Media:A002/A001C009_260504_R1AB.xml counts, on RAID

    0 of 2 cards can be wiped.

    """

  report = report_of(["A001C009,A001+A002"])
  sheets = [csv_listing(shots), report, copies_of(shots), two_drives()]
  expect_run(sheets, "shoot", CommandResult { exit_code: 1, stdout })
}

test "a sidecar or a proxy that a short name finds doesn't show that the clip is there"
    with scenarios {
  shots = [
    Shot { path: "Clip/A001C001_260504_R1AB.xml" },
    Shot { path: "Proxy/A001C001_260504_R1AB.mov" },
    Shot { path: "Clip/A001C002_260504_R1AB.mxf" },
  ]

  stdout = """
    DO NOT WIPE   A001: 1 gap in its clips; 3 files with at least 2 copies
      clip A001C001 is missing its piece on A001: that card's listing has no footage for it (reports/r.csv:2)

    0 of 1 card can be wiped.

    """

  report = report_of(["A001C001,A001", "A001C002,A001"])
  sheets = [csv_listing(shots), report, copies_of(shots), two_drives()]
  expect_run(sheets, "shoot", CommandResult { exit_code: 1, stdout })
}

test "a pickup doesn't stand in for its scene, if both are reported on the card" with scenarios {
  shots = [
    Shot { path: "SC12_PU_260504.mov" },
    Shot { card: "A002", path: "SC14_260504.mov" },
    Shot { card: "A002", path: "SC14_PU.mov" },
    Shot { card: "A003", path: "SC12_PU.mov" },
  ]

  stdout = """
    DO NOT WIPE   A001: 1 gap in its clips; 1 file with at least 2 copies
      clip SC12 is missing its piece on A001: that card's listing has no footage for it (reports/r.csv:2)

    SAFE TO WIPE  A002: 2 files with at least 2 copies
      counted on RAID (2 files), SSD (2 files)

    SAFE TO WIPE  A003: 1 file with at least 2 copies
      counted on RAID (1 file), SSD (1 file)

    2 of 3 cards can be wiped.

    """

  report = report_of(["SC12,A001", "SC12_PU,A001", "SC14,A002", "SC14_PU,A002", "SC12,A003"])
  sheets = [csv_listing(shots), report, copies_of(shots), two_drives()]
  expect_run(sheets, "shoot", CommandResult { exit_code: 1, stdout })
}

test "a pickup's copies hold none of its scene's other cards" with scenarios {
  shots = [
    Shot { path: "SC12.mov" },
    Shot { card: "A002", path: "SC12_2.mov" },
    Shot { card: "A002", path: "SC12_PU.mov", volumes: ["Media"] },
  ]

  stdout = """
    SAFE TO WIPE  A001: 1 file with at least 2 copies
      counted on RAID (1 file), SSD (1 file)

    DO NOT WIPE   A002: 1 of 2 files short of 2 copies
      SC12_PU.mov has 1 copy, and needs 2
        Media:A002/SC12_PU.mov counts, on RAID

    1 of 2 cards can be wiped.

    """

  report = report_of(["SC12,A001+A002", "SC12_PU,A002"])
  sheets = [csv_listing(shots), report, copies_of(shots), two_drives()]
  expect_run(sheets, "shoot", CommandResult { exit_code: 1, stdout })
}

test "a CSV listing gives a clip to a hash list's file, whichever is read first" with scenarios {
  shots = [Shot { path: "00001.MTS" }]
  listing = listing_with_clips("00001.MTS", ["Interview"], name: "{each("0", "c")}.csv")
  stdout = """
    SAFE TO WIPE  A001: 1 file with at least 2 copies
      counted on RAID (1 file), SSD (1 file)

    1 of 1 card can be wiped.

    """

  report = report_of(["Interview,A001"])
  sheets = [listing, hash_listing(shots), report, copies_of(shots), two_drives()]
  expect_run(sheets, "shoot", CommandResult { stdout })
}

test "a clip in any of a file's rows outranks its name" with scenarios {
  path = "A001C001_260504_R1AB.mxf"
  listing = listing_with_clips(path, each(["Interview", ""], ["", "Interview"]))
  stdout = """
    DO NOT WIPE   A001: 1 gap in its clips; 1 file with at least 2 copies
      clip A001C001 is missing its piece on A001: that card's listing has no footage for it (reports/r.csv:2)

    0 of 1 card can be wiped.

    """

  report = report_of(["A001C001,A001", "Interview,A001"])
  sheets = [listing, report, copies_of([Shot { path }]), two_drives()]
  expect_run(sheets, "shoot", CommandResult { exit_code: 1, stdout })
}

test "two clips for one file are refused, even after a row with none" with scenarios {
  path = "00001.MTS"
  listing = listing_with_clips(path, ["", "Interview", "Cutaway"])
  message = "cards/c.csv:4: A001/00001.MTS is listed differently at cards/c.csv:3. "
    + "If the card was reused, give each load its own name"
  report = report_of(["Interview,A001"])
  sheets = [listing, report, copies_of([Shot { path }]), two_drives()]
  expect_run(sheets, "shoot", refused(message))
}
