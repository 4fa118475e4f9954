// Rows that say that a file, a folder or a volume failed or is missing.
import server/scenarios { CommandResult }
import ../helpers { xxh }
import ../main { expect_run, refused }
import ../paperwork { listing_of, manifest_of, report_of }
import ./samples { four_volumes, on_both_drives, one_clip, two_drives }

test "a lost folder takes its copies with it, and no others" with scenarios {
  sheets = [
    listing_of(["A001,CLIP/C1.mov,100,{xxh(1)}", "A0010,CLIP/C2.mov,100,{xxh(2)}"]),
    report_of(["C1,A001", "C2,A0010"]),
    manifest_of([
      "Media,A001/CLIP/C1.mov,100,{xxh(1)},verified",
      "Shuttle,A001/CLIP/C1.mov,100,{xxh(1)},verified",
      "Media,A0010/CLIP/C2.mov,100,{xxh(2)},verified",
      "Shuttle,A0010/CLIP/C2.mov,100,{xxh(2)},verified",
      "Shuttle,A001,,,missing",
    ]),
    two_drives(),
  ]

  stdout = """
    DO NOT WIPE   A001: 1 of 1 file short of 2 copies
      CLIP/C1.mov has 1 copy, and needs 2
        Media:A001/CLIP/C1.mov counts, on RAID
        Shuttle:A001/CLIP/C1.mov was found to be missing (backups/b.csv:6)

    SAFE TO WIPE  A0010: 1 file with at least 2 copies
      counted on RAID (1 file), SSD (1 file)

    1 of 2 cards can be wiped.

    """

  expect_run(sheets, "shoot", CommandResult { exit_code: 1, stdout })
}

test "after a whole volume fails, just the copies that are verified again count" with scenarios {
  sheets = [
    listing_of(["A001,CLIP/C1.mov,100,{xxh(1)}", "A001,CLIP/C2.mov,100,{xxh(2)}"]),
    report_of(["C1,A001", "C2,A001"]),
    manifest_of(
      [
        "Media,A001/CLIP/C1.mov,100,{xxh(1)},verified,2026-05-04T10:00:00Z",
        "Media,A001/CLIP/C2.mov,100,{xxh(2)},verified,2026-05-04T10:00:00Z",
        "Shuttle,A001/CLIP/C1.mov,100,{xxh(1)},verified,2026-05-04T10:00:00Z",
        "Shuttle,A001/CLIP/C2.mov,100,{xxh(2)},verified,2026-05-04T10:00:00Z",
        "Shuttle,/Volumes/Shuttle,4096,,failed,2026-05-04T12:00:00Z",
        "Shuttle,A001/CLIP/C1.mov,100,{xxh(1)},verified,2026-05-04T14:00:00Z",
      ],
      more: "time",
    ),
    two_drives(),
  ]

  stdout = """
    DO NOT WIPE   A001: 1 of 2 files short of 2 copies
      CLIP/C2.mov has 1 copy, and needs 2
        Media:A001/CLIP/C2.mov counts, on RAID
        Shuttle:A001/CLIP/C2.mov failed its verification (backups/b.csv:6)

    0 of 1 card can be wiped.

    """

  expect_run(sheets, "shoot", CommandResult { exit_code: 1, stdout })
}

test "a loss on a volume that the device list lacks is refused" with scenarios {
  manifest = manifest_of(on_both_drives(["A001/C1.mov"]) + ["Shutle,A001,,,missing"])

  message = "backups/b.csv:4: this row says missing, but its volume Shutle isn't in the device list"
  expect_run(one_clip() + [manifest, two_drives()], "shoot", refused(message))
}

test "a loss that reaches no copy is named, and changes no ruling" with scenarios {
  manifest = manifest_of(
    on_both_drives(["A001/C1.mov"]) + [
      "Shuttle,/mnt/shuttle/A001,,,missing",
      "Media,edit/cut.prproj,7,{xxh(5)},verified",
      "Media,edit,,,missing",
      "Media,A001/C2.mov,100,{xxh(2)},failed",
    ]
  )

  stdout = """
    SAFE TO WIPE  A001: 1 file with at least 2 copies
      counted on RAID (1 file), SSD (1 file)

    These rows say that something failed or is missing, but reach no copy:
      Shuttle:mnt/shuttle/A001 (missing at backups/b.csv:4)
      Media:A001/C2.mov (failed at backups/b.csv:7)

    1 of 1 card can be wiped.

    """

  expect_run(one_clip() + [manifest, two_drives()], "shoot", CommandResult { stdout })
}

test "a space after a folder's name hides neither its loss nor a proxy" with scenarios {
  rows: List<Text> = [
    "Media,A001/C1.braw,100,{xxh(1)},verified",
    "Media,A001/Proxy /C2.mp4,100,{xxh(2)},verified",
    "Shuttle,Day 1 /A001/C1.braw,100,{xxh(1)},verified",
    "Shuttle,Day 10/A001/Proxy /C2.mp4,100,{xxh(2)},verified",
    "Shuttle,Day 1 /,,,missing",
  ]

  sheets = [
    listing_of(["A001,C1.braw,100,{xxh(1)}", "A001,Proxy /C2.mp4,100,{xxh(2)}"]),
    report_of(["C1,A001", "C2,A001"]),
    manifest_of(rows),
    four_volumes(),
  ]

  stdout = """
    DO NOT WIPE   A001: 1 gap in its clips; 1 of 2 files short of 2 copies
      C1.braw has 1 copy, and needs 2
        Media:A001/C1.braw counts, on RAID
        Shuttle:Day 1 /A001/C1.braw was found to be missing (backups/b.csv:6)
      clip C2 is missing its piece on A001: that card's listing has no footage for it (reports/r.csv:3)

    0 of 1 card can be wiped.

    """

  expect_run(sheets, "shoot", CommandResult { exit_code: 1, stdout })
}

test "a lost folder reaches no copy if it has only losses and paths that a rename left"
    with scenarios {
  rows: List<Text> = [
    "Media,A001/C1.mov,100,{xxh(1)},verified,",
    "Shuttle,A001/C1.mov,100,{xxh(1)},verified,",
    "Media,new/cut.prproj,7,{xxh(5)},verified,old/cut.prproj",
    "Media,old,,,missing,",
    "Shuttle,mnt/ssd/a.wav,,,failed,",
    "Shuttle,mnt/ssd/b.wav,,,failed,",
    "Shuttle,mnt/ssd,,,missing,",
    "Media,new,,,missing,",
  ]

  sheets = [
    listing_of(["A001,C1.mov,100,{xxh(1)}"]),
    report_of(["C1,A001"]),
    manifest_of(rows, more: "renamed_from"),
    four_volumes(),
  ]

  stdout = """
    SAFE TO WIPE  A001: 1 file with at least 2 copies
      counted on RAID (1 file), SSD (1 file)

    These rows say that something failed or is missing, but reach no copy:
      Media:old (missing at backups/b.csv:5)
      Shuttle:mnt/ssd/a.wav (failed at backups/b.csv:6)
      Shuttle:mnt/ssd/b.wav (failed at backups/b.csv:7)
      Shuttle:mnt/ssd (missing at backups/b.csv:8)

    1 of 1 card can be wiped.

    """

  expect_run(sheets, "shoot", CommandResult { stdout })
}

test "strays and then rows that reach no copy come after the cards that were asked for"
    with scenarios {
  rows: List<Text> = [
    "Media,A001/C1.mov,100,{xxh(1)},verified",
    "Shuttle,A001/C1.mov,100,{xxh(1)},verified",
    "Tape,rushes/C1.mov,100,{xxh(9)},unverified",
    "Tape,mnt/lto,,,missing",
  ]

  sheets = [
    listing_of(["A001,C1.mov,100,{xxh(1)}", "B001,C1.mov,100,{xxh(2)}"]),
    report_of([]),
    manifest_of(rows),
    four_volumes(),
  ]

  stdout = """
    SAFE TO WIPE  A001: 1 file with at least 2 copies
      counted on RAID (1 file), SSD (1 file)
      no camera report has this card, so its clips weren't checked against one

    DO NOT WIPE   Z9: no listing has this card
      no camera report has this card, so its clips weren't checked against one

    These backups are named like files on these cards, but match none and don't count:
      Tape:rushes/C1.mov (unverified at backups/b.csv:4)

    These rows say that something failed or is missing, but reach no copy:
      Tape:mnt/lto (missing at backups/b.csv:5)

    1 of 2 cards can be wiped.

    """

  expect_run(sheets, "shoot Z9 A001", CommandResult { exit_code: 1, stdout })
}
