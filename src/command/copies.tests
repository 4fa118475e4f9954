// Whether a copy counts, after it was renamed, overwritten or checked again.
import server/scenarios { CommandResult, run_command }
import ../helpers { md5, sha1, xxh }
import ../main { add_to_shoot, expect_run, in_shoot, refused }
import ../paperwork { devices_of, listing_of, manifest_of, report_of }
import ./samples { a_is_safe, four_volumes, on_both_drives, two_cards, two_drives }

test "a renamed copy is judged under its new name" with scenarios {
  in_shoot(two_cards(), () => {
    add_to_shoot(
      manifest_of(
        ["Media,4A-1.mov,5,{xxh(1)},verified,a.mov"],
        more: "renamed_from",
        name: "sync.csv",
      )
    )
    expect run_command("shoot A").stdout == a_is_safe

    add_to_shoot(
      manifest_of(["Media,4A-1.mov,3,,failed,a.mov"], more: "renamed_from", name: "sync.csv")
    )
    expect run_command("shoot A").stdout == """
      DO NOT WIPE   A: 1 of 1 file short of 2 copies
        a.mov has 1 copy, and needs 2
          Shuttle:a.mov counts, on SSD
          Media:a.mov was renamed (backups/sync.csv:2)
          Media:4A-1.mov disagrees: it has 3 bytes, and the card has 5 (backups/sync.csv:2)

      0 of 1 card can be wiped.

      """
  })
}

test "a copy that was overwritten or renamed away counts only once a later row verifies it"
    with scenarios {
  (ten, eleven) = ("2026-05-04T10:00:00Z", "2026-05-04T11:00:00Z")
  sheets = [
    listing_of([
      "A001,C1.mov,100,{xxh(1)}",
      "A001,C2.mov,100,{xxh(2)}",
      "A002,C3.mov,100,{xxh(3)}",
    ]),
    report_of(["C1,A001", "C2,A001", "C3,A002"]),
    manifest_of(
      on_both_drives(["A001/C1.mov", "A001/C2.mov", "A002/C3.mov"], ",,") + [
        "Shuttle,A001/C1.mov,50,{xxh(5)},verified,{ten},",
        "Shuttle,A001/C1.mov,100,{xxh(1)},unverified,{eleven},",
        "Shuttle,b.mov,100,{xxh(2)},unverified,{ten},A001/C2.mov",
        "Shuttle,A001/C2.mov,100,{xxh(2)},unverified,{eleven},",
        "Shuttle,A002/C3.mov,50,{xxh(6)},verified,{ten},",
        "Shuttle,A002/C3.mov,100,{xxh(3)},verified,{eleven},",
      ],
      more: "time,renamed_from",
    ),
    two_drives(),
  ]

  stdout = """
    DO NOT WIPE   A001: 2 of 2 files short of 2 copies
      C1.mov has 1 copy, and needs 2
        Media:A001/C1.mov counts, on RAID
        Shuttle:A001/C1.mov was never verified (backups/b.csv:9)
      C2.mov has 1 copy, and needs 2
        Media:A001/C2.mov counts, on RAID
        Shuttle:A001/C2.mov was never verified (backups/b.csv:11)
        Shuttle:b.mov was never verified (backups/b.csv:10)

    SAFE TO WIPE  A002: 1 file with at least 2 copies
      counted on RAID (1 file), SSD (1 file)

    1 of 2 cards can be wiped.

    """

  expect_run(sheets, "shoot", CommandResult { exit_code: 1, stdout })
}

test "a copy counts by any algorithm that one of the file's rows gave" with scenarios {
  sheets = [
    listing_of(["A001,C1.mov,100,{xxh(1)}", "A001,C1.mov,100,{xxh(1)} {md5(1)}"]),
    report_of(["C1,A001"]),
    manifest_of([
      "Media,take1.mov,100,{md5(1)},verified",
      "Shuttle,A001/C1.mov,100,{md5(1)} {xxh(2)},verified",
      "Tape,A001/C1.mov,100,{sha1(1)},verified",
    ]),
    devices_of(["Media,RAID", "Shuttle,SSD", "Tape,LTO"]),
  ]

  stdout = """
    DO NOT WIPE   A001: 1 of 1 file short of 2 copies
      C1.mov has 1 copy, and needs 2
        Media:take1.mov counts, on RAID
        Shuttle:A001/C1.mov disagrees: it has {xxh(2)}, and the card has {xxh(1)} (backups/b.csv:3)
        Tape:A001/C1.mov has only sha1, and the card has only md5+xxh64 (backups/b.csv:4)

    0 of 1 card can be wiped.

    """

  expect_run(sheets, "shoot", CommandResult { exit_code: 1, stdout })
}

test "a copy that was verified and also failed doesn't take a good one's place" with scenarios {
  sheets = [
    listing_of([
      "A001,C1.mov,100,{xxh(1)}",
      "A001,look.cube,9,{xxh(3)}",
      "B001,C2.mov,100,{xxh(2)}",
      "B001,look.cube,9,{xxh(3)}",
    ]),
    report_of(["C1,A001", "C2,B001"]),
    manifest_of([
      "Media,B001/C2.mov,100,{xxh(2)},verified",
      "Media,B001/look.cube,9,{xxh(3)},verified",
      "Shuttle,B001/C2.mov,100,{xxh(2)},verified",
      "Shuttle,luts/old.cube,9,{xxh(3)},verified",
      "Shuttle,luts/old.cube,9,{xxh(3)},failed",
      "Shuttle,luts/new.cube,9,{xxh(3)},verified",
    ]),
    two_drives(),
  ]

  stdout = """
    SAFE TO WIPE  B001: 2 files with at least 2 copies
      counted on RAID (2 files), SSD (2 files)
      look.cube has 2 copies, which is enough
        Shuttle:luts/old.cube failed its verification (backups/b.csv:6)

    1 of 1 card can be wiped.

    """

  expect_run(sheets, "shoot B001", CommandResult { stdout })
}

test "an overwritten copy is named for its volume or its loss, if that stops it too"
    with scenarios {
  rows: List<Text> = [
    "Media,A001/C1.mov,100,{xxh(1)},verified,",
    "Mirror,A001/C1.mov,100,{xxh(1)},verified,",
    "Shutle,A001/C1.mov,100,{xxh(1)},verified,",
    "Shutle,A001/C1.mov,50,{xxh(2)},verified,2026-05-04T10:00:00Z",
    "Shutle,A001/C1.mov,100,{xxh(1)},unverified,2026-05-04T11:00:00Z",
    "A001,C1.mov,100,{xxh(1)},verified,",
    "Shuttle,A001/C1.mov,100,{xxh(1)},verified,",
    "Shuttle,A001/C1.mov,50,{xxh(2)},verified,2026-05-04T09:00:00Z",
    "Shuttle,A001/C1.mov,,,missing,2026-05-04T10:00:00Z",
    "Shuttle,A001/C1.mov,100,{xxh(1)},unverified,2026-05-04T11:00:00Z",
  ]

  sheets = [
    listing_of(["A001,C1.mov,100,{xxh(1)}"]),
    report_of(["C1,A001"]),
    manifest_of(rows, more: "time"),
    four_volumes(),
  ]

  stdout = """
    DO NOT WIPE   A001: 1 of 1 file short of 2 copies
      C1.mov has 1 copy, and needs 2
        Media:A001/C1.mov counts, on RAID
        Mirror:A001/C1.mov is on RAID too, so it adds nothing
        Shutle:A001/C1.mov is on a volume that the device list doesn't have (backups/b.csv:4)
        A001:C1.mov is on a camera card (backups/b.csv:7)
        Shuttle:A001/C1.mov was found to be missing (backups/b.csv:10)

    0 of 1 card can be wiped.

    """

  expect_run(sheets, "shoot", CommandResult { exit_code: 1, stdout })
}

test "a copy that was overwritten and made again doesn't take a good one's place" with scenarios {
  rows: List<Text> = [
    "Media,B001/C2.mov,100,{xxh(2)},verified,",
    "Media,B001/look.cube,9,{xxh(3)},verified,",
    "Shuttle,B001/C2.mov,100,{xxh(2)},verified,",
    "Shuttle,luts/old.cube,9,{xxh(3)},verified,",
    "Shuttle,luts/old.cube,4,{xxh(9)},verified,2026-05-04T10:00:00Z",
    "Shuttle,luts/old.cube,9,{xxh(3)},unverified,2026-05-04T11:00:00Z",
    "Shuttle,luts/new.cube,9,{xxh(3)},verified,",
  ]

  sheets = [
    listing_of([
      "A001,C1.mov,100,{xxh(1)}",
      "A001,look.cube,9,{xxh(3)}",
      "B001,C2.mov,100,{xxh(2)}",
      "B001,look.cube,9,{xxh(3)}",
    ]),
    report_of(["C1,A001", "C2,B001"]),
    manifest_of(rows, more: "time"),
    four_volumes(),
  ]

  stdout = """
    SAFE TO WIPE  B001: 2 files with at least 2 copies
      counted on RAID (2 files), SSD (2 files)
      look.cube has 2 copies, which is enough
        Shuttle:luts/old.cube was never verified (backups/b.csv:7)

    1 of 1 card can be wiped.

    """

  expect_run(sheets, "shoot B001", CommandResult { stdout })
}

test "no row can have renamed as its status" with scenarios {
  rows: List<Text> = [
    "Media,A001/C1.mov,100,{xxh(1)},verified",
    "Shuttle,A001/C1.mov,100,{xxh(1)},verified",
    "Tape,A001/C1.mov,100,{xxh(1)},renamed",
  ]

  sheets = [
    listing_of(["A001,C1.mov,100,{xxh(1)}"]),
    report_of(["C1,A001"]),
    manifest_of(rows),
    four_volumes(),
  ]

  message = `backups/b.csv:4: the status "renamed" isn't verified, unverified, failed or missing`
  expect_run(sheets, "shoot", refused(message))
}
