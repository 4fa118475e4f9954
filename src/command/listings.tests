// What's on a card, and the files that a source shows its listing to lack.
import server/scenarios { CommandResult, run_command }
import ../helpers { xxh }
import ../main { add_to_shoot, expect_run, in_shoot }
import ../paperwork { listing_of, manifest_of, report_of }
import ../sheets { Sheet }
import ./samples { four_volumes, on_both_drives, one_clip, two_cards, two_drives }

test "a file isn't taken off its card by what can't be seen in the card's name" with scenarios {
  in_shoot(two_cards(), () => {
    add_to_shoot(listing_of(["A\u{200e},c.mov,5,{xxh(3)}"], name: "day2.csv"))
    expect run_command("shoot A").stdout.starts_with("DO NOT WIPE   A: 1 of 2 files short")
  })
}

test "a source that the listing lacks holds the card, even on a later row that failed"
    with scenarios {
  sheets = [
    listing_of(["A001,C1.mov,100,{xxh(1)}"]),
    report_of(["C1,A001"]),
    manifest_of(
      [
        "Media,A001/C1.mov,100,{xxh(1)},verified,",
        "Shuttle,A001/C1.mov,100,{xxh(1)},verified,",
        "Shuttle,take2.mov,40,,unverified,",
        "Shuttle,take2.mov,,,failed,A001/C2.mov",
      ],
      more: "source",
    ),
    two_drives(),
  ]

  stdout = """
    DO NOT WIPE   A001: 1 file missing from its listing; 1 file with at least 2 copies
      A001/C2.mov isn't in the listing, but Shuttle:take2.mov was copied from it (backups/b.csv:5)

    0 of 1 card can be wiped.

    """

  expect_run(sheets, "shoot", CommandResult { exit_code: 1, stdout })
}

test "a space after a card's name doesn't hide a source that its listing lacks" with scenarios {
  manifest = manifest_of(
    on_both_drives(["A001/C1.mov"], ",")
      + ["Media,A001/C2.mov,100,{xxh(2)},verified,/Volumes/A001 /C2.mov"],
    more: "source",
  )

  stdout = """
    DO NOT WIPE   A001: 1 file missing from its listing; 1 file with at least 2 copies
      Volumes/A001 /C2.mov isn't in the listing, but Media:A001/C2.mov was copied from it (backups/b.csv:4)

    0 of 1 card can be wiped.

    """

  expect_run(one_clip() + [manifest, two_drives()], "shoot", CommandResult { exit_code: 1, stdout })
}

test "a piece that only a source shows holds its clip's other cards, and no others" with scenarios {
  sheets = [
    listing_of([
      "A001,C1.mov,100,{xxh(1)}",
      "A002,C1_2.mov,100,{xxh(2)}",
      "A002,C2.mov,100,{xxh(3)}",
      "A003,C2_2.mov,100,{xxh(4)}",
    ]),
    report_of(["C1,A001+A002", "C2,A002+A003"]),
    manifest_of(
      on_both_drives(["A001/C1.mov", "A002/C1_2.mov", "A002/C2.mov", "A003/C2_2.mov"], ",")
        + ["Media,A002/C1_3.mov,100,{xxh(5)},failed,A002/C1_3.mov"],
      more: "source",
    ),
    two_drives(),
  ]

  stdout = """
    DO NOT WIPE   A001: 1 gap in its clips; 1 file with at least 2 copies
      clip C1 has a piece on A002 that's short of 2 copies (reports/r.csv:2)
        A002/C1_3.mov

    DO NOT WIPE   A002: 1 file missing from its listing; 2 files with at least 2 copies
      A002/C1_3.mov isn't in the listing, but Media:A002/C1_3.mov was copied from it (backups/b.csv:10)

    SAFE TO WIPE  A003: 1 file with at least 2 copies
      counted on RAID (1 file), SSD (1 file)

    These rows say that something failed or is missing, but reach no copy:
      Media:A002/C1_3.mov (failed at backups/b.csv:10)

    1 of 3 cards can be wiped.

    """

  expect_run(sheets, "shoot", CommandResult { exit_code: 1, stdout })
}

test "an unlisted piece is shown as its source spells it" with scenarios {
  rows: List<Text> = [
    "Media,A001/C1.mov,100,{xxh(1)},verified,",
    "Shuttle,A001/C1.mov,100,{xxh(1)},verified,",
    "Media,A002/C1_2.mov,100,{xxh(2)},verified,",
    "Shuttle,A002/C1_2.mov,100,{xxh(2)},verified,",
    "Media,take.xml,9,{xxh(3)},verified,\\Volumes\\a002 \\Clip\\C1.xml",
  ]

  sheets = [
    listing_of(["A001,C1.mov,100,{xxh(1)}", "A002,C1_2.mov,100,{xxh(2)}"]),
    report_of(["C1,A001+A002"]),
    manifest_of(rows, more: "source"),
    four_volumes(),
  ]

  stdout = """
    DO NOT WIPE   A001: 1 gap in its clips; 1 file with at least 2 copies
      clip C1 has a piece on A002 that's short of 2 copies (reports/r.csv:2)
        A002/Clip/C1.xml

    DO NOT WIPE   A002: 1 file missing from its listing; 1 file with at least 2 copies
      Volumes/a002 /Clip/C1.xml isn't in the listing, but Media:take.xml was copied from it (backups/b.csv:6)

    0 of 2 cards can be wiped.

    """

  expect_run(sheets, "shoot", CommandResult { exit_code: 1, stdout })
}

test "a file whose listing has no checksum holds its card" with scenarios {
  rows: List<Text> = [
    "Media,A001/C1.mov,100,{xxh(1)},verified",
    "Shuttle,A001/C1.mov,100,{xxh(1)},verified",
  ]

  sheets = [
    Sheet { name: "cards/c.csv", text: "Card;Path;Size;Checksum\r\nA001;C1.mov;100;\r\n" },
    report_of(["C1,A001"]),
    manifest_of(rows),
    four_volumes(),
  ]

  stdout = """
    DO NOT WIPE   A001: 1 of 1 file short of 2 copies
      C1.mov has 0 copies, and needs 2
        its listing has no checksum, so no copy can match it
        Media:A001/C1.mov has no checksum to compare with the card's (backups/b.csv:2)
        Shuttle:A001/C1.mov has no checksum to compare with the card's (backups/b.csv:3)

    0 of 1 card can be wiped.

    """

  expect_run(sheets, "shoot", CommandResult { exit_code: 1, stdout })
}
