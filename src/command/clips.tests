// Which files are a clip's, and which cards it holds.
import server/scenarios { CommandResult }
import ../helpers { xxh }
import ../main { expect_run, refused }
import ../paperwork { listing_of, manifest_of, report_of }
import ./samples { two_drives }

test "a span that's written with a comma doesn't let its first card pass" with scenarios {
  sheets = [
    listing_of(["A002,C1.mov,100,{xxh(1)}", "A003,C1.mov,100,{xxh(2)}"]),
    report_of([`C1,"A002,A003"`]),
    manifest_of([
      "Media,A002/C1.mov,100,{xxh(1)},verified",
      "Shuttle,A002/C1.mov,100,{xxh(1)},verified",
    ]),
    two_drives(),
  ]

  message = `reports/r.csv:2: the card "A002,A003" isn't one name, or several joined by +`
  expect_run(sheets, "shoot A002", refused(message))
}

test "a proxy doesn't stand in for its clip" with scenarios {
  files = ["C1.braw,100,{xxh(1)}", "Proxy/C1.mp4,100,{xxh(2)}", "Proxy/C2.mp4,100,{xxh(3)}"]
  sheets = [
    listing_of(files.map(file => "A001,{file}")),
    report_of(["C1,A001", "C2,A001"]),
    manifest_of(
      files.map(file => "Media,A001/{file},verified")
        + files.map(file => "Shuttle,A001/{file},verified")
    ),
    two_drives(),
  ]

  stdout = """
    DO NOT WIPE   A001: 1 gap in its clips; 3 files with at least 2 copies
      clip C2 is missing its piece on A001: that card's listing has no footage for it (reports/r.csv:3)

    0 of 1 card can be wiped.

    """

  expect_run(sheets, "shoot", CommandResult { exit_code: 1, stdout })
}
