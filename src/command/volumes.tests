// Which volume a copy is on, and which device that is.
import server/scenarios { CommandResult }
import ../helpers { xxh }
import ../main { expect_run, refused }
import ../paperwork { devices_of, listing_of, manifest_of, report_of }
import ./samples { one_clip, two_drives }

test "a question mark isn't a second device" with scenarios {
  sheets = [
    listing_of(["A001,C1.mov,100,{xxh(1)}"]),
    report_of(["C1,A001"]),
    manifest_of([
      "Media,A001/C1.mov,100,{xxh(1)},verified",
      "Mirror,A001/C1.mov,100,{xxh(1)},verified",
    ]),
    devices_of(["Media,RAID", "Mirror,?"]),
  ]

  expect_run(
    sheets,
    "shoot",
    refused(`devices.csv:3: the device "?" has only punctuation for a name`),
  )
}

test "a card that passes shows the devices that were counted, even a misspelled one"
    with scenarios {
  sheets = [
    listing_of(["A001,C1.mov,100,{xxh(1)}", "A001,C2.mov,100,{xxh(2)}"]),
    report_of(["C1,A001", "C2,A001"]),
    manifest_of([
      "Scratch,A001/C1.mov,100,{xxh(1)},verified",
      "Media,A001/C1.mov,100,{xxh(1)},verified",
      "Mirror,A001/C1.mov,100,{xxh(1)},verified",
      "Media,A001/C2.mov,100,{xxh(2)},verified",
      "Tape,A001/C2.mov,100,{xxh(2)},verified",
      "Shuttle,A001/C2.mov,100,{xxh(2)},unverified",
    ]),
    devices_of(["Media,RAID", "Scratch,raid", "Mirror,RIAD", "Shuttle,SSD", "Tape,LTO"]),
  ]

  stdout = """
    SAFE TO WIPE  A001: 2 files with at least 2 copies
      counted on LTO (1 file), RAID (2 files), RIAD (1 file)
      C2.mov has 2 copies, which is enough
        Shuttle:A001/C2.mov was never verified (backups/b.csv:7)

    1 of 1 card can be wiped.

    """

  expect_run(sheets, "shoot", CommandResult { stdout })
}

test "a path on another volume, or on the card, isn't a second copy" with scenarios {
  path = "/Volumes/{each("Shuttle", "A001")}/A001/C1.mov"
  manifest = manifest_of([
    "Shuttle,/Volumes/Shuttle/A001/C1.mov,100,{xxh(1)},verified",
    "Media,{path},100,{xxh(1)},verified",
  ])

  expect_run(
    one_clip() + [manifest, two_drives()],
    "shoot",
    refused("backups/b.csv:3: the path \"{path}\" isn't on the volume Media"),
  )
}

test "a space after a volume's name doesn't hide a loss, and a tape may keep another drive's paths"
    with scenarios {
  manifest = manifest_of(
    [
      "Media,/Volumes/MEDIA/A001/C1.mov,100,{xxh(1)},verified,/Volumes/A001/C1.mov",
      "Shuttle,A001/C1.mov,100,{xxh(1)},verified,",
      "Tape,Volumes/Media/A001/C1.mov,100,{xxh(1)},verified,",
      "Shuttle ,/Volumes/Shuttle /A001,,,missing,",
    ],
    more: "source",
  )

  stdout = """
    DO NOT WIPE   A001: 1 of 1 file short of 3 copies
      C1.mov has 2 copies, and needs 3
        Media:Volumes/MEDIA/A001/C1.mov counts, on RAID
        Shuttle:A001/C1.mov was found to be missing (backups/b.csv:5)
        Tape:Volumes/Media/A001/C1.mov counts, on LTO

    0 of 1 card can be wiped.

    """

  sheets = one_clip() + [manifest, devices_of(["Media,RAID", "Shuttle,SSD", "Tape,LTO"])]
  expect_run(sheets, "shoot --copies 3", CommandResult { exit_code: 1, stdout })
}
