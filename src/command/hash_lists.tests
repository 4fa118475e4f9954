// Hash lists as listings and as manifests, laid out as offload tools write them.
import server/scenarios { CommandResult, run_command, write_file }
import ../helpers { md5, xxh }
import ../main { expect_run, in_shoot, refused }
import ../paperwork { devices_of, listing_of, manifest_of, report_of }
import ../sheets { Sheet }
import ./samples { row_1, two_cards, version_1 }

const clip_xxh = "xxh64:0ea03b369a463d9d"
const clip_md5 = "md5:9db0fc9f30f5ee70041a7538809e2858"
const clip_xxhash64be = "<xxhash64be>0ea03b369a463d9d</xxhash64be>"

// Like `version_1`, but its first row is on line 5.
fn version_2(rows: [Text]) -> Text {
  """
    <?xml version="1.0" encoding="UTF-8"?>
    <hashlist version="2.0" xmlns="urn:ASC:MHL:v2.0">
      <creatorinfo><creationdate>2026-05-04T08:00:00+00:00</creationdate></creatorinfo>
      <hashes>
    {rows.join("\n")}
      </hashes>
    </hashlist>
    """
}

fn row_2(path: Str, elements: [Text]) -> Text {
  "<hash>\n<path size=\"100\">{path}</path>\n{elements.join("\n")}\n</hash>"
}

fn hashed(checksum: Str, action: Str, hour: Int) -> Text {
  (name, some(digest)) = checksum.cut(':') else panic("that's a checksum")
  date = "2026-05-04T{hour.zero_pad(2)}:00:00+00:00"
  "<{name} action=\"{action}\" hashdate=\"{date}\">{digest}</{name}>"
}

// A list of version 2 whose one row has the checksum of the clip.
fn clip_list(action: Str, hour: Int, path: Str = "C1.mov") -> Text {
  version_2([row_2(path, [hashed(clip_xxh, action, hour)])])
}

const folder_hash = """
  <directoryhash>
    <path>Clips</path>
    <content><xxh64>bae60998ffe4923b</xxh64></content>
    <structure><xxh64>7680e5f98f4a80fd</xxh64></structure>
  </directoryhash>
  """

const chain = """
  <?xml version="1.0" encoding="UTF-8"?>
  <ascmhldirectory xmlns="urn:ASC:MHL:DIRECTORY:v2.0">
    <hashlist sequencenr="1"><path>0001.mhl</path></hashlist>
  </ascmhldirectory>
  """

fn clip_listing() -> Sheet { listing_of(["A001,C1.mov,100,{clip_xxh}"]) }
fn clip_report() -> Sheet { report_of(["C1,A001"]) }
fn three_devices() -> Sheet { devices_of(["Media,RAID", "Shuttle,SSD", "Tape,LTO"]) }

fn two_copies() -> Sheet {
  manifest_of(["Media", "Shuttle"].map(volume => "{volume},A001/C1.mov,100,{clip_xxh},verified"))
}

// What's printed when the clip has one copy.
fn one_short(path: Str, backups: [Str]) -> CommandResult {
  stdout = """
    DO NOT WIPE   A001: 1 of 1 file short of 2 copies
      {path} has 1 copy, and needs 2
        {backups.join("\n    ")}

    0 of 1 card can be wiped.

    """

  CommandResult { exit_code: 1, stdout }
}

test "a list's row is verified only if its action says so" with scenarios {
  sheets = [
    clip_report(),
    clip_listing(),
    Sheet { name: "backups/Media/A001/ascmhl/0001.mhl", text: clip_list("verified", 9) },
    Sheet {
      name: "backups/Shuttle/A001/a.mhl",
      text: version_1([row_1("C1.mov", 100, clip_xxhash64be, 10)]),
    },
    Sheet { name: "backups/Tape/A001/ascmhl/0001.mhl", text: clip_list("original", 11) },
    devices_of(["Media,RAID,no", "Shuttle,SSD,", "Tape,LTO,no"], more: "read_back"),
  ]

  expect_run(sheets, "shoot", one_short("C1.mov", [
    "Media:A001/C1.mov counts, on RAID",
    "Shuttle:A001/C1.mov was never verified (backups/Shuttle/A001/a.mhl:4)",
    "Tape:A001/C1.mov was never verified (backups/Tape/A001/ascmhl/0001.mhl:5)",
  ]))
}

test "a later list mends a failure or finds one, and chains and folders' hashes are passed over"
    with scenarios {
  path = "Clips/C1.mov"
  original = row_2(path, [hashed(clip_xxh, "original", 8)])
  mended = row_2(path, [hashed(clip_md5, "original", 10), hashed(clip_xxh, "verified", 10)])
  spoiled = row_2(path, [hashed(md5(9), "failed", 12), hashed(clip_xxh, "verified", 12)])
  sheets = [
    clip_report(),
    Sheet { name: "cards/A001/ascmhl/0001.mhl", text: version_2([original, folder_hash]) },
    Sheet { name: "cards/A001/ascmhl/ascmhl_chain.xml", text: chain },
    Sheet {
      name: "backups/Media/A001/ascmhl/0001.mhl",
      text: version_2([row_2(path, [hashed(xxh(9), "failed", 9)])]),
    },
    Sheet { name: "backups/Media/A001/ascmhl/0002.mhl", text: version_2([mended, folder_hash]) },
    Sheet { name: "backups/Media/A001/ascmhl/ascmhl_chain.xml", text: chain },
    Sheet { name: "backups/Shuttle/A001/ascmhl/0001.mhl", text: clip_list("verified", 11, path) },
    Sheet { name: "backups/Shuttle/A001/ascmhl/0002.mhl", text: version_2([folder_hash, spoiled]) },
    devices_of(["Media,RAID,", "Shuttle,SSD,yes"], more: "read_back"),
  ]

  expect_run(sheets, "shoot", one_short(path, [
    "Media:A001/Clips/C1.mov counts, on RAID",
    "Shuttle:A001/Clips/C1.mov failed its verification (backups/Shuttle/A001/ascmhl/0002.mhl:10)",
  ]))
}

test "a list can rename a copy, and a CSV row can lose a list's folder" with scenarios {
  renaming = [hashed(clip_xxh, "verified", 10), "<previousPath>C1.mov</previousPath>"]
  sheets = [
    clip_report(),
    clip_listing(),
    Sheet { name: "backups/Media/A001/ascmhl/0001.mhl", text: clip_list("verified", 9) },
    Sheet {
      name: "backups/Media/A001/ascmhl/0002.mhl",
      text: version_2([row_2("Scene4/take1.mov", renaming)]),
    },
    Sheet { name: "backups/Shuttle/day1/A001/ascmhl/0001.mhl", text: clip_list("verified", 11) },
    manifest_of(
      ["Shuttle,day1,,,missing,2026-05-04T13:00:00+00:00"],
      more: "time",
      name: "audit.csv",
    ),
    three_devices(),
  ]

  expect_run(sheets, "shoot", one_short("C1.mov", [
    "Media:A001/C1.mov was renamed (backups/Media/A001/ascmhl/0002.mhl:5)",
    "Media:A001/Scene4/take1.mov counts, on RAID",
    "Shuttle:day1/A001/C1.mov was found to be missing (backups/audit.csv:2)",
  ]))
}

test "a card's list that's cut short passes no card, though its rows are whole" with scenarios {
  cut = version_1([row_1("C1.mov", 100, clip_xxhash64be, 8)]).trim_suffix("</hashlist>")
  sheets = [
    clip_report(),
    Sheet { name: "cards/A001/card.mhl", text: cut },
    two_copies(),
    three_devices(),
  ]

  expect_run(sheets, "shoot", refused("cards/A001/card.mhl:10: the document ends too soon"))
}

test "a list that's cut short inside a character is refused with its line" with scenarios {
  in_shoot(two_cards(), () => {
    write_file("shoot/cards/A/a.mhl", concat(["<hashlist version='1.1'>\n<hash>", [u8(0xc3)]]))
    expect run_command("shoot") == refused("cards/A/a.mhl:2: this isn't UTF-8 text")
  })
}

test "a list and a CSV row that share no algorithm may be two loads of the card" with scenarios {
  list = version_1([row_1("C1.mov", 100, "<md5>d41b2f6c0a7e4391b85c66f0e12a9d37</md5>", 8)])
  message = "cards/c.csv:2: A001/C1.mov is listed differently at cards/A001/card.mhl:4. "
    + "If the card was reused, give each load its own name"
  sheets = [
    clip_report(),
    Sheet { name: "cards/A001/card.mhl", text: list },
    clip_listing(),
    two_copies(),
    three_devices(),
  ]

  expect_run(sheets, "shoot", refused(message))
}

test "an md5 tape counts beside an xxh64 drive whose tool reads its copies back" with scenarios {
  (sound_md5, sound_xxh) = ("d41b2f6c0a7e4391b85c66f0e12a9d37", "7680e5f98f4a80fd")
  sound = "<xxhash64be>{sound_xxh}</xxhash64be>"
  listing = version_1([
    row_1("Clips/C1.mov", 100, "<md5>{clip_md5.trim_prefix("md5:")}</md5>\n{clip_xxhash64be}", 8),
    row_1("Clips/R&amp;D.wav", 40, "<md5>{sound_md5}</md5>\n{sound}", 8),
  ])

  offload = version_1([
    row_1("Clips/C1.mov", 100, "<xxhash64be>0EA03B369A463D9D</xxhash64be>", 9),
    row_1("Clips/R&amp;D.wav", 40, sound, 9),
  ])

  tape = [
    "Tape,A001/Clips/C1.mov,100,{clip_md5},verified",
    "Tape,A001/Clips/R&D.wav,40,md5:{sound_md5},verified",
  ]

  sheets = [
    clip_report(),
    Sheet { name: "cards/A001/card.mhl", text: listing },
    Sheet { name: "backups/Media/day1/A001/offload.MHL", text: offload },
    manifest_of(tape),
    devices_of(["Media,RAID,Yes", "Tape,LTO,"], more: "read_back"),
  ]

  stdout = """
    SAFE TO WIPE  A001: 2 files with at least 2 copies
      counted on LTO (2 files), RAID (2 files)

    1 of 1 card can be wiped.

    """

  expect_run(sheets, "shoot", CommandResult { stdout })
}

test "a list that's on several volumes verifies no copy, but a later one of a volume's own does"
    with scenarios {
  path = "A001/ascmhl/0001.mhl"
  sheets = [
    clip_report(),
    clip_listing(),
    Sheet { name: "backups/Media/{path}", text: clip_list("verified", 9) },
    Sheet { name: "backups/Shuttle/{path}", text: clip_list("verified", 9) },
    Sheet { name: "backups/Tape/{path}", text: clip_list("verified", 9) },
    Sheet { name: "backups/Tape/A001/ascmhl/0002.mhl", text: clip_list("verified", 12) },
    devices_of(["Media,RAID,yes", "Shuttle,SSD,yes", "Tape,LTO,no"], more: "read_back"),
  ]

  words = "A001/C1.mov was never verified: its list is also at"
  expect_run(sheets, "shoot", one_short("C1.mov", [
    "Media:{words} backups/Shuttle/{path} (backups/Media/{path}:5)",
    "Shuttle:{words} backups/Media/{path} (backups/Shuttle/{path}:5)",
    "Tape:A001/C1.mov counts, on LTO",
  ]))
}

test "a list that's also below cards/ is taken at its word" with scenarios {
  list = clip_list("verified", 9)
  sheets = [
    clip_report(),
    Sheet { name: "cards/A001/a.mhl", text: list },
    Sheet { name: "backups/Media/A001/a.mhl", text: list },
    three_devices(),
  ]

  expect_run(sheets, "shoot", one_short("C1.mov", ["Media:A001/C1.mov counts, on RAID"]))
}
