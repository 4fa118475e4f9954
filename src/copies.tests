import ./backups
import ./cards
import ./helpers { md5, sha1, sheet, today, xxh }

// Judges one backup against an original of 5 bytes. Each row is its size, checksum and status,
// and may go on to give a time.
fn judged(rows: [Text], volume: Str = "Media", original: Str = "xxh64:0000000000000001") -> Text {
  listed = cards.read_listings([sheet(["card,path,size,checksum", "A001,a.mov,5,{original}"])])
  lines = rows.map(row => "{volume},a.mov,{row}{if row.count(",") == 2 { "," } else { "" }}")
  found = backups.read_manifests(
    [sheet(["volume,path,size,checksum,status,time", lines.join("\n")])],
    today(),
  )
  list = devices.read_devices(sheet(["volume,device", "Media,RAID", "A001,CFast"]), ["a001"])
  match standing(found[0], listed["a001"].files[0], list) {
    :counts(device) => "counts on {device.shown}"
    :refused(fault, line) => "{fault_name(fault)} at {line.number}"
  }
}

fn fault_name(fault: Fault) -> Text {
  if fault is :wrong_checksum(checksum, _) { checksum.text() } else { "{fault}" }
}

test "a verified copy with the original's size and checksum counts" {
  expect judged(["5,{xxh(1)},verified"]) == "counts on RAID"
  expect judged(["5,{xxh(1)},unverified", "5,{xxh(1)},verified"]) == "counts on RAID"
}

test "the size and the checksum both have to match" {
  expect judged(["4,{xxh(1)},verified"]) == "wrong_size(4) at 2"
  expect judged(["5,{xxh(2)},verified"]) == "{xxh(2)} at 2"
}

test "a copy has to have been verified" {
  expect judged([each("5,{xxh(1)},unverified", "5,{xxh(1)},", "5,,")]) == "never_verified at 2"
}

test "one bad row outweighs a good one, before it or after" {
  good = "5,{xxh(1)},verified"
  expect judged([good, "5,{xxh(1)},failed"]) == "failed at 3"
  expect judged([",,failed", good]) == "failed at 2"
  expect judged([good, ",,missing"]) == "missing at 3"
  expect judged([good, "5,{xxh(2)},verified"]) == "{xxh(2)} at 3"
  expect judged([good, "5,{md5(1)},verified"]) == "other_algorithms([md5]) at 3"
}

test "when rows have times, the latest decides" {
  (early, late) = ("2026-05-04T09:00:00Z", "2026-05-04T10:00:00Z")
  expect judged(["5,{xxh(2)},failed,{early}", "5,{xxh(1)},verified,{late}"]) == "counts on RAID"
  expect judged(["5,{xxh(1)},failed,{late}", "5,{xxh(1)},verified,{early}"]) == "failed at 2"
  expect judged(["5,{xxh(1)},failed,{late}", "5,{xxh(1)},verified,{late}"]) == "failed at 2"
  expect judged(["5,{xxh(1)},verified,{early}", "5,{xxh(1)},,{late}"]) == "never_verified at 3"
}

test "checksums that can't be compared don't match" {
  expect judged(["5,,verified"]) == "not_comparable at 2"
  expect judged(["5,{sha1(1)} {md5(1)},verified"]) == "other_algorithms([md5, sha1]) at 2"
  expect judged([each("5,,verified", "5,{xxh(1)},verified")], original: "") == "not_comparable at 2"
}

test "a copy has to be on a known drive" {
  expect judged(["5,{xxh(1)},verified"], volume: "Medai") == "unlisted_volume at 2"
  expect judged(["5,{xxh(1)},verified"], volume: "A001") == "on_camera_card at 2"
}

test "a loss isn't undone by a later unverified row and a verified one with no time" {
  (early, late) = ("2026-05-04T09:00:00Z", "2026-05-04T10:00:00Z")
  status = each("missing", "failed")
  expect judged(["5,{xxh(1)},verified", ",,{status},{early}", "5,{xxh(1)},unverified,{late}"])
    == "{status} at 3"
}

test "one shared algorithm is enough, and each row may share another" {
  both = "{md5(1)} {xxh(1)}"
  expect judged(["5,{each(md5(1), xxh(1), both, "{sha1(9)} {xxh(1)}")},verified"], original: both)
    == "counts on RAID"
  expect judged(["5,{md5(1)},unverified", "5,{xxh(1)},verified"], original: both)
    == "counts on RAID"
}

test "a checksum that matches never outweighs one that differs, and the first of those is shown" {
  both = "{xxh(1)} {md5(1)}"
  expect judged(["5,{md5(1)} {xxh(2)},verified"], original: both) == "{xxh(2)} at 2"
  expect judged(["5,{md5(2)} {xxh(1)},verified"], original: both) == "{md5(2)} at 2"
  expect judged(["5,{xxh(2)} {md5(2)},verified"], original: both) == "{md5(2)} at 2"
  expect judged(["5,{md5(1)},verified", "5,{xxh(2)},"], original: both) == "{xxh(2)} at 3"
}

test "any row that doesn't match needs a later verified one, or else the latest row is cited" {
  (early, late) = ("2026-05-04T09:00:00Z", "2026-05-04T10:00:00Z")
  change = "{each("4,{xxh(1)}", "5,{xxh(2)}", "5,", "5,{md5(1)}")},{each("verified", "")},{early}"
  rows: List<Text> = ["5,{xxh(1)},unverified", "5,{xxh(1)},verified", change]
  expect judged(rows + ["5,{xxh(1)},unverified,{late}"]) == "never_verified at 5"
  expect judged(rows + ["5,{xxh(1)},verified,{late}"]) == "counts on RAID"

  // A row with the same time isn't a later one.
  expect judged(rows + ["5,{xxh(1)},verified,{early}", "5,{xxh(1)},,{late}"])
    == "never_verified at 6"
}

test "an overwritten copy that has another fault too is refused for that one" {
  (early, late) = ("2026-05-04T09:00:00Z", "2026-05-04T10:00:00Z")
  rows: List<Text> = ["5,{xxh(1)},verified", "4,,,{early}", "5,{xxh(1)},unverified,{late}"]
  expect judged(rows + [",,failed,{early}"]) == "failed at 5"
  expect judged(rows, volume: "Medai") == "unlisted_volume at 2"
  expect judged(rows, volume: "A001") == "on_camera_card at 2"
}
