// Sheets that the tests of several subjects share.
import ../helpers { xxh }
import ../paperwork { devices_of, listing_of, manifest_of, report_of }
import ../sheets { Sheet }

pub fn two_drives() -> Sheet { devices_of(["Media,RAID", "Shuttle,SSD"]) }

pub fn four_volumes() -> Sheet {
  devices_of(["Media,RAID", "Mirror,RAID", "Shuttle,SSD", "Tape,LTO"])
}

// The listing and the report of a card whose one clip is A001/C1.mov.
pub fn one_clip() -> List<Sheet> {
  [listing_of(["A001,C1.mov,100,{xxh(1)}"]), report_of(["C1,A001"])]
}

// The rows for a verified copy of each CARD/PATH on Media and on Shuttle, with the checksums
// `xxh(1)`, `xxh(2)` and so on. `more_cells` ends each row.
pub fn on_both_drives(files: [Str], more_cells: Str = "") -> List<Text> {
  var rows = List<Text>()
  for at, file in files {
    for volume in ["Media", "Shuttle"] {
      rows.push("{volume},{file},100,{xxh(at + 1)},verified{more_cells}")
    }
  }

  rows
}

// Card A is on two devices, and card B is on one.
pub fn two_cards() -> List<Sheet> {
  on_raid = ["Media,a.mov,5,{xxh(1)},verified", "Media,b.mov,5,{xxh(2)},verified"]
  [
    listing_of(["B,b.mov,5,{xxh(2)}", "A,a.mov,5,{xxh(1)}"]),
    report_of(["a,A", "b,B"]),
    manifest_of(on_raid, name: "raid.csv"),
    manifest_of(["Shuttle,a.mov,5,{xxh(1)},verified"], name: "day1/shuttle.csv"),
    two_drives(),
  ]
}

pub const a_is_safe = """
  SAFE TO WIPE  A: 1 file with at least 2 copies
    counted on RAID (1 file), SSD (1 file)

  1 of 1 card can be wiped.

  """

// A hash list as tools lay it out, with its first row on line 4.
pub fn version_1(rows: [Text]) -> Text {
  """
    <?xml version="1.0" encoding="UTF-8"?>
    <hashlist version="1.1">
      <creatorinfo><tool>Offloader</tool></creatorinfo>
    {rows.join("\n")}
    </hashlist>
    """
}

pub fn row_1(path: Str, size: Int, checksums: Str, hour: Int) -> Text {
  """
    <hash>
      <file>{path}</file>
      <size>{size}</size>
      {checksums}
      <hashdate>2026-05-04T{hour.zero_pad(2)}:00:00Z</hashdate>
    </hash>
    """
}
