// Sheets that the tests of several subjects share.
import ../helpers { xxh }
import ../paperwork { devices_of, listing_of, report_of }
import ../sheets { Sheet }

pub fn two_drives() -> Sheet { devices_of(["Media,RAID", "Shuttle,SSD"]) }

// The listing and the report of a card whose one clip is A001/C1.mov.
pub fn one_clip() -> List<Sheet> {
  [listing_of(["A001,C1.mov,100,{xxh(1)}"]), report_of(["C1,A001"])]
}

// The rows for a verified copy of each CARD/PATH on Media and on Shuttle, with the checksums
// `xxh(1)`, `xxh(2)` and so on. `more_cells` ends each row.
pub fn on_both_drives(files: [Str], more_cells: Str = "") -> List<Text> {
  var rows = List<Text>()
  for at, file in files {
    for volume in ["Media", "Shuttle"] {
      rows.push("{volume},{file},100,{xxh(at + 1)},verified{more_cells}")
    }
  }

  rows
}
