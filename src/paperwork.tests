// The one way that a test sets up a shoot: as a list of sheets, each named by its path in the
// shoot's folder. A CSV file's first row is on line 2, and `more` adds columns to its header.
import ./helpers { today }
import ./sheets { Sheet }
import ./shoot { Paperwork, Shoot }

pub fn listing_of(rows: [Text], more: Str = "", name: Str = "c.csv") -> Sheet {
  csv_file("cards/{name}", "card,path,size,checksum", more, rows)
}

pub fn report_of(rows: [Text], name: Str = "r.csv") -> Sheet {
  csv_file("reports/{name}", "clip,card", "", rows)
}

pub fn manifest_of(rows: [Text], more: Str = "", name: Str = "b.csv") -> Sheet {
  csv_file("backups/{name}", "volume,path,size,checksum,status", more, rows)
}

pub fn devices_of(rows: [Text], more: Str = "") -> Sheet {
  csv_file("devices.csv", "volume,device", more, rows)
}

fn csv_file(name: Str, columns: Str, more: Str, rows: [Text]) -> Sheet {
  header = if more.is_empty() { "{columns}" } else { "{columns},{more}" }
  Sheet { name, text: "{header}\n{rows.join("\n")}" }
}

// Reads the sheets in the order given, with no disk.
pub fn shoot_from(sheets: [Sheet]) -> Shoot {
  device_list = sheets.first_where(sheet => sheet.name == "devices.csv")
  paperwork = Paperwork {
    listings: sheets.filter(sheet => sheet.name.starts_with("cards/")),
    reports: sheets.filter(sheet => sheet.name.starts_with("reports/")),
    manifests: sheets.filter(sheet => sheet.name.starts_with("backups/")),
    device_list: device_list else panic("a shoot needs a device list"),
  }

  shoot.read_shoot(paperwork, today())
}
