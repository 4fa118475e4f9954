// Reads a shoot's paperwork from its folder.
import io
import ./hash_lists
import ./sheets { Sheet }
import ./shoot { Paperwork }

pub fn read_paperwork(folder: Path) -> Paperwork {
  Paperwork {
    listings: read_sheets(folder, "cards"),
    reports: read_sheets(folder, "reports"),
    manifests: read_sheets(folder, "backups"),
    device_list: Sheet { name: "devices.csv", text: io.read_text("{folder}/devices.csv") },
  }
}

// Reads every file below the subfolder, whatever its extension, since one that was passed over
// might be the one that reports a failure. Only hidden files, such as .DS_Store, and the index of a
// folder's hash lists are left out.
fn read_sheets(folder: Path, subfolder: Str) -> List<Sheet> {
  var sheets = List<Sheet>()
  for entry in io.walk("{folder}/{subfolder}", enter: below => not is_hidden(below)) {
    if entry.stat.kind is :folder or is_hidden(entry.name) { continue }
    if hash_lists.is_chain_file(entry.name) { continue }

    sheets.push(Sheet { name: "{subfolder}/{entry.name}", text: io.read_text(entry.path) })
  }

  sheets
}

fn is_hidden(path: Str) -> Bool { path.split('/').any(name => name.starts_with(".")) }
