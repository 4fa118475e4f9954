// Reads a shoot's paperwork from its folder.
import io
import ./hash_lists
import ./sheets { BadInput, Line, Sheet }
import ./shoot { Paperwork }

pub fn read_paperwork(folder: Path) -> Paperwork {
  Paperwork {
    listings: read_sheets(folder, "cards"),
    reports: read_sheets(folder, "reports"),
    manifests: read_sheets(folder, "backups"),
    device_list: Sheet { name: "devices.csv", text: io.read_text("{folder}/devices.csv") },
  }
}

// Reads every file below the subfolder, whatever its extension, since one that was passed over
// might be the one that reports a failure. Only hidden files, such as .DS_Store, and the index of a
// folder's hash lists are left out.
fn read_sheets(folder: Path, subfolder: Str) -> List<Sheet> {
  var sheets = List<Sheet>()
  for entry in io.walk("{folder}/{subfolder}", enter: below => not is_hidden(below)) {
    if entry.stat.kind is :folder or is_hidden(entry.name) { continue }
    if hash_lists.is_chain_file(entry.name) { continue }

    name = "{subfolder}/{entry.name}"
    text = if hash_lists.is_hash_list(name) {
      decode(name, io.read(entry.path))
    } else {
      io.read_text(entry.path)
    }

    sheets.push(Sheet { name, text })
  }

  sheets
}

// A list that's cut short in the middle of a character is refused with its line, as any other is.
fn decode(name: Str, bytes: [u8]) -> Text {
  if bytes.utf8() is some(text) { return text }

  at = bytes.split('\n').list().find_where(line => line.utf8() is none) else panic("one isn't")
  fail BadInput { line: Line { sheet: name, number: at + 1 }, message: "this isn't UTF-8 text" }
}

fn is_hidden(path: Str) -> Bool { path.split('/').any(name => name.starts_with(".")) }
