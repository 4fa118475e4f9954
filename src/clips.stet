// The clips that the camera reports say were shot, and which files are theirs.
import ./cards { Original }
import ./names { Name, file_name, folders_of }
import ./sheets { Line, Row, Sheet }

// A clip has a piece on each of its cards.
pub data Clip { name: Name, cards: List<Name>, line: Line }

// Each row is a clip of its own, since some cameras use the same names again on every card.
pub fn read_reports(reports: [Sheet]) -> List<Clip> {
  // Every row of every report is read, and its clip is kept.
  claim if succeeds {
    every report in reports { Sheet.each_row(report, _, _) returned _ }
  }

  claim if succeeds {
    read_clip.calls.size == Sheet.row_at.calls.size and read_clip never failed
  }

  claim if succeeds {
    every read_clip(_) returned clip { result.has(clip) }
  }

  claim if succeeds { result.size == read_clip.calls.size }

  var clips = List<Clip>()
  for report in reports {
    report.each_row(["clip", "card"], row => clips.push(read_clip(row)))
  }

  clips
}

fn read_clip(row: Row) -> Clip {
  Clip { name: row.name("clip"), cards: read_span(row), line: row.line }
}

fn read_span(row: Row) -> List<Name> {
  cell = row.required_cell("card")
  cell.split('+').map(name => {
    cards.read_card_name(name)
      else fail row.mistake("the card \"{cell}\" isn't one name, or several joined by +")
  })
}

pub fn Clip.is_on(self, card: Name) -> Bool {
  claim result == any named in @cards { named.key == card.key }

  @cards.any(each => each.key == card.key)
}

// Unless its listing names a clip, a file is part of the clip that it or one of its folders is
// named after.
pub fn Clip.includes(self, file: Original) -> Bool {
  claim if file.clip is some(named) { result == (named.key == @name.key) }
  claim if file.clip is none {
    result == any name in file.path.key.parts('/') { is_found_by(name, @name.key) }
  }

  if file.clip is some(named) { return named.key == @name.key }
  file.path.key.split('/').any(name => is_named_after(name, @name.key))
}

// Whether the name is the clip's, and then nothing, an underscore and anything, or one extension.
spec fn is_found_by(name: [u8], clip: [u8]) -> Bool {
  name.starts_with(clip)
    and (name.size == clip.size
      or name[clip.size] == '_'
      or (name[clip.size] == '.' and every at in clip.size + 1..name.size { name[at] != '.' }))
}

// A camera may add an extension to the clip's name, or an underscore and then a date or an ID.
fn is_named_after(name: Str, clip: Str) -> Bool {
  claim result == is_found_by(name, clip)

  // C1 is never taken for C10, C1-2 or XC1.
  claim if result {
    name == clip or name.starts_with(clip + "_") or name.cut_last('.').0 == clip
  }

  rest = name.strip_prefix(clip) else return false
  rest.is_empty() or rest.starts_with("_") or rest.find_last('.') == 0
}

// What cameras and computers write beside a clip, often under its name or in its folder.
const sidecar_extensions: [Str] = [
  "ale", "bim", "cdl", "cif", "cpf", "cpi", "csv", "cube", "db", "ini", "json", "log", "lrf", "lrv",
  "md5", "mhl", "pdf", "ppn", "rmd", "rtn", "sidecar", "sif", "smi", "srt", "thm", "txt", "xml",
  "xmp",
]

// Where cameras keep small versions of their clips, under the same names.
const proxy_folders: [Str] = ["proxies", "proxy", "sub", "thmbnl", "thumbnails"]

// A sidecar, a proxy, or a file that's hidden or empty, doesn't show that the clip itself is on the
// card.
pub fn is_footage(file: Original) -> Bool {
  name = file_name(file.path.key)
  is_sidecar = name.cut_last('.').1 is some(extension) and sidecar_extensions.has(extension)
  is_proxy = folders_of(file.path.key).any(folder => proxy_folders.has(file_name(folder).trim()))
  file.size > 0 and not is_sidecar and not is_proxy and not name.starts_with(".")
}
