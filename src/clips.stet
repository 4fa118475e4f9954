// The clips that the camera reports say were shot, and which files are theirs.
import ./cards { Original }
import ./names { Name, file_name, folder_names }
import ./sheets { Line, Row, Sheet }

// A clip has a piece on each of its cards.
pub data Clip { name: Name, cards: List<Name>, line: Line }

// Each row is a clip of its own, since some cameras use the same names again on every card.
pub fn read_reports(reports: [Sheet]) -> List<Clip> {
  // Every row of every report is read, and its clip is kept.
  claim if succeeds {
    every report in reports { Sheet.each_row(report, _, _) returned _ }
  }

  claim if succeeds {
    read_clip.calls.size == Sheet.row_at.calls.size and read_clip never failed
  }

  claim if succeeds {
    every read_clip(_) returned clip { result.has(clip) }
  }

  claim if succeeds { result.size == read_clip.calls.size }

  var clips = List<Clip>()
  for report in reports {
    report.each_row(["clip", "card"], row => clips.push(read_clip(row)))
  }

  clips
}

fn read_clip(row: Row) -> Clip {
  Clip { name: row.name("clip"), cards: read_span(row), line: row.line }
}

fn read_span(row: Row) -> List<Name> {
  cell = row.required_cell("card")
  cell.split('+').map(name => {
    cards.read_card_name(name)
      else fail row.mistake("the card \"{cell}\" isn't one name, or several joined by +")
  })
}

pub fn Clip.is_on(self, card: Name) -> Bool {
  claim result == any named in @cards { named.key == card.key }

  @cards.any(each => each.key == card.key)
}

// Whether the file at this path, or one of its folders, is named after the clip.
pub fn Clip.finds(self, path: Name) -> Bool {
  claim result == any name in path.key.parts('/') { is_found_by(name, @name.key) }

  path.key.split('/').any(name => is_named_after(name, @name.key))
}

// Whether the name is the clip's, and then nothing, an underscore and anything, or one extension.
spec fn is_found_by(name: [u8], clip: [u8]) -> Bool {
  name.starts_with(clip)
    and (name.size == clip.size
      or name[clip.size] == '_'
      or (name[clip.size] == '.' and every at in clip.size + 1..name.size { name[at] != '.' }))
}

// A camera may add an extension to the clip's name, or an underscore and then a date or an ID.
fn is_named_after(name: Str, clip: Str) -> Bool {
  claim result == is_found_by(name, clip)

  // C1 is never taken for C10, C1-2 or XC1.
  claim if result {
    name == clip or name.starts_with(clip + "_") or name.cut_last('.').0 == clip
  }

  rest = name.strip_prefix(clip) else return false
  rest.is_empty() or rest.starts_with("_") or rest.find_last('.') == 0
}

// Whether one clip's name begins with the other's and an underscore, as a pickup's does.
spec fn goes_on_from(longer: [u8], shorter: [u8]) -> Bool {
  longer.starts_with(shorter) and longer.size > shorter.size and longer[shorter.size] == '_'
}

// The rule for a listed file on this card: its `clip` decides, or else its name.
pub spec fn belongs_to(file: Original, clip: Clip, card: Name, clips: [Clip]) -> Bool {
  if file.clip is some(named) {
    named.key == clip.name.key
  } else {
    belongs_by_name(file.path, clip, card, clips)
  }
}

// If two of the card's clips find a path, and one's name goes on from the other's, it belongs only
// to the longer.
pub spec fn belongs_by_name(path: Name, clip: Clip, card: Name, clips: [Clip]) -> Bool {
  clip.finds(path) and not any longer in clips {
    longer.is_on(card) and goes_on_from(longer.name.key, clip.name.key) and longer.finds(path)
  }
}

// The keys of each card and each clip that's reported on it.
pub type Roster { pub readonly clips: ProofOnly<List<Clip>>, names: Set<(Text, Text)> }
  claim every clip in @clips {
    every card in clip.cards { @names.has((card.key, clip.name.key)) }
  }
  claim every pair in @names {
    any clip in @clips {
      clip.name.key == pair.1 and any card in clip.cards { card.key == pair.0 }
    }
  }

pub fn Roster.new(clips: [Clip]) -> Roster {
  claim result.clips == clips

  var names = Set<(Text, Text)>()
  for clip in clips {
    for card in clip.cards { names.add((card.key, clip.name.key)) }
  }

  Roster { clips: proof_only(clips), names }
}

// These two are inline, since they're asked of every clip and file on a card, and few get past
// their first test.
pub inline fn Roster.is_part_of(self, file: Original, clip: Clip, card: Name) -> Bool {
  claim result == belongs_to(file, clip, card, @clips)
  claim if file.clip is some(named) { result == (named.key == clip.name.key) }

  if file.clip is some(named) { return named.key == clip.name.key }
  @is_part_by_name(file.path, clip, card)
}

pub inline fn Roster.is_part_by_name(self, path: Name, clip: Clip, card: Name) -> Bool {
  claim result == belongs_by_name(path, clip, card, @clips)

  clip.finds(path) and not @is_found_by_longer_clip(path, clip, card)
}

fn Roster.is_found_by_longer_clip(self, path: Name, clip: Clip, card: Name) -> Bool {
  path.key.split('/').any(name => @has_longer_clip(card.key, clip.name.key, name))
}

// Whether a clip on the card goes on from this one, and finds the name. It looks up each beginning
// of the name, since a card may have thousands of clips.
fn Roster.has_longer_clip(self, card: Str, clip: Str, name: Str) -> Bool {
  claim result == any pair in @names {
    pair.0 == card and goes_on_from(pair.1, clip) and is_found_by(name, pair.1)
  }

  if not name.starts_with(clip) or name.get(clip.size) != '_' { return false }

  for end in clip.size + 1..name.size + 1 {
    invariant every pair in @names {
      if pair.0 == card and clip.size < pair.1.size < end { not is_found_by(name, pair.1) }
    }

    longer = name.slice(0, end) else continue
    if is_named_after(name, longer) and @names.has((card, longer)) { return true }
  }

  false
}

// What cameras and computers write beside a clip, often under its name or in its folder.
const sidecar_extensions: [Str] = [
  "ale", "bim", "cdl", "cif", "cpf", "cpi", "csv", "cube", "db", "ini", "json", "log", "lrf", "lrv",
  "md5", "mhl", "pdf", "ppn", "rmd", "rtn", "sidecar", "sif", "smi", "srt", "thm", "txt", "xml",
  "xmp",
]

// Where cameras keep small versions of their clips, under the same names.
const proxy_folders: [Str] = ["proxies", "proxy", "sub", "thmbnl", "thumbnails"]

// A sidecar, a proxy, or a file that's hidden or empty, doesn't show that the clip itself is on the
// card.
pub fn is_footage(file: Original) -> Bool {
  name = file_name(file.path.key)
  is_sidecar = name.cut_last('.').1 is some(extension) and sidecar_extensions.has(extension)
  is_proxy = folder_names(file.path.key).any(folder => proxy_folders.has(folder))
  file.size > 0 and not is_sidecar and not is_proxy and not name.starts_with(".")
}
