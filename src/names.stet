// Names and paths as people and backup tools spell them.
import unicode

// The name of a card, a clip, a volume or a device, or the path of a file. Two spellings mean the
// same thing if they have the same `key`.
pub data Name { key: Text, shown: Text }

// Ignores case and how accents are encoded, as most drives do, and whatever a person can't see.
pub fn Name.new(text: Str) -> Name {
  Name { key: unicode.name_key(as_seen(text)), shown: unicode.trim(text) }
}

pub fn looks_blank(text: Str) -> Bool {
  for char in text.chars {
    if not char.is_space() and not is_invisible(char) { return false }
  }

  true
}

// As a keyboard does, this takes signs such as + and ~ for punctuation. An emoji can be a name.
pub fn Name.is_only_punctuation(self) -> Bool {
  @key.char_list().all(char => {
    char is ' '..='/' | ':'..='@' | '['..='`' | '{'..='~'
      or unicode.category(char).label.starts_with("P")
  })
}

// Leaves out invisible characters, and makes each run of spaces, of any kind, one plain space.
fn as_seen(text: Str) -> Text {
  var seen = ""
  for char in text.chars {
    if char.is_space() {
      if not seen.ends_with(" ") { seen.push(' ') }
    } else if not is_invisible(char) {
      seen.push_char(char)
    }
  }

  seen
}

fn is_invisible(char: Char) -> Bool {
  char is not ' '..='~'
    and (unicode.is_default_ignorable(char) or unicode.category(char) is :control)
}

// Reads a path with either kind of slash. Returns none if it names no file, or goes through "..",
// which would give one file two keys.
pub fn read_path(text: Str) -> Name? {
  written = Name(text)
  key = plain_path(written.key)
  if key.is_empty() or key.split('/').has("..") { return none }

  Name { key, shown: plain_path(written.shown) }
}

fn plain_path(path: Str) -> Text {
  slashed = path.replace("\\", "/")
  slashed.split('/').filter(part => part != "" and part != ".").join("/").trim()
}

// Whether the path begins with either slash, or with a drive letter.
pub fn is_absolute(text: Str) -> Bool {
  key = Name(text).key
  key.starts_with("/") or key.starts_with("\\") or is_drive(plain_path(key).cut('/').0)
}

fn is_drive(key: Str) -> Bool { key.bytes is ['a'..='z', ':'] }

// Gives a path one key, whether or not it begins with where a Mac or Windows mounts its volume.
// The top of the volume gets the key "".
pub fn within_volume(path: Name, volume: Name) -> Name {
  (drive, rest) = path.key.cut('/')
  if is_drive(drive) { return Name { ..path, key: rest else "" } }

  Name { ..path, key: below_mount(path.key, volume) else path.key }
}

// Whether the path begins with /Volumes/ and a name that isn't the volume's. Without the first
// slash, as `written` shows, those may be folders of the volume's own.
pub fn is_on_another_volume(written: Str, path: Name, volume: Name) -> Bool {
  path.key.starts_with("volumes/")
    and below_mount(path.key, volume) is none
    and is_absolute(written)
}

// Returns what follows volumes/VOLUME. Like any name, that may have spaces at either end.
fn below_mount(path: Str, volume: Name) -> Str? {
  from path

  mounted = try path.strip_prefix("volumes/")
  rest = (try mounted.trim_start().strip_prefix(volume.key)).trim_start()
  if rest.is_empty() { rest } else { rest.strip_prefix("/") }
}

pub fn file_name(path: Str) -> Str { path.cut_last('/').1 else path }

// Returns each folder that the path is below, ending with "" for the top. Like any path, a folder's
// has no spaces at either end.
pub fn folders_of(path: Str) -> List<Str> {
  var found = List<Str>(), inner = path
  while not inner.is_empty() {
    inner = if inner.cut_last('/') is (outer, some(_)) { outer } else { "" }
    found.push(inner.trim())
  }

  found
}

// Whether the path is this ending, with any number of folders before it.
pub spec fn ends_in(path: Str, ending: Str) -> Bool {
  path.bytes.ends_with(ending.bytes)
    and (path.size == ending.size or path.bytes[path.size - ending.size - 1] == '/')
}

// Returns the path, and then what's left as each of its folders is dropped from the front.
pub fn endings(path: Str) -> List<Str> {
  claim every ending in result { ends_in(path, ending) }

  var found: List<Str> = [path], ending = path
  while ending.cut('/').1 is some(rest) {
    ending = rest
    found.push(rest)
  }

  found
}

// Returns the end of the path that has this key, spelled as the path is.
pub fn ending_of(path: Name, key: Str) -> Name {
  claim result.key == key.trim()

  parts = path.shown.split('/').list()
  Name { key: key.trim(), shown: parts.last_items(key.count("/") + 1).join("/").trim() }
}

test "spellings of one name have one key" {
  expect Name(" Shuttle 1 ") == Name { key: "shuttle 1", shown: "Shuttle 1" }
  expect Name("CAFÉ").key == Name("cafe\u{301}").key
  expect Name("A001").key != Name("A0001").key
}

test "spellings of one path have one key" {
  spelling = each("Clips/A.mov", `CLIPS\a.MOV`, "/clips//a.mov", " ./clips/./a.mov ")
  expect read_path(spelling)?.key == "clips/a.mov"
}

test "a path has to name a file plainly" {
  expect read_path(each("", " ", "/", "./", "clips/../a.mov")) is none
}

test "only its own volume's mount point is left out of a path's key" {
  path = read_path("/Volumes/A001/a.mov") else panic("that's a path")
  expect within_volume(path, Name("a001")) == Name { key: "a.mov", shown: "Volumes/A001/a.mov" }
  expect within_volume(path, Name(each("A", "Media"))) == path
}
