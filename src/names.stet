// Names and paths as people and backup tools spell them.
import unicode

// The name of a card, a clip, a volume or a device, or the path of a file. Two spellings mean the
// same thing if they have the same `key`.
pub data Name { key: Text, shown: Text }

// Ignores case and how accents are encoded, as most drives do, and whatever a person can't see.
pub fn Name.new(text: Str) -> Name {
  Name { key: unicode.name_key(as_seen(text)), shown: unicode.trim(text) }
}

pub fn looks_blank(text: Str) -> Bool {
  for char in text.chars {
    if not char.is_space() and not is_invisible(char) { return false }
  }

  true
}

// As a keyboard does, this takes signs such as + and ~ for punctuation. An emoji can be a name.
pub fn Name.is_only_punctuation(self) -> Bool {
  @key.char_list().all(char => {
    char is ' '..='/' | ':'..='@' | '['..='`' | '{'..='~'
      or unicode.category(char).label.starts_with("P")
  })
}

// Leaves out invisible characters, and makes each run of spaces, of any kind, one plain space.
fn as_seen(text: Str) -> Text {
  var seen = ""
  for char in text.chars {
    if char.is_space() {
      if not seen.ends_with(" ") { seen.push(' ') }
    } else if not is_invisible(char) {
      seen.push_char(char)
    }
  }

  seen
}

fn is_invisible(char: Char) -> Bool {
  char is not ' '..='~'
    and (unicode.is_default_ignorable(char) or unicode.category(char) is :control)
}

// Reads a path with either kind of slash. Returns none if it names no file, or goes through "..",
// which would give one file two keys.
pub fn read_path(text: Str) -> Name? {
  written = Name(text)
  key = plain_path(written.key)
  if key.is_empty() or key.split('/').has("..") { return none }

  Name { key, shown: plain_path(written.shown) }
}

fn plain_path(path: Str) -> Text {
  slashed = path.replace("\\", "/")
  slashed.split('/').filter(part => part != "" and part != ".").join("/").trim()
}

// Whether the path begins with either slash, or with a drive letter.
pub fn is_absolute(text: Str) -> Bool {
  key = Name(text).key
  key.starts_with("/") or key.starts_with("\\") or is_drive(plain_path(key).cut('/').0)
}

fn is_drive(key: Str) -> Bool { key.bytes is ['a'..='z', ':'] }

// Gives a path one key, whether or not it begins with where a Mac or Windows mounts its volume.
// The top of the volume gets the key "".
pub fn within_volume(path: Name, volume: Name) -> Name {
  (drive, rest) = path.key.cut('/')
  if is_drive(drive) { return Name { ..path, key: rest else "" } }

  Name { ..path, key: below_mount(path.key, volume) else path.key }
}

// Whether the path begins with /Volumes/ and a name that isn't the volume's. Without the first
// slash, as `written` shows, those may be folders of the volume's own.
pub fn is_on_another_volume(written: Str, path: Name, volume: Name) -> Bool {
  path.key.starts_with("volumes/")
    and below_mount(path.key, volume) is none
    and is_absolute(written)
}

// Returns what follows volumes/VOLUME.
fn below_mount(path: Str, volume: Name) -> Str? {
  from path

  if not path.starts_with("volumes/") { return none }

  (name, below) = split_mount(path, slashes: volume.key.count("/"))
  if name == volume.key { below else "" } else { none }
}

// Takes volumes/NAME/PATH, or just NAME/PATH, apart into the key of NAME and any PATH. A volume's
// name may have slashes of its own, though a card's can't.
pub fn split_mount(path: Str, slashes: Size = 0) -> (Str, Str?) {
  mounted = path.trim_prefix("volumes/")
  (first, rest) = mounted.cut('/')
  var name = first, below = rest
  for _ in 0..slashes {
    (part, further) = (below else break).cut('/')
    name = mounted[..name.size + 1 + part.size]
    below = further
  }

  (key_of_part(name), below)
}

// The rule for spaces in a path. Its key has none at either end, but keeps those in the middle,
// since "a /b" and "a/b" can be two files. So a part that's cut from a key may begin or end with a
// space, and has to lose it before it's compared with anything that was written by itself.
fn key_of_part(part: Str) -> Str { part.trim() }

pub fn file_name(path: Str) -> Str { path.cut_last('/').1 else path }

// Returns the key of each folder that the path is below, ending with "" for the top.
pub fn folders_of(path: Str) -> List<Str> {
  var found = List<Str>(), inner = path
  while not inner.is_empty() {
    inner = if inner.cut_last('/') is (outer, some(_)) { outer } else { "" }
    found.push(key_of_part(inner))
  }

  found
}

// The key that `folders_of` gives this path. Its own may have been cut from a longer one, by
// `within_volume`.
pub fn folder_key(path: Name) -> Str { key_of_part(path.key) }

// Returns the key of each folder's own name.
pub fn folder_names(path: Str) -> List<Str> {
  (folders, some(_)) = path.cut_last('/') else return []
  folders.split('/').map(name => key_of_part(name))
}

// Whether the path is this ending, with any number of folders before it.
pub spec fn ends_in(path: Str, ending: Str) -> Bool {
  path.bytes.ends_with(ending.bytes)
    and (path.size == ending.size or path.bytes[path.size - ending.size - 1] == '/')
}

// Returns the path, and then what's left as each of its folders is dropped from the front.
pub fn endings(path: Str) -> List<Str> {
  claim every ending in result { ends_in(path, ending) }

  var found: List<Str> = [path], ending = path
  while ending.cut('/').1 is some(rest) {
    ending = rest
    found.push(rest)
  }

  found
}

// Returns this part of the path's key as a path by itself, spelled as the whole one is.
pub fn ending_of(path: Name, part: Str) -> Name {
  claim result.key == part.trim()

  shown = path.shown.split('/').list().last_items(part.count("/") + 1).join("/")
  Name { key: key_of_part(part), shown: shown.trim() }
}

test "spellings of one name have one key" {
  expect Name(" Shuttle 1 ") == Name { key: "shuttle 1", shown: "Shuttle 1" }
  expect Name("CAFÉ").key == Name("cafe\u{301}").key
  expect Name("A001").key != Name("A0001").key
}

test "spellings of one path have one key" {
  spelling = each("Clips/A.mov", `CLIPS\a.MOV`, "/clips//a.mov", " ./clips/./a.mov ")
  expect read_path(spelling)?.key == "clips/a.mov"
}

test "a path has to name a file plainly" {
  expect read_path(each("", " ", "/", "./", "clips/../a.mov")) is none
}

test "only its own volume's mount point is left out of a path's key" {
  path = read_path("/Volumes/A001/a.mov") else panic("that's a path")
  expect within_volume(path, Name("a001")) == Name { key: "a.mov", shown: "Volumes/A001/a.mov" }
  expect within_volume(path, Name(each("A", "Media"))) == path
}

test "a volume's name in its mount point may have slashes, and spaces at either end" {
  path = read_path("/Volumes/ A/B /x") else panic("that's a path")
  expect within_volume(path, Name("A/B")).key == "x"
  expect within_volume(path, Name("A")).key == "b /x"
  expect within_volume(path, Name("A/B /x")).key == ""
  expect within_volume(path, Name(each("A/B/x", "A/B /x/y"))) == path
}

test "a space in the middle of a path is kept, but not at the end of a folder's key or name" {
  path = read_path("a / b /c") else panic("that's a path")
  expect path.key == "a / b /c"
  expect folders_of(path.key) == ["a / b", "a", ""] and folder_names(path.key) == ["a", "b"]
}
