// Names and paths as people and backup tools spell them.
import unicode

// The name of a card, a clip, a volume or a device, or the path of a file. Two spellings mean the
// same thing if they have the same `key`.
pub data Name { key: Text, shown: Text }

// Ignores case, the spaces at either end and how accents are encoded, as most drives do.
pub fn Name.new(text: Str) -> Name {
  Name { key: unicode.name_key(text), shown: unicode.trim(text) }
}

// Reads a path with either kind of slash. Returns none if it names no file, or goes through "..",
// which would give one file two keys.
pub fn read_path(text: Str) -> Name? {
  slashed = unicode.trim(text).replace("\\", "/")
  parts = slashed.split('/').filter(part => part != "" and part != ".")
  if parts.is_empty() or parts.has("..") { return none }

  Name(parts.join("/"))
}

test "spellings of one name have one key" {
  expect Name(" Shuttle 1 ") == Name { key: "shuttle 1", shown: "Shuttle 1" }
  expect Name("CAFÉ").key == Name("cafe\u{301}").key
  expect Name("A001").key != Name("A0001").key
}

test "spellings of one path have one key" {
  spelling = each("Clips/A.mov", `CLIPS\a.MOV`, "/clips//a.mov", " ./clips/./a.mov ")
  expect read_path(spelling)?.key == "clips/a.mov"
}

test "a path has to name a file plainly" {
  expect read_path(each("", " ", "/", "./", "clips/../a.mov")) is none
}
