// Reads a Media Hash List as the rows that a CSV listing or manifest would have, so that one set of
// rules reads the cells of both.
import time
import unicode
import ./checksums { Algorithm }
import ./names { Name }
import ./sheets { BadInput, Row, Sheet }
import ./tags

// Both take a sheet's name, which is its path in the shoot's folder.
pub fn is_hash_list(name: Str) -> Bool {
  (name.starts_with("cards/") or name.starts_with("backups/"))
    and name.lower_ascii().ends_with(".mhl")
}

pub fn is_chain_file(name: Str) -> Bool {
  names.file_name(name).equals_no_case_ascii("ascmhl_chain.xml")
}

// A listing's rows are read for their `card`, and a manifest's for their `volume`.
const headings: List<Text> = [
  "card", "volume", "path", "size", "checksum", "status", "time", "renamed_from",
]

// Calls `handle` for each `hash` element.
pub fn each_row(list: Sheet, handle: fn(Row) fails BadInput) fails BadInput {
  // It reads to the end, and each `hash` that it reads is made into a Row.
  claim if succeeds { last tags.Reader.next returned none }
  claim if succeeds { Reader.read_hash.calls.size == Sheet.row_at.calls.size }

  place = place_of(list.name)
    else fail list.mistake(1, "a hash list has to be below cards/CARD/ or backups/VOLUME/")
  var reader = Reader(list, place.is_listing)
  version = reader.read_root()
  while reader.next() is some(event) {
    if event is :open and reader.name() == "hash" {
      hash = reader.read_hash()
      cells = hash.cells(version, place) catch BadHash(bad) {
        fail list.mistake(hash.line, bad.message)
      }

      handle(list.row_at(hash.line, headings, cells))
    }
  }
}

// Returns the card or the volume that a list is below.
pub fn owner_of(name: Str) -> Name? { Name((try place_of(name)).owner) }

// `owner` is the card or the volume, and `folders` lead from its top to where the paths start.
data Place { is_listing: Bool, owner: Str, folders: List<Str> }

fn place_of(name: Str) -> Place? {
  var folders = name.split('/').list()
  _ = folders.pop()
  if folders.last() is some(own) and Name(own).key == "ascmhl" { _ = folders.pop() }

  [top, owner, ..] = folders else return none
  Place { is_listing: top == "cards", owner, folders: folders[2..] }
}

// The element that has a row's path.
table Version | major: Str | path: Str {
  one         | "1"        | "file"
  two         | "2"        | "path"
}

table algorithm_in(version: Version, element: Str) -> Algorithm? {
  _    | "md5"        => :md5
  _    | "sha1"       => :sha1
  :one | "xxhash64be" => :xxh64
  :two | "xxh64"      => :xxh64
  :two | "xxh3"       => :xxh3
  :two | "xxh128"     => :xxh128
  _    | _            => none
}

type Reader { list: read Sheet, is_listing: Bool, events: tags.Reader }

fn Reader.new(list: Sheet, is_listing: Bool) -> Reader {
  events = tags.Reader(list.text) catch e { fail list.mistake(e.line, e.message) }
  Reader { list, is_listing, events }
}

fn Reader.name(self) -> Str { @events.name }
fn Reader.mistake(self, message: Str) -> BadInput { @list.mistake(@events.line, message) }

fn Reader.next(edit self) -> tags.Event? {
  event = @events.next() catch e { fail @list.mistake(e.line, e.message) }
  if @is_listing and event is some(:open) and @name() == "hashlistreference" {
    fail @mistake("this listing refers to another hash list, so it may be partial")
  }

  event
}

fn Reader.read_root(edit self) -> Version {
  if @next() is not some(:open) or @name() != "hashlist" {
    fail @mistake("the root element isn't hashlist")
  }

  written = @events.attribute("version") else ""
  (major, minor) = written.cut('.')
  is_numbered = (minor else "").split('.').all(part => part.parse_digits(10) is not none)
  Version.all.first_where(version => is_numbered and version.major == major)
    else fail @mistake("the version \"{written}\" isn't 1.x or 2.x")
}

// A `hash` element. `actions` and `dates` have its `action` and `hashdate` attributes, at any
// depth.
data Hash {
  line: Int,
  children: List<Child> = [],
  actions: List<Text> = [],
  dates: List<Text> = [],
}

data Child { name: Text, size: Text, text: Text = "" }

// Reads from a `hash` element's start tag to its end tag.
fn Reader.read_hash(edit self) -> Hash {
  depth = @events.depth()
  var hash = Hash { line: @events.line }
  @add_attributes(edit hash)
  while @next() is some(event) and @events.depth() >= depth {
    is_in_child = @events.depth() == depth + 1
    match event {
      :open => {
        if @name() == "hash" { fail @mistake("this hash is inside another") }

        @add_attributes(edit hash)
        if is_in_child {
          hash.children.push(Child { name: @name(), size: @events.attribute("size") else "" })
        }
      }
      :text => if is_in_child { hash.children[hash.children.size - 1].text.add(@events.text) }
      :close => {}
    }
  }

  hash
}

fn Reader.add_attributes(self, edit hash: Hash) {
  for attribute in @events.attributes {
    if attribute.name == "action" { hash.actions.push(attribute.value) }
    if attribute.name == "hashdate" { hash.dates.push(attribute.value) }
  }
}

data BadHash { message: Text }

// Returns a cell for each of the headings.
fn Hash.cells(self, version: Version, place: Place) -> List<Text> {
  path = @child(version.path)
  (size, written, old_path) = match version {
    :one => (@text_of("size"), @text_of("hashdate"), "")
    :two => (path?.size else "", @latest_date(), @text_of("previousPath"))
  }

  status = @status()
  if place.is_listing and status == "failed" {
    fail BadHash { message: "this file failed its check, so the listing may be wrong" }
  }

  [
    place.owner,
    place.owner,
    place.path_to(path?.text else ""),
    size,
    @checksums(version),
    status,
    written,
    place.path_to(old_path),
  ]
}

fn Hash.child(self, name: Str) -> read Child? {
  if @children.count(child => child.name == name) > 1 {
    fail BadHash { message: "there are two {name} elements" }
  }

  @children.first_where(child => child.name == name)
}

fn Hash.text_of(self, name: Str) -> Str { @child(name)?.text else "" }

fn Hash.status(self) -> Str {
  for action in @actions {
    if action != "original" and action != "verified" and action != "failed" {
      fail BadHash { message: "the action \"{action}\" isn't original, verified or failed" }
    }
  }

  if @actions.has("failed") { return "failed" }
  if @actions.has("verified") { "verified" } else { "unverified" }
}

// One that can't be read may be the latest, so it's the one that's passed on, to be refused.
fn Hash.latest_date(self) -> Str {
  dates = @dates.map(date => date.trim()).filter(date => not names.looks_blank(date))
  dates.first_where(date => time.parse(date) is none)
    else dates.max_by(date => time.parse(date) else panic("each was read"))
    else ""
}

fn Hash.checksums(self, version: Version) -> Text {
  var words = List<Text>()
  for child in @children {
    algorithm = algorithm_in(version, child.name) else continue
    digest = unicode.trim(child.text)
    if names.looks_blank(digest) { continue }

    // In the cell, a colon would begin another checksum.
    if digest.has(':') {
      fail BadHash { message: "the {child.name} \"{digest}\" isn't a hex digest" }
    }

    words.push("{algorithm.name}:{digest}")
  }

  words.join(" ")
}

// A path that's blank, or names no file, is left as it is, or it would come to name the folder.
fn Place.path_to(self, written: Str) -> Text {
  path = unicode.trim(written)
  if names.is_absolute(path) { fail BadHash { message: "the path \"{path}\" is absolute" } }
  if names.read_path(path) is none { return path }

  (@folders + [path]).join("/")
}
