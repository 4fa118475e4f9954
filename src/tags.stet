// Reads XML as a series of tags and texts, and refuses any that isn't well formed. What the
// declaration and the DOCTYPE say isn't checked, and nor is whether a prefix was declared.
import scan

pub type Event = open | text | close

// Names come without their prefixes, and attributes without the declarations of those.
pub data Attribute { name: Str, value: Text }

// `name`, `attributes` and `line` are those of the latest start tag. An element's text may come in
// several pieces. `unclosed` has the full name of each element that the reader is in.
pub type Reader {
  pub readonly name: Str = "",
  pub readonly attributes: List<Attribute> = [],
  pub readonly line: Int = 1,
  pub readonly text: Text = "",
  input: scan.Scanner,
  lines: scan.LineIndex,
  unclosed: List<Str> = [],
  is_empty_tag: Bool = false,
  has_root: Bool = false,
}

const spaces = ascii_set(" \t\r\n")
const reference_chars = ascii_set_where(c => c is 'a'..='z' | 'A'..='Z' | '0'..='9' | '#')

pub fn Reader.new(document: Str) -> Reader fails scan.ParseError {
  var input = scan.new(document)
  _ = input.eat_chars_while(is_allowed)
  if not input.is_at_end() { fail input.error("XML doesn't allow this character") }

  input = scan.new(document)
  _ = input.eat("\u{feff}")
  Reader { input, lines: scan.LineIndex(document) }
}

// How many elements the reader is in. That includes one that has just been opened.
pub fn Reader.depth(self) -> Size { @unclosed.size }

pub fn Reader.attribute(self, name: Str) -> Str? {
  (try @attributes.first_where(attribute => attribute.name == name)).value
}

// Returns none at the end of the document.
pub fn Reader.next(edit self) -> Event? fails scan.ParseError {
  // A document that's cut short is never taken for a whole one.
  claim if succeeds and result is none { @input.is_at_end() and @has_root and @unclosed.is_empty() }

  if @is_empty_tag {
    @is_empty_tag = false
    _ = @unclosed.pop()
    return :close
  }

  @skip_remarks()
  if @input.is_at_end() and @has_root and @unclosed.is_empty() { return none }

  is_tag = @input.rest.starts_with("<") and not @input.rest.starts_with("<![CDATA[")
  if @input.is_at_end() or (@unclosed.is_empty() and (@has_root or not is_tag)) {
    fail @mistake("this is outside the root element")
  }

  if not is_tag {
    @text = @read_text()
    :text
  } else if @input.eat("</") {
    @read_end_tag()
    :close
  } else {
    @read_start_tag()
    :open
  }
}

fn Reader.mistake(self, message: Str) -> scan.ParseError {
  @input.error(if @input.is_at_end() { "the document ends too soon" } else { message })
}

fn Reader.pass(edit self, mark: Str) {
  if not @input.eat(mark) { fail @mistake("a \"{mark}\" is missing") }
}

// Passes over comments, instructions and a DOCTYPE, and over spaces outside the root.
fn Reader.skip_remarks(edit self) {
  loop {
    if @unclosed.is_empty() { @input.skip_while(spaces) }

    if @input.eat("<!--") {
      _ = @input.eat_until_text("--")
      @pass("-->")
    } else if @input.eat("<?") {
      if @read_name() == "xml" and @has_root { fail @mistake("another document begins here") }

      if not @input.eat_while(spaces).is_empty() { _ = @input.eat_until_text("?>") }
      @pass("?>")
    } else if not @has_root and @input.eat("<!DOCTYPE") {
      // Its declarations could give an element attributes that aren't written on it.
      if @input.eat_until('>').has('[') { fail @mistake("a DOCTYPE can't have declarations") }

      @pass(">")
    } else {
      return
    }
  }
}

fn Reader.read_start_tag(edit self) {
  @line = @lines.line_at(@input.offset())
  @pass("<")
  name = @read_name()
  @name = without_prefix(name)
  @unclosed.push(name)
  @has_root = true

  @attributes.clear()
  var seen = Set<Str>()
  while not @input.eat_while(spaces).is_empty() and @input.peek_byte() is not some('/' | '>') {
    attribute = @read_name()
    if not seen.add(attribute) { fail @mistake("there are two {attribute} attributes") }

    value = @read_value()
    if not attribute.starts_with("xmlns:") {
      @attributes.push(Attribute { name: without_prefix(attribute), value })
    }
  }

  @is_empty_tag = @input.eat("/")
  @pass(">")
}

fn Reader.read_end_tag(edit self) {
  name = @read_name()
  if @unclosed.pop() != name { fail @mistake("</{name}> doesn't close the open element") }

  @input.skip_while(spaces)
  @pass(">")
}

fn Reader.read_name(edit self) -> Str {
  name = @input.eat_chars_while(char => {
    char is 'a'..='z' | 'A'..='Z' | '0'..='9' | '_' | ':' | '-' | '.'
      or (Int(char) > 127 and not char.is_space())
  })

  if name.bytes.first() is none | some('0'..='9' | '-' | '.') { fail @mistake("a name is missing") }

  name
}

// Reads from the end of an attribute's name to its closing quote.
fn Reader.read_value(edit self) -> Text {
  @input.skip_while(spaces)
  @pass("=")
  @input.skip_while(spaces)
  (quote, stops) = if @input.rest.starts_with("'") {
    ("'", single_stops)
  } else {
    ("\"", double_stops)
  }

  @pass(quote)
  var value = "{@input.eat_until_one_of(stops)}"
  while @input.eat("&") {
    value.push_char(@read_reference())
    value.add(@input.eat_until_one_of(stops))
  }

  @pass(quote)
  value
}

const text_stops = ascii_set("<&")
const single_stops = ascii_set("<&'")
const double_stops = ascii_set("<&\"")

fn Reader.read_text(edit self) -> Text {
  if @input.eat("&") { return "{@read_reference()}" }
  if @input.eat("<![CDATA[") {
    quoted = @input.eat_until_text("]]>")
    @pass("]]>")
    return quoted
  }

  plain = @input.eat_until_one_of(text_stops)
  if plain.contains("]]>") { fail @mistake("\"]]>\" closes nothing") }

  plain
}

// Reads what follows an ampersand.
fn Reader.read_reference(edit self) -> Char {
  name = @input.eat_while(reference_chars)
  if referenced_char(name) is some(char) and is_allowed(char) and @input.eat(";") { return char }

  fail @mistake("\"&{name}\" isn't a reference to a character")
}

fn referenced_char(name: Str) -> Char? {
  if name.strip_prefix("#") is some(number) {
    code = if number.strip_prefix("x") is some(hex) {
      hex.parse_digits(16)
    } else {
      number.parse_digits(10)
    }

    return Char.of(try u32.of(try code))
  }

  match name {
    "amp" => '&'
    "lt" => '<'
    "gt" => '>'
    "quot" => '"'
    "apos" => '\''
    else => none
  }
}

fn is_allowed(char: Char) -> Bool {
  char is '\t' | '\n' | '\r' or (Int(char) >= 32 and char is not '\u{fffe}' | '\u{ffff}')
}

fn without_prefix(name: Str) -> Str { name.cut(':').1 else name }
