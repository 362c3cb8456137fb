// Reads the XML that a UFO's files are written in. A DOCTYPE is skipped, and can't define entities.
import scan { Scanner }

pub data Element {
  name: Text,
  // Where it starts in the file, in bytes.
  offset: Size,
  attributes: List<(Text, Text)> = [],
  children: List<Element> = [],
  // All the text that's directly inside it.
  text: Text = "",
}

pub data Invalid { message: Text, offset: Size }

const name_ends = ascii_set(" \t\r\n<>/=\"'&")
const markup_starts = ascii_set("<&")

pub fn Element.attribute(self, name: Str) -> Text? {
  @attributes.first_where(attribute => attribute.0 == name).map(attribute => attribute.1)
}

pub fn Element.invalid(self, message: Str) -> Invalid { Invalid { message, offset: @offset } }

fn invalid_here(input: Scanner, message: Str) -> Invalid {
  Invalid { message, offset: input.offset() }
}

// Returns the root element.
pub fn parse(source: Str) -> Element {
  var input = scan.new(source)
  _ = input.eat("\u{feff}")
  skip_asides(edit input)
  if input.eat("<!DOCTYPE") { _ = read_through(edit input, ">") }
  skip_asides(edit input)
  root = read_element(edit input) catch TooDeep(_) {
    fail invalid_here(input, "the elements are nested too deeply")
  }

  skip_asides(edit input)
  if not input.is_at_end() { fail invalid_here(input, "expected the end of the file") }
  root
}

fn read_element(edit input: Scanner) -> Element {
  max_depth 200

  offset = input.offset()
  read_token(edit input, "<")
  var element = Element { name: read_name(edit input), offset }
  while not input.eat_token(">") {
    if input.eat_token("/>") { return element }
    element.attributes.push(read_attribute(edit input))
  }

  loop {
    element.text.add(input.eat_until_one_of(markup_starts))
    if input.is_at_end() { fail element.invalid("<{element.name}> is never closed") }
    if input.eat("</") { break }
    if input.eat("&") {
      element.text.push_char(read_entity(edit input))
    } else if input.eat("<![CDATA[") {
      element.text.add(read_through(edit input, "]]>"))
    } else if not skip_aside(edit input) {
      element.children.push(read_element(edit input))
    }
  }

  if read_name(edit input) != element.name {
    fail invalid_here(input, "expected </{element.name}>")
  }

  read_token(edit input, ">")
  element
}

fn read_attribute(edit input: Scanner) -> (Text, Text) {
  name = read_name(edit input)
  read_token(edit input, "=")
  _ = input.skip_to_token()
  quote = input.next()
  if quote is not some('"' | '\'') { fail invalid_here(input, "expected a quoted value") }

  var value = ""
  loop {
    char = input.next() else fail invalid_here(input, "the value of {name} is never closed")
    if char == quote { return (name, value) }
    value.push_char(if char == '&' { read_entity(edit input) } else { char })
  }
}

fn read_name(edit input: Scanner) -> Text {
  name = input.eat_until_one_of(name_ends)
  if name.is_empty() { fail invalid_here(input, "expected a name") }
  name
}

fn read_token(edit input: Scanner, token: Str) {
  if not input.eat_token(token) { fail invalid_here(input, "expected {token}") }
}

// Consumes up to and including `end`, and returns what came before it.
fn read_through(edit input: Scanner, end: Str) -> Text {
  offset = input.offset()
  text = input.eat_until_text(end)
  if not input.eat(end) { fail Invalid { message: "expected {end}", offset } }
  text
}

fn read_entity(edit input: Scanner) -> Char {
  offset = input.offset()
  entity(read_through(edit input, ";"))
    else fail Invalid { message: "unknown entity after &", offset }
}

fn entity(name: Str) -> Char? {
  if name.strip_prefix("#x") is some(digits) { return char_from_digits(digits, 16) }
  if name.strip_prefix("#") is some(digits) { return char_from_digits(digits, 10) }
  match name {
    "amp" => '&'
    "apos" => '\''
    "gt" => '>'
    "lt" => '<'
    "quot" => '"'
    else => none
  }
}

pub fn char_from_digits(digits: Str, radix: Int) -> Char? {
  Char.of(try u32.of(try digits.parse_digits(radix)))
}

// Skips a comment or a processing instruction, and returns whether there was one.
fn skip_aside(edit input: Scanner) -> Bool {
  end = if input.eat("<!--") { "-->" } else if input.eat("<?") { "?>" } else { return false }
  _ = read_through(edit input, end)
  true
}

fn skip_asides(edit input: Scanner) {
  while input.skip_to_token() is not none and skip_aside(edit input) {}
}
