// Reads the values of an XML property list. Each call fails if the value is of another kind.
import ./xml_tree { Element }

// Returns the one value that a file's root element holds.
pub fn top(root: Element) -> read Element {
  if root.name != "plist" or root.children.size != 1 {
    fail root.invalid("expected a <plist> with one value")
  }

  root.children[0]
}

pub data Entry { key: Str, key_element: read Element, value: read Element }

pub fn dict(value: Element) -> List<Entry> {
  var entries = List<Entry>(), keys = Set<Text>()
  for chunk in items(value, "dict").chunks(2) {
    key = text_of(chunk[0], "key")
    if chunk.size == 1 or chunk[1].name == "key" { fail chunk[0].invalid("{key} has no value") }
    if keys.has(key) { fail chunk[0].invalid("{key} is given twice") }
    keys.add(key)
    entries.push(Entry { key, key_element: chunk[0], value: chunk[1] })
  }

  entries
}

pub fn lookup(value: Element, key: Str) -> read Element? {
  for entry in dict(value) {
    if entry.key == key { return entry.value }
  }

  none
}

pub fn array(value: Element) -> [Element] { items(value, "array") }

pub fn string(value: Element) -> Str { text_of(value, "string") }

pub fn number(value: Element) -> F64 {
  if value.name is "integer" | "real"
      and value.children.is_empty()
      and value.text.trim().to_float() is some(parsed)
      and parsed.is_finite() {
    return parsed
  }

  fail value.invalid("expected a number")
}

fn items(value: Element, kind: Str) -> [Element] {
  if value.name != kind { fail value.invalid("expected <{kind}>") }
  if not value.text.is_blank() { fail value.invalid("this <{kind}> has stray text in it") }
  value.children
}

fn text_of(value: Element, kind: Str) -> Str {
  if value.name != kind or not value.children.is_empty() { fail value.invalid("expected <{kind}>") }
  value.text
}
