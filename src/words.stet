// Turns a word that the designer types into pairs of the family's letters.
import unicode
import ./family { Family, PairId }

// Returns each pair of neighbors. A character that has no letter still keeps its neighbors apart.
pub fn pairs(within: Family, word: Str) -> List<PairId> {
  var found = List<PairId>(), previous: u32? = none
  for char in chars_of(within, word) {
    current = letter_for(within, char)
    if (previous, current) is (some(first), some(second)) { found.push(PairId { first, second }) }
    previous = current
  }

  found
}

pub fn missing_chars(within: Family, word: Str) -> List<Char> {
  Set.of(chars_of(within, word).filter(char => letter_for(within, char) is none)).keys()
}

// Returns the characters for which some weight would set another letter than `pairs` has.
pub fn disputed_chars(within: Family, word: Str) -> List<Char> {
  claim every char: Char {
    result.has(char) == (chars_of(within, word).has(char) and within.disputed.has(char))
  }

  claim result.all_distinct(char => char)

  Set.of(chars_of(within, word).filter(char => within.disputed.has(char))).keys()
}

fn chars_of(within: Family, word: Str) -> List<Char> {
  var chars = List<Char>()
  for cluster in unicode.graphemes(word) { chars.append(join_accents(within, cluster)) }
  chars
}

// Joins accents to their letter, unless the family only has them apart.
fn join_accents(within: Family, cluster: Str) -> List<Char> {
  typed = cluster.char_list()
  joined = unicode.nfc(cluster).char_list()

  // Normalizing also splits some letters and replaces others, such as the ohm sign by omega.
  if joined.size >= typed.size { return typed }
  if has_letters(within, typed) and not has_letters(within, joined) { typed } else { joined }
}

fn has_letters(within: Family, chars: [Char]) -> Bool {
  chars.all(char => letter_for(within, char) is not none)
}

// The font's own Unicode values decide. A letter that has none goes by its name.
fn letter_for(within: Family, char: Char) -> u32? {
  if within.letter_by_char.get(char) is some(name) { return within.position(name) }
  for name in usual_names(char) {
    if within.position(name) is some(found) and not within.encoded.has(name) { return found }
  }

  none
}

fn usual_names(char: Char) -> List<Text> {
  var names: List<Text> = ["{char}"]
  if standard_name(char) is some(name) { names.push(name) }
  if unicode.nfd("{char}").char_list() is [base, mark] and accent_name(mark) is some(accent) {
    names.push("{base}{accent}")
  }

  digits = Int(char).hex(4).upper_ascii()
  names.push(if digits.size == 4 { "uni{digits}" } else { "u{digits}" })
  names
}

table accent_name(mark: Char) -> Str? {
  '\u{300}' => "grave"
  '\u{301}' => "acute"
  '\u{302}' => "circumflex"
  '\u{303}' => "tilde"
  '\u{304}' => "macron"
  '\u{306}' => "breve"
  '\u{307}' => "dotaccent"
  '\u{308}' => "dieresis"
  '\u{30a}' => "ring"
  '\u{30b}' => "hungarumlaut"
  '\u{30c}' => "caron"
  '\u{327}' => "cedilla"
  '\u{328}' => "ogonek"
  else      => none
}

table standard_name(char: Char) -> Str? {
  ' '  => "space"
  '!'  => "exclam"
  '"'  => "quotedbl"
  '#'  => "numbersign"
  '$'  => "dollar"
  '%'  => "percent"
  '&'  => "ampersand"
  '\'' => "quotesingle"
  '('  => "parenleft"
  ')'  => "parenright"
  '*'  => "asterisk"
  '+'  => "plus"
  ','  => "comma"
  '-'  => "hyphen"
  '.'  => "period"
  '/'  => "slash"
  '0'  => "zero"
  '1'  => "one"
  '2'  => "two"
  '3'  => "three"
  '4'  => "four"
  '5'  => "five"
  '6'  => "six"
  '7'  => "seven"
  '8'  => "eight"
  '9'  => "nine"
  ':'  => "colon"
  ';'  => "semicolon"
  '<'  => "less"
  '='  => "equal"
  '>'  => "greater"
  '?'  => "question"
  '@'  => "at"
  '['  => "bracketleft"
  '\\' => "backslash"
  ']'  => "bracketright"
  '^'  => "asciicircum"
  '_'  => "underscore"
  '`'  => "grave"
  '{'  => "braceleft"
  '|'  => "bar"
  '}'  => "braceright"
  '~'  => "asciitilde"
  '¡'  => "exclamdown"
  '¢'  => "cent"
  '£'  => "sterling"
  '¥'  => "yen"
  '©'  => "copyright"
  '«'  => "guillemotleft"
  '®'  => "registered"
  '°'  => "degree"
  '»'  => "guillemotright"
  '¿'  => "questiondown"
  'Æ'  => "AE"
  'Ð'  => "Eth"
  'Ø'  => "Oslash"
  'Þ'  => "Thorn"
  'ß'  => "germandbls"
  'æ'  => "ae"
  'ð'  => "eth"
  'ø'  => "oslash"
  'þ'  => "thorn"
  'Đ'  => "Dcroat"
  'đ'  => "dcroat"
  'Ģ'  => "Gcommaaccent"
  'ģ'  => "gcommaaccent"
  'ı'  => "dotlessi"
  'Ķ'  => "Kcommaaccent"
  'ķ'  => "kcommaaccent"
  'Ļ'  => "Lcommaaccent"
  'ļ'  => "lcommaaccent"
  'Ł'  => "Lslash"
  'ł'  => "lslash"
  'Ņ'  => "Ncommaaccent"
  'ņ'  => "ncommaaccent"
  'Œ'  => "OE"
  'œ'  => "oe"
  'Ŗ'  => "Rcommaaccent"
  'ŗ'  => "rcommaaccent"
  'Ș'  => "Scommaaccent"
  'ș'  => "scommaaccent"
  'Ț'  => "Tcommaaccent"
  'ț'  => "tcommaaccent"
  '–'  => "endash"
  '—'  => "emdash"
  '‘'  => "quoteleft"
  '’'  => "quoteright"
  '‚'  => "quotesinglbase"
  '“'  => "quotedblleft"
  '”'  => "quotedblright"
  '„'  => "quotedblbase"
  '…'  => "ellipsis"
  '‹'  => "guilsinglleft"
  '›'  => "guilsinglright"
  '€'  => "Euro"
  '™'  => "trademark"
  else => none
}
