import ./fixtures { glyph_of }

fn named(names: Str) -> Family { Family.new([], names.words().map(name => glyph_of(name))) }

fn spelled(within: Family, word: Str) -> Text {
  pairs(within, word).map(id => "{within.pair(id)}").join(", ")
}

test "a word's pairs are in its order, with repeats" {
  expect spelled(named("a b n"), "banana") == "b a, a n, n a, a n, n a"
  expect spelled(named("a b n"), each("", "a")) == ""
}

test "letters are found by their usual names" {
  letters = named("T adieresis comma space uni042F u1F600")
  expect spelled(letters, "Tä, Я😀")
    == "T adieresis, adieresis comma, comma space, space uni042F, uni042F u1F600"
  expect spelled(letters, "Ta\u{308}") == "T adieresis"
}

fn signs_and_comma_accents() -> List<(Text, Text)> {
  var all: List<(Text, Text)> = [
    (",", "comma"),
    ("€", "Euro"),
    ("£", "sterling"),
    ("¢", "cent"),
    ("¥", "yen"),
    ("°", "degree"),
    ("©", "copyright"),
    ("®", "registered"),
    ("™", "trademark"),
    ("\u{111}", "dcroat"),
    ("\u{110}", "Dcroat"),
  ]

  // Unicode calls the comma under most of these a cedilla.
  for base in "gklnrstGKLNRST".chars {
    mark = if base is 's' | 't' | 'S' | 'T' { '\u{326}' } else { '\u{327}' }
    all.push((unicode.nfc("{base}{mark}"), "{base}commaaccent"))
  }

  all
}

test "a usual name ranks below a Unicode value and the character itself, and above a uni name" {
  for (typed, usual) in signs_and_comma_accents() {
    char = typed.char_list()[0]
    ranked = [
      glyph_of("other", "{char}"),
      glyph_of(typed),
      glyph_of(usual),
      glyph_of("uni{Int(char).hex(4).upper_ascii()}"),
    ]

    for at, best in ranked {
      expect spelled(Family.new([], ranked[at..]), typed + typed) == "{best.name} {best.name}"
    }

    expect missing_chars(Family.new([], [glyph_of(usual, "x")]), typed) == [char]
  }
}

test "a comma accent can still be called a cedilla, but a cedilla isn't taken for a comma" {
  expect spelled(named("gcedilla kcedilla kcommaaccent"), "ģķ") == "gcedilla kcommaaccent"
  expect missing_chars(named("scommaaccent tcommaaccent"), "şţ") == ['ş', 'ţ']
}

test "the font's Unicode values beat its names" {
  letters = Family.new([], [glyph_of("a"), glyph_of("a.alt", "a"), glyph_of("b", "\u{2126}")])
  expect spelled(letters, "a\u{2126}") == "a.alt b"
  expect missing_chars(letters, "ab") == ['b']
}

test "a missing letter doesn't make a pair of its neighbors" {
  expect spelled(named("T o"), "TßoßTo") == "T o"
  expect missing_chars(named("T o"), "TßoßTo") == ['ß']
}

test "a letter isn't split in two because a vowel sign follows it" {
  // Bengali yya, which Unicode normalizes to ya and a nukta.
  expect spelled(named("uni09DF uni09BE uni09AF uni09BC"), "\u{9df}\u{9be}") == "uni09DF uni09BE"
}

test "a letter and an accent aren't joined into one that the family lacks" {
  expect spelled(named("T a uni0301"), "Ta\u{301}") == "T a, a uni0301"
}

test "a family that has just a word's characters spells it as it was typed" (choices: List<u8>) {
  // Normalizing would join, split, replace or reorder some of these. None join into another of
  // them.
  chars = "aé\u{301}\u{323}\u{344}\u{2126}\u{9df}\u{9be}\u{fb2a}\u{5b8}\u{1100}\u{1161}".char_list()
  typed = choices.first_items(8).map(choice => chars[choice % chars.size])
  letters = Family.new([], typed.map(char => glyph_of("{char}", "{char}")))
  word = typed.map(char => "{char}").join("")
  expect missing_chars(letters, word).is_empty()
  expect spelled(letters, word)
    == List.filled_by(max(typed.size - 1, 0), at => "{typed[at]} {typed[at + 1]}").join(", ")
}
