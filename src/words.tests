import ./family { Glyph }

fn named(names: Str) -> Family { Family.new([], names.words().map(name => Glyph { name })) }

fn spelled(within: Family, word: Str) -> Text {
  pairs(within, word).map(id => "{within.pair(id)}").join(", ")
}

test "a word's pairs are in its order, with repeats" {
  expect spelled(named("a b n"), "banana") == "b a, a n, n a, a n, n a"
  expect spelled(named("a b n"), each("", "a")) == ""
}

test "letters are found by their usual names" {
  letters = named("T adieresis comma space uni042F u1F600")
  expect spelled(letters, "Tä, Я😀")
    == "T adieresis, adieresis comma, comma space, space uni042F, uni042F u1F600"
  expect spelled(letters, "Ta\u{308}") == "T adieresis"
}

test "the font's Unicode values beat its names" {
  letters = Family.new(
    [],
    [
      Glyph { name: "a" },
      Glyph { name: "a.alt", chars: ['a'] },
      Glyph { name: "b", chars: ['\u{2126}'] },
    ],
  )
  expect spelled(letters, "a\u{2126}") == "a.alt b"
  expect missing_chars(letters, "ab") == ['b']
}

test "a missing letter doesn't make a pair of its neighbors" {
  expect spelled(named("T o"), "TßoßTo") == "T o"
  expect missing_chars(named("T o"), "TßoßTo") == ['ß']
}

test "a letter isn't split in two because a vowel sign follows it" {
  // Bengali yya, which Unicode normalizes to ya and a nukta.
  expect spelled(named("uni09DF uni09BE uni09AF uni09BC"), "\u{9df}\u{9be}") == "uni09DF uni09BE"
}

test "a letter and an accent aren't joined into one that the family lacks" {
  expect spelled(named("T a uni0301"), "Ta\u{301}") == "T a, a uni0301"
}
