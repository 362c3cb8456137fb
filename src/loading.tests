import io
import system { FakeDisk }
import ./fixtures { glyph_of, weight_of, wide_weights }
import ./ufo_writer { info_entries, write_file, write_glyphs, write_ufo, write_weight }
import ./words

with Fs, Disk, FileInfo, FileControl = FakeDisk.new()

pub fn loaded_names(sources: [Path]) -> List<Text> {
  load(sources).weights.map(weight => weight.name)
}

pub fn refusal(source: Path) -> Text {
  _ = load([source]) catch ufo.Unusable(problem) { return problem.message }
  panic("it was accepted")
}

test "each weight's groups and rules come back as they were written" (seed: u32) {
  var weights = wide_weights(seed)

  // @T may be in a group, or be a group's name, but a rule can't name it as a letter.
  for at, edit weight in weights {
    refused = weight.rules.keys().filter(rule => [rule.first, rule.second].has(:letter("@T")))
    if refused.is_empty() { continue }
    write_weight("refused/{at}.ufo", weight, seed: seed)
    expect refusal("refused/{at}.ufo").contains(": @T looks like a group")
    weight.rules.retain((rule, _) => not refused.has(rule))
  }

  // The folders' names are in the opposite order to the weights.
  for at, weight in weights {
    write_weight("fonts/{9 - at}.ufo", weight, 100 * (at + 1), seed +% u32(at))
  }

  loaded = load(["fonts"]).weights
  expect loaded.map(weight => weight.name) == weights.map(weight => weight.name)
  for at, weight in weights {
    expect loaded[at].first_groups.group_of == weight.first_groups.group_of
    expect loaded[at].second_groups.group_of == weight.second_groups.group_of
    expect loaded[at].rules == weight.rules
  }
}

test "a folder's weights go from light to bold, and those that are named keep their order" {
  write_ufo("fonts/B.ufo", info_entries("Bold", 700))
  write_ufo("fonts/L.ufo", info_entries("Light", 300))
  write_ufo("fonts/Text.ufo")
  write_file("fonts/._B.ufo", "")
  expect loaded_names(["fonts"]) == ["Light", "Text", "Bold"]
  expect loaded_names(["fonts/B.ufo", "fonts/Text.ufo/"]) == ["Bold", "Text"]
}

// Returns the letter that a designer gets by typing this character.
fn typed_letter(within: Family, char: Char) -> Text? {
  words.pairs(within, "{char}{char}").first().map(id => within.pair(id).first)
}

test "a letter can be typed though only a later weight gives it a Unicode value" {
  write_glyphs("fonts/A.ufo", [glyph_of("Te-cy")])
  write_glyphs("fonts/B.ufo", [glyph_of("Te-cy", "\u{422}")])
  expect typed_letter(load(["fonts"]), '\u{422}') == "Te-cy"
}

test "a letter that shares its Unicode value doesn't go by its name" {
  write_glyphs("A.ufo", ["Alpha", "A"].map(name => glyph_of(name, "\u{391}")))
  expect typed_letter(load(["A.ufo"]), 'A') is none
}

test "each Unicode value counts, whichever weight gives it and whichever letters share it" {
  var drawn = List<Glyph>()
  for name in ["a", "b", "a", "b"] { drawn.push(glyph_of(name, each("", "a", "b", "ba"))) }

  write_glyphs("fonts/A.ufo", drawn[..2])
  write_glyphs("fonts/B.ufo", drawn[2..])
  loaded = load(["fonts"])
  for char in ['a', 'b'] {
    found = typed_letter(loaded, char)
    if drawn.first_where(glyph => glyph.chars.has(char)) is some(first) {
      expect found == first.name
    } else if drawn.any(glyph => glyph.name == "{char}" and glyph.chars.size > 0) {
      expect found is none
    } else {
      expect found == "{char}"
    }
  }
}

test "a file that can't be opened stops the load, whichever it is" {
  for name in ["A", "B"] {
    write_weight("fonts/{name}.ufo", weight_of("@T @o -8", name))
  }

  expect loaded_names(["fonts"]) == ["A", "B"]
  for path in Fs.files.keys() {
    Fs.denied = [path]
    expect load(["fonts"]) fails io.Error { reason: :denied, .. }
  }
}
