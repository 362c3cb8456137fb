import file_details
import system { FakeDisk }
import ./causes
import ./fixtures { glyph_of, pair_of, rule_of, weight_of, wide_weights }
import ./redundancy
import ./ufo_writer {
  glyph_entry, group_entry, info_entries, rule_entry, write_file, write_glyphs,
  write_light_and_bold, write_plist, write_ufo, write_weight,
}
import ./words

with Fs, Disk, FileInfo, FileControl = FakeDisk.new()

fn weight_names(sources: [Path]) -> List<Text> { load(sources).weights.map(weight => weight.name) }

fn refusal(source: Path) -> Text {
  _ = load([source]) catch Unusable(problem) { return problem.message }
  panic("it was accepted")
}

fn expect_light_and_bold() {
  loaded = load(["fonts"])
  expect loaded.weights.map(weight => weight.name) == ["Light", "Bold"]
  expect loaded.flipping.map(id => loaded.pair(id)) == [pair_of("T o")]
  expect loaded.weights.map(weight => weight.spacing(pair_of("T o"))) == [-40.0, 20.0]
  expect redundancy.short_list(loaded.weights).is_empty()
}

test "groups and rules are read, and a group isn't confused with the letter that it's named for" {
  write_ufo("A.ufo")
  write_plist(
    "A.ufo/groups.plist",
    group_entry("public.kern1.T", "T")
      + group_entry("public.kern2.o", "e")
      + group_entry("caps", "T"),
  )
  write_plist(
    "A.ufo/kerning.plist",
    rule_entry("public.kern1.T", "public.kern2.o", "-12.5") + rule_entry("T", "o", "0"),
  )
  weight = load(["A.ufo"]).weights[0]
  expect weight.spacing(pair_of("T e")) == -12.5
  expect weight.rules_for(pair_of("T o")) == [rule_of("T o")]
}

test "kerning that names only letters needs no groups.plist, even beside a group with no rules" {
  write_ufo("A.ufo")
  write_plist(
    "A.ufo/kerning.plist",
    rule_entry("T", "o", "0") + each("", "<key>public.kern1.T</key><dict/>"),
  )
  expect load(["A.ufo"]).weights[0].rules.keys() == [rule_of("T o")]
}

test "a fraction in an <integer> is read as written" {
  write_ufo("A.ufo")
  write_plist("A.ufo/kerning.plist", rule_entry("T", "o", "-12.5").replace("real", "integer"))
  expect load(["A.ufo"]).weights[0].spacing(pair_of("T o")) == -12.5
}

test "each weight's groups and rules come back as they were written" (seed: u32) {
  var weights = wide_weights(seed)

  // @T may be in a group, or be a group's name, but a rule can't name it as a letter.
  for at, edit weight in weights {
    refused = weight.rules.keys().filter(rule => [rule.first, rule.second].has(:letter("@T")))
    if refused.is_empty() { continue }
    write_weight("refused/{at}.ufo", weight, seed: seed)
    expect refusal("refused/{at}.ufo").contains(": @T looks like a group")
    weight.rules.retain((rule, _) => not refused.has(rule))
  }

  // The folders' names are in the opposite order to the weights.
  for at, weight in weights {
    write_weight("fonts/{9 - at}.ufo", weight, 100 * (at + 1), seed +% u32(at))
  }

  loaded = load(["fonts"]).weights
  expect loaded.map(weight => weight.name) == weights.map(weight => weight.name)
  for at, weight in weights {
    expect loaded[at].first_groups.group_of == weight.first_groups.group_of
    expect loaded[at].second_groups.group_of == weight.second_groups.group_of
    expect loaded[at].rules == weight.rules
  }
}

test "a lost groups.plist is refused if a rule names a group, and else changes no spacing" (
  small: fixtures.SmallWeight,
) {
  weight = small.build()
  for name in ["A", "B"] {
    // This is replaced if the weight has groups.
    write_plist("fonts/{name}.ufo/groups.plist", "")
    write_weight("fonts/{name}.ufo", weight)
  }

  lost = "fonts/{each("A", "B")}.ufo/groups.plist"
  _ = Fs.files.swap_remove(lost)
  if weight.rules.any((rule, _) => "{rule}".contains("@")) {
    expect refusal("fonts") == "{lost}: is missing, but the kerning names groups"
  } else {
    for loaded in load(["fonts"]).weights {
      expect fixtures.small_pairs().all(pair => loaded.spacing(pair) == weight.spacing(pair))
    }
  }
}

test "a folder's weights go from light to bold, and those that are named keep their order" {
  write_ufo("fonts/B.ufo", info_entries("Bold", 700))
  write_ufo("fonts/L.ufo", info_entries("Light", 300))
  write_ufo("fonts/Text.ufo")
  write_file("fonts/._B.ufo", "")
  expect weight_names(["fonts"]) == ["Light", "Text", "Bold"]
  expect weight_names(["fonts/B.ufo", "fonts/Text.ufo/"]) == ["Bold", "Text"]
}

test "a zipped weight doesn't stop me from naming the others" {
  write_ufo("fonts/Light.ufo")
  write_file("fonts/{each("Bold.ufoz", "Bold.ufo.zip")}", "")
  expect weight_names(["fonts/Light.ufo"]) == ["Light"]
}

test "a zipped backup or a hidden file is skipped, unless I name it" {
  write_light_and_bold()
  for name in ["Bold.ufoz", "._Black.ufoz", "Bold.zip", "Bold.ufo.zip", ".old.zip"] {
    write_file("fonts/{name}", "")
    expect refusal("fonts/{name}").starts_with("fonts/{name}: is zipped")
  }

  expect_light_and_bold()
}

test "a zip is no backup of a folder that isn't a weight" {
  write_light_and_bold()
  for name in ["Bold.zip", "proofs.zip"] { write_file("fonts/{name}", "") }
  if each(true, false) { io.make_folders("fonts/proofs") }
  expect refusal("fonts").starts_with("fonts/proofs.zip: is zipped")
}

test "what I name isn't called zipped if it's missing, a UFO's folder or another kind of file" {
  ending = each("ufoz", "zip")
  expect load(["A.{ending}"]) fails io.Error { reason: :missing, .. }
  write_ufo("A.{ending}", info_entries("Bold", 700))
  expect weight_names(["A.{ending}"]) == ["Bold"]
  expect load(["A.{ending}/metainfo.plist"]) fails io.Error { reason: :not_folder, .. }
}

test "a UFO is a weight though its name doesn't end in .ufo, and what isn't a UFO is skipped" {
  bold = each("Bold.ufo3", "Bold", "Bold.ufoz")
  write_light_and_bold(bold)
  expect_light_and_bold()

  for name in ["{bold}.zip", "notes.txt"] { write_file("fonts/{name}", "") }
  io.make_folders("fonts/empty")
  io.make_folders("docs")
  file_details.make_symlink("../docs", "fonts/docs")
  write_ufo("fonts/old/Black.ufo")
  expect_light_and_bold()
}

test "a UFO 2 is refused, though its name doesn't end in .ufo" {
  write_light_and_bold("Bold.ufo3")
  write_ufo("fonts/Bold.ufo3", version: 2)
  expect refusal("fonts")
    == "fonts/Bold.ufo3/metainfo.plist:2: only UFO 3 can be read, so save the font as that"
}

test "an unzipped copy of a weight is another weight" {
  for bold in ["Bold.ufo", "Bold.ufo.bak"] { write_light_and_bold(bold) }
  loaded = load(["fonts"])
  expect loaded.weights.map(weight => weight.name) == ["Light", "Bold", "Bold.ufo.bak"]
  expect causes.find(loaded).map(cause => cause.flip.strip) == [[:tightens, :loosens, :loosens]]
}

test "however a UFO's name ends, it's loaded in its place, or refused if it's damaged" (
  drawn: Text,
) {
  ending = each("", ".UFO", ".ufo.bak", ".ufoz", ".ZIP", drawn.first_bytes(20))
  name = "B" + ending.replace("/", "").replace("\0", "")
  write_ufo("fonts/A.ufo", info_entries("Bold", 700))
  write_ufo("fonts/C.ufo", info_entries("Light", 300))
  is_linked = each(false, true)
  stored = if is_linked { "old/B" } else { name[..] }
  write_ufo("fonts/{stored}", info_entries("Regular", 400))
  if is_linked { file_details.make_symlink("old/B", "fonts/{name}") }
  expect weight_names(["fonts"]) == ["Light", "Regular", "Bold"]

  write_file("fonts/{stored}/metainfo.plist", "")
  expect refusal("fonts").ends_with("/metainfo.plist:1: expected <")
}

test "what has no metainfo.plist, or can't be looked into, is skipped unless it's a .ufo" {
  write_light_and_bold()
  name = each("other", "other.ufo")
  match each(0..4) {
    0 => write_file("fonts/{name}", "")
    1 => write_plist("fonts/{name}/kerning.plist", "")
    2 => {
      write_ufo("fonts/{name}")
      file_details.chmod("fonts/{name}", 0)
    }
    else => {
      write_ufo("outside")
      file_details.make_symlink("loop", "fonts/loop")
      file_details.make_symlink(each("../outside", "gone", "loop"), "fonts/{name}")
    }
  }

  if name == "other" { expect_light_and_bold() } else { expect load(["fonts"]) fails }
}

test "a folder isn't taken for a zip, though a link to one that's gone is" {
  write_light_and_bold()
  ending = each("zip", "ufoz")
  io.make_folders("fonts/proofs.{ending}")
  expect_light_and_bold()
  file_details.make_symlink("gone", "fonts/Black.{ending}")
  expect refusal("fonts").starts_with("fonts/Black.{ending}: is zipped")
}

test "a disk that fails while a folder is searched never leaves a weight out" {
  write_light_and_bold("Bold")
  Fs.failing_calls = [each(0..40)]
  names = weight_names(["fonts"]) catch io.Error { reason: :other, .. } { return }
  expect names == ["Light", "Bold"]
}

// How a weight's UFO, or its zip, is in a folder.
type Stored = absent | hidden | lower | upper

fn Stored.is_visible(self) -> Bool { self is :lower | :upper }

fn Stored.path(self, weight: Str, ending: Str) -> Text? {
  match self {
    :absent => none
    :hidden => "fonts/.{weight}.{ending}"
    :lower => "fonts/{weight}.{ending}"
    :upper => "fonts/{weight}.{ending.upper_ascii()}"
  }
}

// A zip's ending may take the place of its folder's, or come after it.
table Zip     | ending: Str | keeps_ufo: Bool {
  ufoz        | "ufoz"      | false
  zip         | "zip"       | false
  ufo_as_ufoz | "ufo.ufoz"  | true
  ufo_as_zip  | "ufo.zip"   | true
}

test "every weight in a folder is loaded, or else the first that's only there zipped is named" (
  choices: [(Stored, Stored, Zip); 4],
) {
  write_ufo("fonts/Light.ufo")
  var weights: List<Text> = ["Light"], only_zipped = List<Text>()
  for at, name in ["Bold", "bold", "Bold.2", "SemiBold"] {
    (unzipped, zipped, kind) = choices[at]
    if unzipped.path(name, "ufo") is some(path) { write_ufo(path, info_entries(name, 700)) }
    if zipped.path(name, kind.ending) is some(path) {
      write_file(path, "")
      has_its_folder = if kind.keeps_ufo { unzipped == zipped } else { unzipped.is_visible() }
      if zipped.is_visible() and not has_its_folder { only_zipped.push(path) }
    }

    if unzipped.is_visible() or zipped.is_visible() { weights.push(name) }
  }

  if only_zipped.min() is some(first) {
    expect refusal("fonts").starts_with("{first}: is zipped")
  } else {
    expect weight_names(["fonts"]).sorted() == weights.sorted()
  }
}

test "weights that share a style name are told apart" {
  for folder in ["old/A.ufo", "new/A.ufo", "new/B.ufo"] {
    write_ufo(folder, info_entries("Regular", 400))
  }

  expect weight_names(["old", "new"]) == ["old/A.ufo", "new/A.ufo", "B"]
}

test "a weight that's called by its folder doesn't take another's style name" {
  write_ufo("fonts/A.ufo", info_entries("Bold", 400))
  write_ufo("fonts/Bold.ufo")
  expect weight_names(["fonts"]) == ["fonts/A.ufo", "fonts/Bold.ufo"]
}

test "no two fonts get names that look the same, whatever their styles are" {
  folders: List<Path> = ["A.ufo", "B", each("old/A.ufo", "old/C.ufo")]
  for folder in folders {
    write_ufo(folder.display(), info_entries(each("", "A", "A ", "B", "A.ufo"), 400))
  }

  expect Set.of(weight_names(folders).map(name => copy name.trim())).size == folders.size
}

test "a letter in two groups for one side is refused" {
  write_ufo("A.ufo")
  write_plist(
    "A.ufo/groups.plist",
    group_entry("public.kern1.O", "D") + "\n" + group_entry("public.kern1.H", "D"),
  )
  expect refusal("A.ufo") == "A.ufo/groups.plist:3: D is in both @O and @H for the same side"
}

test "a group on the wrong side of a rule is refused" {
  write_ufo("A.ufo")
  write_plist("A.ufo/kerning.plist", rule_entry("public.kern2.o", "T", "5"))
  expect refusal("A.ufo")
    == "A.ufo/kerning.plist:2: public.kern2.o is a group for the other side of a pair"
}

test "a rule for old-style groups is refused, at the line that has the name" {
  write_ufo("A.ufo")
  write_plist("A.ufo/groups.plist", group_entry("@MMK_L_T", "T") + group_entry("@MMK_R_o", "o"))
  write_plist(
    "A.ufo/kerning.plist",
    (rule_entry("@MMK_L_T", "@MMK_R_o", "-40") + rule_entry("T", "o", "0")).replace("><", ">\n<"),
  )
  reason = "looks like a group, but a kerning group's name has to begin with "
    + "public.kern1. or public.kern2."
  expect refusal("A.ufo") == "A.ufo/kerning.plist:2: @MMK_L_T {reason}"

  write_plist("A.ufo/kerning.plist", rule_entry("T", "@o", "-40").replace("><", ">\n<"))
  expect refusal("A.ufo") == "A.ufo/kerning.plist:4: @o {reason}"
}

test "an old-style first name is refused once its first rule's second name has been read" {
  write_ufo("A.ufo")
  write_plist("A.ufo/kerning.plist", rule_entry("@MMK_L_T", "", "-40"))
  expect refusal("A.ufo") == "A.ufo/kerning.plist:2: a name is blank"
  write_plist("A.ufo/kerning.plist", rule_entry("@MMK_L_T", "o", "-40</real><key/><real>0"))
  expect refusal("A.ufo").contains("@MMK_L_T looks like a group")
}

test "an old-style name is proper after a prefix, and where no rule has it" {
  write_ufo("A.ufo")
  (first, second) = ("public.kern1.@MMK_L_T", "public.kern2.@MMK_R_o")
  write_plist(
    "A.ufo/groups.plist",
    group_entry(first, "T") + group_entry(second, "o") + group_entry("@MMK_L_T", "T"),
  )
  write_plist(
    "A.ufo/kerning.plist",
    rule_entry(first, second, "-40")
      + rule_entry("T", "o", "0")
      + each("", "<key>@MMK_L_T</key><dict/>"),
  )
  loaded = load(["A.ufo"])
  weight = loaded.weights[0]
  expect loaded.kerned.map(id => loaded.pair(id)) == [pair_of("T o")]
  expect weight.spacing(pair_of("T o")) == 0.0 and redundancy.full_list([weight]).is_empty()
}

test "what isn't UFO 3 is refused" {
  write_ufo("A.ufo", version: 2)
  expect refusal("A.ufo").contains("only UFO 3")
  write_plist("A.ufo/metainfo.plist", "")
  expect refusal("A.ufo") == "A.ufo/metainfo.plist:1: expected a formatVersion"
  write_file("photos/cat.png", "")
  expect refusal("photos") == "photos: has no metainfo.plist, and no .ufo folders"
}

test "kerning that can't be read isn't taken for no kerning" {
  write_ufo("A.ufo")
  write_file("A.ufo/kerning.plist", [0xff])
  expect load(["A.ufo"]) fails io.Error { reason: :not_utf8, .. }
  write_file("A.ufo/kerning.plist", "")
  expect refusal("A.ufo") == "A.ufo/kerning.plist:1: expected <"
}

test "a link to a file that's gone isn't taken for no groups or no kerning" {
  write_ufo("A.ufo")
  name = each("groups.plist", "kerning.plist")
  file_details.make_symlink("moved.plist", "A.ufo/{name}")
  expect load(["A.ufo"]) fails io.Error { reason: :missing, .. }
}

test "damage is refused with its file and line" {
  (file, entries, message) = each(
    ("kerning", rule_entry("T", "o", "1") + rule_entry("T", "e", "2"), "T is given twice"),
    ("kerning", rule_entry("T", "o", "1</real><key>&#111;</key><real>2"), "o is given twice"),
    ("kerning", rule_entry("T", "o", "1,5"), "expected a number"),
    (
      "kerning",
      rule_entry("T", "public.kern1.o", "1"),
      "public.kern1.o is a group for the other side of a pair",
    ),
    ("kerning", group_entry("T", "o"), "expected <dict>"),
    ("groups", rule_entry("public.kern1.T", "T", "1"), "expected <array>"),
    ("groups", group_entry("public.kern1.T", "<b/>"), "expected <string>"),
    (
      "groups",
      group_entry("public.kern2.o", "e") + group_entry("public.kern2.o", "c"),
      "public.kern2.o is given twice",
    ),
    (
      "groups",
      group_entry("public.kern2.o", "e") + group_entry("public.kern2.c", "e"),
      "e is in both @o and @c for the same side",
    ),
  )
  write_ufo("fonts/A.ufo")
  write_ufo("fonts/B.ufo")
  write_plist("fonts/B.ufo/{file}.plist", "\n{entries}")
  expect refusal("fonts") == "fonts/B.ufo/{file}.plist:3: {message}"
}

test "a file has to hold one property list" {
  write_ufo("A.ufo")
  source = each("<plist/>", "<plist><dict/><dict/></plist>", "<html><dict/></html>")
  write_file("A.ufo/kerning.plist", source)
  expect refusal("A.ufo") == "A.ufo/kerning.plist:1: expected a <plist> with one value"
}

test "a file that can't be opened stops the load, whichever it is" {
  for name in ["A", "B"] {
    write_weight("fonts/{name}.ufo", weight_of("@T @o -8", name))
  }

  expect weight_names(["fonts"]) == ["A", "B"]
  for path in Fs.files.keys() {
    Fs.denied = [path]
    expect load(["fonts"]) fails io.Error { reason: :denied, .. }
  }
}

test "a link that stays in its folder isn't blamed for the permissions of what it leads to" {
  write_glyphs("fonts/A.ufo", [glyph_of("a")])
  font: Path = "/here/fonts/A.ufo"
  part: Path = each(font, "{font}/metainfo.plist", "{font}/glyphs", "{font}/glyphs/a.glif")
  moved: Path = "{part}.moved"
  io.rename(part, moved)
  file_details.make_symlink(moved, part)
  expect load(["fonts"]) succeeds
  file_details.chmod(moved, 0)
  expect load(["fonts"]) fails io.Error { reason: :denied, .. }
}

test "a glyph's characters come from its own file" {
  write_ufo("A.ufo")
  write_plist("A.ufo/glyphs/contents.plist", glyph_entry("Te-cy", "T_e-cy.glif"))
  expect load(["A.ufo"]) fails io.Error { reason: :missing, .. }

  glif = `<glyph name="Te-cy"><unicode hex="0422"/><unicode hex="0442"/><outline/></glyph>`
  write_file("A.ufo/glyphs/T_e-cy.glif", glif)
  expect load(["A.ufo"]).letter_by_char.keys() == ['\u{422}', '\u{442}']
}

// Returns the letter that a designer gets by typing this character.
fn typed_letter(within: Family, char: Char) -> Text? {
  words.pairs(within, "{char}{char}").first().map(id => within.pair(id).first)
}

test "a letter can be typed though only a later weight gives it a Unicode value" {
  write_glyphs("fonts/A.ufo", [glyph_of("Te-cy")])
  write_glyphs("fonts/B.ufo", [glyph_of("Te-cy", "\u{422}")])
  expect typed_letter(load(["fonts"]), '\u{422}') == "Te-cy"
}

test "a letter that shares its Unicode value doesn't go by its name" {
  write_glyphs("A.ufo", ["Alpha", "A"].map(name => glyph_of(name, "\u{391}")))
  expect typed_letter(load(["A.ufo"]), 'A') is none
}

test "each Unicode value counts, whichever weight gives it and whichever letters share it" {
  var drawn = List<Glyph>()
  for name in ["a", "b", "a", "b"] { drawn.push(glyph_of(name, each("", "a", "b", "ba"))) }

  write_glyphs("fonts/A.ufo", drawn[..2])
  write_glyphs("fonts/B.ufo", drawn[2..])
  loaded = load(["fonts"])
  for char in ['a', 'b'] {
    found = typed_letter(loaded, char)
    if drawn.first_where(glyph => glyph.chars.has(char)) is some(first) {
      expect found == first.name
    } else if drawn.any(glyph => glyph.name == "{char}" and glyph.chars.size > 0) {
      expect found is none
    } else {
      expect found == "{char}"
    }
  }
}

test "a link to a glyphs folder that's gone isn't taken for no glyphs" {
  write_ufo("A.ufo")
  file_details.make_symlink("moved", "A.ufo/glyphs")
  expect load(["A.ufo"]) fails io.Error { reason: :missing, .. }
}

test "glyphs that are damaged in any part are refused, and the message says where" {
  write_glyphs("A.ufo", [glyph_of("a", "a")])
  (contents, glif) = ("A.ufo/glyphs/contents.plist", "A.ufo/glyphs/a.glif")
  match each(0..3) {
    0 => _ = Fs.files.swap_remove(each(contents, glif))
    1 => write_file(each(contents, glif), each("", "<html/>", "<plist><array/></plist>"))
    else => write_plist(contents, glyph_entry("a", each("", ".", "..", "../a.glif")))
  }

  _ = load(["A.ufo"]) catch e {
    message = match e {
      io.Error(problem) => problem.unquoted()
      Unusable(problem) => problem.message
    }

    expect message.starts_with("A.ufo/glyphs/")
    return
  }

  panic("it was accepted")
}

test "an empty entry in a group isn't taken for a letter" {
  write_ufo("A.ufo")
  write_plist("A.ufo/groups.plist", group_entry("public.kern2.v", ""))
  expect refusal("A.ufo") == "A.ufo/groups.plist:2: a name is blank"
}

test "a blank name is refused, wherever a letter or a group is named" {
  blank = each("", " ", "\t")
  (file, entries) = each(
    ("groups", group_entry("public.kern{each(1, 2)}.T", blank)),
    ("groups", group_entry("public.kern{each(1, 2)}.{blank}", "T")),
    ("kerning", rule_entry(each("", "public.kern1.") + blank, "o", "1")),
    ("kerning", rule_entry("T", each("", "public.kern2.") + blank, "1")),
    ("glyphs/contents", glyph_entry(blank, "T.glif")),
  )
  write_glyphs("A.ufo", [glyph_of("T")])
  write_plist("A.ufo/{file}.plist", entries)
  expect refusal("A.ufo") == "A.ufo/{file}.plist:2: a name is blank"
}
