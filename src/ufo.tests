import file_details
import system { FakeDisk }
import ./fixtures { glyph_of, pair_of, rule_of }
import ./loading { load, refusal }
import ./redundancy
import ./ufo_writer {
  glyph_entry, group_entry, rule_entry, write_file, write_glyphs, write_plist, write_ufo,
  write_weight,
}

with Fs, Disk, FileInfo, FileControl = FakeDisk.new()

test "groups and rules are read, and a group isn't confused with the letter that it's named for" {
  write_ufo("A.ufo")
  write_plist(
    "A.ufo/groups.plist",
    group_entry("public.kern1.T", "T")
      + group_entry("public.kern2.o", "e")
      + group_entry("caps", "T"),
  )
  write_plist(
    "A.ufo/kerning.plist",
    rule_entry("public.kern1.T", "public.kern2.o", "-12.5") + rule_entry("T", "o", "0"),
  )
  weight = load(["A.ufo"]).weights[0]
  expect weight.spacing(pair_of("T e")) == -12.5
  expect weight.rules_for(pair_of("T o")) == [rule_of("T o")]
}

test "a fraction in an <integer> is read as written" {
  write_ufo("A.ufo")
  write_plist("A.ufo/kerning.plist", rule_entry("T", "o", "-12.5").replace("real", "integer"))
  expect load(["A.ufo"]).weights[0].spacing(pair_of("T o")) == -12.5
}

test "kerning that names only letters needs no groups.plist, even beside a group with no rules" {
  write_ufo("A.ufo")
  write_plist(
    "A.ufo/kerning.plist",
    rule_entry("T", "o", "0") + each("", "<key>public.kern1.T</key><dict/>"),
  )
  expect load(["A.ufo"]).weights[0].rules.keys() == [rule_of("T o")]
}

test "a lost groups.plist is refused if a rule names a group, and else changes no spacing" (
  small: fixtures.SmallWeight,
) {
  weight = small.build()
  for name in ["A", "B"] {
    // This is replaced if the weight has groups.
    write_plist("fonts/{name}.ufo/groups.plist", "")
    write_weight("fonts/{name}.ufo", weight)
  }

  lost = "fonts/{each("A", "B")}.ufo/groups.plist"
  _ = Fs.files.swap_remove(lost)
  if weight.rules.any((rule, _) => "{rule}".contains("@")) {
    expect refusal("fonts") == "{lost}: is missing, but the kerning names groups"
  } else {
    for loaded in load(["fonts"]).weights {
      expect fixtures.small_pairs().all(pair => loaded.spacing(pair) == weight.spacing(pair))
    }
  }
}

test "a letter in two groups for one side is refused" {
  write_ufo("A.ufo")
  write_plist(
    "A.ufo/groups.plist",
    group_entry("public.kern1.O", "D") + "\n" + group_entry("public.kern1.H", "D"),
  )
  expect refusal("A.ufo") == "A.ufo/groups.plist:3: D is in both @O and @H for the same side"
}

test "a group on the wrong side of a rule is refused" {
  write_ufo("A.ufo")
  write_plist("A.ufo/kerning.plist", rule_entry("public.kern2.o", "T", "5"))
  expect refusal("A.ufo")
    == "A.ufo/kerning.plist:2: public.kern2.o is a group for the other side of a pair"
}

test "a rule for old-style groups is refused, at the line that has the name" {
  write_ufo("A.ufo")
  write_plist("A.ufo/groups.plist", group_entry("@MMK_L_T", "T") + group_entry("@MMK_R_o", "o"))
  write_plist(
    "A.ufo/kerning.plist",
    (rule_entry("@MMK_L_T", "@MMK_R_o", "-40") + rule_entry("T", "o", "0")).replace("><", ">\n<"),
  )
  reason = "looks like a group, but a kerning group's name has to begin with "
    + "public.kern1. or public.kern2."
  expect refusal("A.ufo") == "A.ufo/kerning.plist:2: @MMK_L_T {reason}"

  write_plist("A.ufo/kerning.plist", rule_entry("T", "@o", "-40").replace("><", ">\n<"))
  expect refusal("A.ufo") == "A.ufo/kerning.plist:4: @o {reason}"
}

test "an old-style first name is refused once its first rule's second name has been read" {
  write_ufo("A.ufo")
  write_plist("A.ufo/kerning.plist", rule_entry("@MMK_L_T", "", "-40"))
  expect refusal("A.ufo") == "A.ufo/kerning.plist:2: a name is blank"
  write_plist("A.ufo/kerning.plist", rule_entry("@MMK_L_T", "o", "-40</real><key/><real>0"))
  expect refusal("A.ufo").contains("@MMK_L_T looks like a group")
}

test "an old-style name is proper after a prefix, and where no rule has it" {
  write_ufo("A.ufo")
  (first, second) = ("public.kern1.@MMK_L_T", "public.kern2.@MMK_R_o")
  write_plist(
    "A.ufo/groups.plist",
    group_entry(first, "T") + group_entry(second, "o") + group_entry("@MMK_L_T", "T"),
  )
  write_plist(
    "A.ufo/kerning.plist",
    rule_entry(first, second, "-40")
      + rule_entry("T", "o", "0")
      + each("", "<key>@MMK_L_T</key><dict/>"),
  )
  loaded = load(["A.ufo"])
  weight = loaded.weights[0]
  expect loaded.kerned.map(id => loaded.pair(id)) == [pair_of("T o")]
  expect weight.spacing(pair_of("T o")) == 0.0 and redundancy.full_list([weight]).is_empty()
}

test "an empty entry in a group isn't taken for a letter" {
  write_ufo("A.ufo")
  write_plist("A.ufo/groups.plist", group_entry("public.kern2.v", ""))
  expect refusal("A.ufo") == "A.ufo/groups.plist:2: a name is blank"
}

test "a blank name is refused, wherever a letter or a group is named" {
  blank = each("", " ", "\t")
  (file, entries) = each(
    ("groups", group_entry("public.kern{each(1, 2)}.T", blank)),
    ("groups", group_entry("public.kern{each(1, 2)}.{blank}", "T")),
    ("kerning", rule_entry(each("", "public.kern1.") + blank, "o", "1")),
    ("kerning", rule_entry("T", each("", "public.kern2.") + blank, "1")),
    ("glyphs/contents", glyph_entry(blank, "T.glif")),
  )
  write_glyphs("A.ufo", [glyph_of("T")])
  write_plist("A.ufo/{file}.plist", entries)
  expect refusal("A.ufo") == "A.ufo/{file}.plist:2: a name is blank"
}

test "a glyph's characters come from its own file" {
  write_ufo("A.ufo")
  write_plist("A.ufo/glyphs/contents.plist", glyph_entry("Te-cy", "T_e-cy.glif"))
  expect load(["A.ufo"]) fails io.Error { reason: :missing, .. }

  glif = `<glyph name="Te-cy"><unicode hex="0422"/><unicode hex="0442"/><outline/></glyph>`
  write_file("A.ufo/glyphs/T_e-cy.glif", glif)
  expect load(["A.ufo"]).letter_by_char.keys() == ['\u{422}', '\u{442}']
}

test "glyphs that are damaged in any part are refused, and the message says where" {
  write_glyphs("A.ufo", [glyph_of("a", "a")])
  (contents, glif) = ("A.ufo/glyphs/contents.plist", "A.ufo/glyphs/a.glif")
  match each(0..3) {
    0 => _ = Fs.files.swap_remove(each(contents, glif))
    1 => write_file(each(contents, glif), each("", "<html/>", "<plist><array/></plist>"))
    else => write_plist(contents, glyph_entry("a", each("", ".", "..", "../a.glif")))
  }

  _ = load(["A.ufo"]) catch e {
    message = match e {
      io.Error(problem) => problem.unquoted()
      Unusable(problem) => problem.message
    }

    expect message.starts_with("A.ufo/glyphs/")
    return
  }

  panic("it was accepted")
}

test "what isn't UFO 3 is refused" {
  write_ufo("A.ufo", version: 2)
  expect refusal("A.ufo").contains("only UFO 3")
  write_plist("A.ufo/metainfo.plist", "")
  expect refusal("A.ufo") == "A.ufo/metainfo.plist:1: expected a formatVersion"
  write_file("photos/cat.png", "")
  expect refusal("photos") == "photos: has no metainfo.plist, and no .ufo folders"
}

test "kerning that can't be read isn't taken for no kerning" {
  write_ufo("A.ufo")
  write_file("A.ufo/kerning.plist", [0xff])
  expect load(["A.ufo"]) fails io.Error { reason: :not_utf8, .. }
  write_file("A.ufo/kerning.plist", "")
  expect refusal("A.ufo") == "A.ufo/kerning.plist:1: expected <"
}

test "damage is refused with its file and line" {
  (file, entries, message) = each(
    ("kerning", rule_entry("T", "o", "1") + rule_entry("T", "e", "2"), "T is given twice"),
    ("kerning", rule_entry("T", "o", "1</real><key>&#111;</key><real>2"), "o is given twice"),
    ("kerning", rule_entry("T", "o", "1,5"), "expected a number"),
    (
      "kerning",
      rule_entry("T", "public.kern1.o", "1"),
      "public.kern1.o is a group for the other side of a pair",
    ),
    ("kerning", group_entry("T", "o"), "expected <dict>"),
    ("groups", rule_entry("public.kern1.T", "T", "1"), "expected <array>"),
    ("groups", group_entry("public.kern1.T", "<b/>"), "expected <string>"),
    (
      "groups",
      group_entry("public.kern2.o", "e") + group_entry("public.kern2.o", "c"),
      "public.kern2.o is given twice",
    ),
    (
      "groups",
      group_entry("public.kern2.o", "e") + group_entry("public.kern2.c", "e"),
      "e is in both @o and @c for the same side",
    ),
  )
  write_ufo("fonts/A.ufo")
  write_ufo("fonts/B.ufo")
  write_plist("fonts/B.ufo/{file}.plist", "\n{entries}")
  expect refusal("fonts") == "fonts/B.ufo/{file}.plist:3: {message}"
}

test "a file has to hold one property list" {
  write_ufo("A.ufo")
  source = each("<plist/>", "<plist><dict/><dict/></plist>", "<html><dict/></html>")
  write_file("A.ufo/kerning.plist", source)
  expect refusal("A.ufo") == "A.ufo/kerning.plist:1: expected a <plist> with one value"
}

test "a link to a file that's gone isn't taken for no groups or no kerning" {
  write_ufo("A.ufo")
  name = each("groups.plist", "kerning.plist")
  file_details.make_symlink("moved.plist", "A.ufo/{name}")
  expect load(["A.ufo"]) fails io.Error { reason: :missing, .. }
}

test "a link to a glyphs folder that's gone isn't taken for no glyphs" {
  write_ufo("A.ufo")
  file_details.make_symlink("moved", "A.ufo/glyphs")
  expect load(["A.ufo"]) fails io.Error { reason: :missing, .. }
}

test "a link that stays in its folder isn't blamed for the permissions of what it leads to" {
  write_glyphs("fonts/A.ufo", [glyph_of("a")])
  font: Path = "/here/fonts/A.ufo"
  part: Path = each(font, "{font}/metainfo.plist", "{font}/glyphs", "{font}/glyphs/a.glif")
  moved: Path = "{part}.moved"
  io.rename(part, moved)
  file_details.make_symlink(moved, part)
  expect load(["fonts"]) succeeds
  file_details.chmod(moved, 0)
  expect load(["fonts"]) fails io.Error { reason: :denied, .. }
}
