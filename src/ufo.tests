import system { FakeDisk }
import ./fixtures { pair_of, rule_of }

with Fs, Disk, FileInfo, FileControl = FakeDisk.new()

fn write_plist(path: Str, entries: Str) {
  Fs.files[path] = "<plist>\n<dict>{entries}</dict></plist>".into_bytes()
}

fn write_ufo(folder: Str, info: Str = "") {
  write_plist("{folder}/metainfo.plist", "<key>formatVersion</key><integer>3</integer>")
  if not info.is_empty() { write_plist("{folder}/fontinfo.plist", info) }
}

fn info(style: Str, class: Int) -> Text {
  "<key>styleName</key><string>{style}</string>"
    + "<key>openTypeOS2WeightClass</key><integer>{class}</integer>"
}

fn group_entry(name: Str, letter: Str) -> Text {
  "<key>{name}</key><array><string>{letter}</string></array>"
}

fn rule_entry(first: Str, second: Str, amount: Str) -> Text {
  "<key>{first}</key><dict><key>{second}</key><real>{amount}</real></dict>"
}

fn weight_names(sources: [Path]) -> List<Text> { load(sources).weights.map(weight => weight.name) }

fn refusal(source: Path) -> Text {
  _ = load([source]) catch Unusable(problem) { return problem.message }
  panic("it was accepted")
}

test "groups and rules are read, and a group isn't confused with the letter that it's named for" {
  write_ufo("A.ufo")
  write_plist(
    "A.ufo/groups.plist",
    group_entry("public.kern1.T", "T")
      + group_entry("public.kern2.o", "e")
      + group_entry("caps", "T"),
  )
  write_plist(
    "A.ufo/kerning.plist",
    rule_entry("public.kern1.T", "public.kern2.o", "-12.5") + rule_entry("T", "o", "0"),
  )
  weight = load(["A.ufo"]).weights[0]
  expect weight.spacing(pair_of("T e")) == -12.5
  expect weight.rules_for(pair_of("T o")) == [rule_of("T o")]
}

test "a folder's weights go from light to bold, and those that are named keep their order" {
  write_ufo("fonts/B.ufo", info("Bold", 700))
  write_ufo("fonts/L.ufo", info("Light", 300))
  write_ufo("fonts/Text.ufo")
  Fs.files["fonts/._B.ufo"] = []
  expect weight_names(["fonts"]) == ["Light", "Text", "Bold"]
  expect weight_names(["fonts/B.ufo", "fonts/Text.ufo/"]) == ["Bold", "Text"]
}

test "weights that share a style name are told apart" {
  for folder in ["old/A.ufo", "new/A.ufo", "new/B.ufo"] { write_ufo(folder, info("Regular", 400)) }
  expect weight_names(["old", "new"]) == ["old/A.ufo", "new/A.ufo", "B"]
}

test "a letter in two groups for one side is refused" {
  write_ufo("A.ufo")
  write_plist(
    "A.ufo/groups.plist",
    group_entry("public.kern1.O", "D") + "\n" + group_entry("public.kern1.H", "D"),
  )
  expect refusal("A.ufo") == "A.ufo/groups.plist:3: D is in both @O and @H for the same side"
}

test "a group on the wrong side of a rule is refused" {
  write_ufo("A.ufo")
  write_plist("A.ufo/kerning.plist", rule_entry("public.kern2.o", "T", "5"))
  expect refusal("A.ufo")
    == "A.ufo/kerning.plist:2: public.kern2.o is a group for the other side of a pair"
}

test "what isn't UFO 3 is refused" {
  write_plist("A.ufo/metainfo.plist", "<key>formatVersion</key><integer>2</integer>")
  expect refusal("A.ufo").contains("only UFO 3")
  Fs.files["photos/cat.png"] = []
  expect refusal("photos") == "photos: has no metainfo.plist, and no .ufo folders"
}

test "kerning that can't be read isn't taken for no kerning" {
  write_ufo("A.ufo")
  Fs.files["A.ufo/kerning.plist"] = [0xff]
  expect load(["A.ufo"]) fails io.Error { reason: :not_utf8, .. }
  Fs.files["A.ufo/kerning.plist"] = []
  expect refusal("A.ufo") == "A.ufo/kerning.plist:1: expected <"
}

test "a glyph's characters come from its own file" {
  write_ufo("A.ufo")
  write_plist("A.ufo/glyphs/contents.plist", "<key>Te-cy</key><string>T_e-cy.glif</string>")
  expect load(["A.ufo"]) fails io.Error { reason: :missing, .. }

  glif = `<glyph name="Te-cy"><unicode hex="0422"/><unicode hex="0442"/><outline/></glyph>`
  Fs.files["A.ufo/glyphs/T_e-cy.glif"] = copy glif.bytes
  expect load(["A.ufo"]).letter_by_char.keys() == ['\u{422}', '\u{442}']
}
