// Writes UFOs to a test's FakeDisk. It sets the files directly, so that writing them isn't counted
// among the calls that a test makes fail.
import random { Rng }
import system { FakeDisk }
import ./family { Glyph }
import ./fixtures { weight_of }
import ./groups { Side }
import ./kerning { Weight }

with Fs, Disk, FileInfo, FileControl = FakeDisk.new()

pub fn write_file(path: Str, contents: [u8]) { Fs.files[path] = copy contents }

// The entries begin on the file's second line.
pub fn write_plist(path: Str, entries: Str) {
  write_file(path, "<plist>\n<dict>{entries}</dict></plist>")
}

pub fn info_entries(style: Str, class: Int) -> Text {
  "<key>styleName</key><string>{style}</string>"
    + "<key>openTypeOS2WeightClass</key><integer>{class}</integer>"
}

pub fn group_entry(name: Str, letter: Str) -> Text {
  "<key>{name}</key><array><string>{letter}</string></array>"
}

pub fn rule_entry(first: Str, second: Str, amount: Str) -> Text {
  "<key>{first}</key><dict><key>{second}</key><real>{amount}</real></dict>"
}

pub fn glyph_entry(name: Str, file: Str) -> Text { "<key>{name}</key><string>{file}</string>" }

// Writes a UFO that has no kerning and no glyphs.
pub fn write_ufo(folder: Str, info: Str = "", version: Int = 3) {
  write_plist("{folder}/metainfo.plist", "<key>formatVersion</key><integer>{version}</integer>")
  if not info.is_empty() { write_plist("{folder}/fontinfo.plist", info) }
}

// Writes a UFO that draws these glyphs, or adds them to one that's there.
pub fn write_glyphs(folder: Str, glyphs: [Glyph]) {
  write_ufo(folder)
  entries = glyphs.map(glyph => glyph_entry(glyph.name, "{glyph.name}.glif"))
  write_plist("{folder}/glyphs/contents.plist", entries.join(""))
  for glyph in glyphs {
    values = glyph.chars.map(char => "<unicode hex='{Int(char).hex(4)}'/>").join("")
    write_file("{folder}/glyphs/{glyph.name}.glif", "<glyph>{values}</glyph>")
  }
}

// Writes a UFO that has the weight's name, groups and rules. The seed chooses the order of the
// entries, and whether to leave out a file that would be empty and that no rule needs.
pub fn write_weight(folder: Str, weight: Weight, class: Int = 400, seed: u32 = 1) {
  var rng = random.new(seed)
  write_ufo(folder, info_entries(weight.name, class))
  has_groups = weight.first_groups.group_of.size + weight.second_groups.group_of.size > 0
  if has_groups or weight.rules.any((rule, _) => rule.names_group()) or rng.chance(0.5) {
    write_plist("{folder}/groups.plist", groups_entries(edit rng, weight))
  }

  if weight.rules.size > 0 or rng.chance(0.5) {
    write_plist("{folder}/kerning.plist", kerning_entries(edit rng, weight))
  }
}

// Writes two weights in fonts/. T o flips, and Bold needs its exception, though Light doesn't.
pub fn write_light_and_bold(bold_folder: Str = "Bold.ufo") {
  write_weight("fonts/Light.ufo", weight_of("@T @o -40, T o -40", "Light"), 300)
  write_weight("fonts/{bold_folder}", weight_of("@T @o -10, T o 20", "Bold"), 700)
}

const sample_files = embed "../sample/"

// Writes the project's sample family in sample/.
pub fn write_sample() {
  for (name, contents) in sample_files { write_file("sample/{name}", contents) }
}

fn escaped(name: Str) -> Text {
  var text = name.replace("&", "&amp;")
  for (char, entity) in [("<", "lt"), (">", "gt"), ("'", "apos"), ("\"", "quot"), ("é", "#xE9")] {
    text = text.replace(char, "&{entity};")
  }

  text
}

// Returns the inside of a <dict>, in any order.
fn dict_entries(edit rng: Rng, values: Map<Text, Text>) -> Text {
  var entries = values.map((key, value) => "\n\t<key>{escaped(key)}</key>\n\t{value}")
  rng.shuffle(edit entries)
  entries.join("")
}

// `number` is 1 for the first side of a pair, and 2 for the second.
fn ufo_name(side: Side, number: Int) -> Text {
  match side {
    :letter(name) => name
    :group(name) => "public.kern{number}.{name}"
  }
}

fn groups_entries(edit rng: Rng, weight: Weight) -> Text {
  // This group has nothing to do with kerning.
  var members = Map<Text, Text>()
  members["T"] = "<string>T</string><string>V</string>"
  for at, within in [weight.first_groups, weight.second_groups] {
    for letter, group in within.group_of {
      members.get_or_insert(ufo_name(:group(group), at + 1), "")
        .add("<string>{escaped(letter)}</string>")
    }
  }

  dict_entries(
    edit rng,
    Map.of_pairs(members.map((key, items) => (copy key, "<array>{items}</array>"))),
  )
}

fn kerning_entries(edit rng: Rng, weight: Weight) -> Text {
  var cells = Map<Text, Map<Text, Text>>()
  for rule, amount in weight.rules {
    tag = if amount == amount.round() and rng.chance(0.5) { "integer" } else { "real" }
    edit row = cells.get_or_insert(ufo_name(rule.first, 1), Map())
    row[ufo_name(rule.second, 2)] = "<{tag}>{amount}</{tag}>"
  }

  var rows = Map<Text, Text>()
  for first, row in cells { rows[first] = "<dict>{dict_entries(edit rng, row)}</dict>" }
  dict_entries(edit rng, rows)
}
