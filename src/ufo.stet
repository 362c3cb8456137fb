// Reads the files of a UFO 3 folder, which is one weight.
import io
import scan
import ./family { Glyph }
import ./groups { Groups, Side }
import ./kerning { Rule, Weight }
import ./plist
import ./xml_tree { Element }

// A kerning group's name begins with one of these, which says what side of a pair it's for.
const first_prefix = "public.kern1."
const second_prefix = "public.kern2."

// What OpenType calls a regular weight. A font that doesn't give its own is sorted as one.
const regular_weight_class = 400.0

pub data Unusable { message: Text }

pub data Font { folder: Path, style_name: Text? = none, weight_class: F64 = regular_weight_class }

pub spec fn has_no_false_group(weight: Weight) -> Bool {
  every rule, _ in weight.rules {
    rule.first.is_what_it_looks_like() and rule.second.is_what_it_looks_like()
  }
}

// Reads just what it takes to accept the UFO, and to name it and sort it among others.
pub fn read_font(folder: Path) -> Font {
  check_link(folder)

  // Earlier versions mark their groups differently, and those would be taken for letters.
  read_xml("{folder}/metainfo.plist", root => {
    version = plist.lookup(plist.top(root), "formatVersion")
      else fail root.invalid("expected a formatVersion")
    if plist.number(version) != 3.0 {
      fail version.invalid("only UFO 3 can be read, so save the font as that")
    }
  })

  var font = Font { folder }
  _ = read_optional_plist("{folder}/fontinfo.plist", info => {
    if plist.lookup(info, "styleName") is some(name) { font.style_name = plist.string(name).trim() }
    if plist.lookup(info, "openTypeOS2WeightClass") is some(class) {
      font.weight_class = plist.number(class)
    }
  })

  font
}

fn groups_file(folder: Path) -> Path { "{folder}/groups.plist" }

pub fn read_weight(folder: Path, name: Str) -> Weight {
  claim if succeeds { has_no_false_group(result) }

  // Without its groups, a rule would cover nothing, and exceptions to it would look redundant.
  claim if succeeds {
    any io.read_text(path, _) returned _ { identical(path, groups_file(folder)) }
      or every rule, _ in result.rules { rule.letter_count() == 2 }
  }

  var weight = Weight { name }
  has_groups_file = read_optional_plist(groups_file(folder), top => add_groups(edit weight, top))
  _ = read_optional_plist("{folder}/kerning.plist", top => add_rules(edit weight, top))
  if not has_groups_file and weight.rules.any((rule, _) => rule.names_group()) {
    reason = "is missing, but the kerning names groups"
    fail Unusable { message: "{groups_file(folder).display()}: {reason}" }
  }

  weight
}

// Groups with other names have nothing to do with kerning.
fn add_groups(edit weight: Weight, top: Element) {
  for entry in plist.dict(top) {
    if entry.key.strip_prefix(first_prefix) is some(group) {
      add_members(edit weight.first_groups, group, entry.value)
    } else if entry.key.strip_prefix(second_prefix) is some(group) {
      add_members(edit weight.second_groups, group, entry.value)
    }
  }
}

fn add_members(edit side_groups: Groups, group: Str, members: Element) {
  check_name(group, members)
  for member in plist.array(members) {
    letter = plist.string(member)
    check_name(letter, member)
    side_groups.add(group, letter) catch other {
      fail member.invalid("{letter} is in both @{other.group} and @{group} for the same side")
    }
  }
}

fn add_rules(edit weight: Weight, top: Element) {
  claim if has_no_false_group(old weight) { has_no_false_group(weight) }

  for row in plist.dict(top) {
    first = read_side(row, first_prefix, second_prefix)
    for at, cell in plist.dict(row.value) {
      invariant at == 0 or first.is_what_it_looks_like()

      second = read_side(cell, second_prefix, first_prefix)

      // A row with no cells makes no rule, so its name is only checked once it has one.
      if at == 0 { check_not_old_group(row) }
      check_not_old_group(cell)
      weight.rules[Rule { first, second }] = plist.number(cell.value)
    }
  }
}

fn read_side(entry: plist.Entry, prefix: Str, wrong_prefix: Str) -> Side {
  if entry.key.starts_with(wrong_prefix) {
    fail entry.value.invalid("{entry.key} is a group for the other side of a pair")
  }

  check_name(entry.key.trim_prefix(prefix), entry.value)
  if entry.key.strip_prefix(prefix) is some(group) { :group(group) } else { :letter(entry.key) }
}

// UFO 3 would take a name such as @MMK_L_T for a letter, which a list would show just like a group.
fn check_not_old_group(entry: plist.Entry) {
  if entry.key.starts_with("@") and entry.key.size > 1 {
    advice = "a kerning group's name has to begin with {first_prefix} or {second_prefix}"
    fail entry.key_element.invalid("{entry.key} looks like a group, but {advice}")
  }
}

// Each glyph has a file of its own, which contents.plist names.
pub fn add_glyphs(edit drawn: List<Glyph>, weight_index: Size, ufo_folder: Path) {
  folder: Path = "{ufo_folder}/glyphs"
  if not io.exists(folder) { return }
  check_link(folder)

  var files = Map<Text, Path>()
  read_xml("{folder}/contents.plist", root => {
    for entry in plist.dict(plist.top(root)) {
      check_name(entry.key, entry.value)
      file: Path = "{folder}/{plist.string(entry.value)}"
      if not file.is_valid() { fail entry.value.invalid("expected the name of a file") }
      files[entry.key] = file
    }
  })

  for name, file in files {
    read_xml(file, root => drawn.push(Glyph { name, chars: chars_of(root), weight_index }))
  }
}

fn chars_of(glyph: Element) -> List<Char> {
  if glyph.name != "glyph" { fail glyph.invalid("expected <glyph>") }
  glyph.children.filter(child => child.name == "unicode").map(child => {
    digits = child.attribute("hex") else fail child.invalid("expected a hex attribute")
    xml_tree.char_from_digits(digits, 16) else fail child.invalid("{digits} isn't a character")
  })
}

fn check_name(name: Str, place: Element) {
  if name.is_blank() { fail place.invalid("a name is blank") }
}

// The runtime denies a link that leads out of its folder, just as if it lacked permission. But a
// file's own permissions don't stop a stat, so that tells the two apart, unless the link goes
// through a folder that can't be entered. Any other trouble is left for the read to report.
fn check_link(path: Path) {
  _ = io.stat(path) catch problem {
    if problem.reason is :denied and io.stat_no_follow(path)?.kind == :link {
      reason = "a link isn't followed out of its folder, so put a copy in its place"
      fail Unusable { message: "{path.display()}: {reason}" }
    }
  }
}

fn read_xml(path: Path, handle: fn(Element) fails xml_tree.Invalid) {
  source = io.read_text(path) catch problem {
    check_link(path)
    fail problem
  }

  handle(xml_tree.parse(source)) catch problem {
    line = scan.position(source, problem.offset).line
    fail Unusable { message: "{path.display()}:{line}: {problem.message}" }
  }
}

// Returns whether the file was there. A UFO leaves out a file that would be empty, so a missing one
// isn't a failure. But a link to a file that's gone is.
fn read_optional_plist(path: Path, handle: fn(Element) fails xml_tree.Invalid) -> Bool {
  read_xml(path, root => handle(plist.top(root))) catch io.Error(problem) {
    if problem.reason is :missing and not io.exists(path) { return false }
    fail problem
  }

  true
}
