import system { FakeDisk }
import ./family { Glyph }
import ./fixtures { glyph_of, plain_others, weight_of }
import ./loading
import ./screens {
  app_of, down, end, escape, frame_after, home, render, right, rows_after, sample_app, shows,
  table_of, two_weights,
}
import ./ufo_writer { write_glyphs, write_light_and_bold, write_weight }

with Fs, Disk, FileInfo, FileControl = FakeDisk.new()

test "a click on a tab shows its list" {
  column = frame_after("", sample_app()).text().find_bytes("3 Flips") else panic("it has no tab")
  click = "\x1b[<0;{column + 1};1M\x1b[<0;{column + 1};1m"
  rows = rows_after(click, sample_app())
  expect rows[1].ends_with(" 6 pairs") and rows == rows_after("3", sample_app())
}

test "End and Home go to the last row and the first" {
  expect rows_after("3{end}\r", sample_app())[0] == "r y flips between weights"
  expect rows_after("3{end}\r{escape}{home}\r", sample_app())[0] == "L A flips between weights"
}

test "the filter applies as it's typed, even to a letter that's also a command" {
  expect rows_after("/q").has("Filter: q 1 pair")
  expect rows_after("/o T\r").has("o T · · no rule")
  expect rows_after("/x").has("Nothing here matches the filter.")
  expect rows_after("/T o o").has("A filter is one name or two.")
  expect shows(rows_after("/q{each("", "\r")}{escape}"), "8 pairs")
}

test "a blank filter isn't blamed for an empty short list, but one of three names is" {
  write_light_and_bold()
  state = load_fonts(["Light", "Bold"])
  expect rows_after("4a/ ", state)[3] == "No exception is redundant in every weight that has it."
  expect rows_after("4a/T o o", state)[3] == "A filter is one name or two."
}

test "filtering from the word's tab goes to Pairs, and keeps the word" {
  filtered = rows_after("wTo\r/r v\r", sample_app())
  expect filtered == rows_after("1/r v\r", sample_app())
  expect table_of(filtered) == ["r v -5* 0* +15* r @v"]

  word = rows_after("wTo\r/r v\r2", sample_app())
  expect word[1] == "Word: To 1 pair" and table_of(word) == ["T o -100* -95* -80* T @o"]
}

test "a word lists its pairs, kerned or not, whatever the filter is" {
  rows = rows_after("/q\rwTerv")
  expect rows[1] == "Word: Terv 3 pairs"
  expect rows[4..7] == ["T e 0* -50 T e", "e r · · no rule", "r v -5* +12.5* r v"]
  expect rows_after("wTerv{down}\r\r")[0] == "e r"
  expect rows_after("wTe1").has("This family has no letter for ‘1’")
}

test "a word finds signs and accented letters by name, in a family that draws none" {
  weight = weight_of(
    "T dollar -15, T Euro -20, T sterling -10, T degree 10, T dcroat -40, "
      + "T scommaaccent -30, T gcommaaccent -35"
  )
  rows = rows_after("wT$T€T£T°TđTșTģ", app_of([weight]))
  expect rows[1..3] == ["Word: T$T€T£T°TđTșTģ 13 pairs", ""]
  expect table_of(rows).filter(row => row.starts_with("T ")).map(row => row.words().list()[2])
    == ["-15*", "-20*", "-10*", "+10*", "-40*", "-30*", "-35*"]
}

// Writes a weight that draws these glyphs, and has one rule, for T and the last of them.
fn write_font(name: Str, glyphs: [Glyph], amount: Int) {
  write_weight("fonts/{name}.ufo", weight_of("T {glyphs[glyphs.size - 1].name} {amount}", name))
  write_glyphs("fonts/{name}.ufo", glyphs)
}

fn load_fonts(names: [Str]) -> App {
  var folders = List<Path>()
  for name in names { folders.push("fonts/{name}.ufo") }
  App.new(loading.load(folders))
}

test "a word warns if weights give one of its characters to different letters" {
  write_font("Light", [glyph_of("T", "T"), glyph_of("Ya-cy", "Я")], -40)
  write_font("Bold", [glyph_of("T", "T"), glyph_of("uni042F", "Я")], 20)
  state = load_fonts(["Light", "Bold"])
  rows = rows_after("wTЯTЯ", state)
  expect rows[1..4] == ["Word: TЯTЯ 3 pairs", "Weights differ on the letter for ‘Я’", ""]
  expect rows[5] == "T Ya-cy -40* · T Ya-cy"
  expect rows_after("wTЯ§", state)[2..4]
    == ["This family has no letter for ‘§’", "Weights differ on the letter for ‘Я’"]
  expect not shows(rows_after("wTЯ\r1", state), "Weights differ")

  write_font("Bold", [glyph_of("T", "T"), glyph_of("uni042F", "")], 20)
  expect not shows(rows_after("wTЯTЯ", load_fonts(["Light", "Bold"])), "Weights differ")
}

test "a word doesn't warn of a weight that gives the character to the chosen letter as well" {
  of_a = each("", "a")
  write_font("Light", [glyph_of("T", "T"), glyph_of("a.alt", ""), glyph_of("a", "a")], -40)
  write_font("Bold", [glyph_of("T", "T"), glyph_of("a.alt", "a"), glyph_of("a", of_a)], -40)
  rows = rows_after("wTa", load_fonts(["Light", "Bold"]))
  expect rows[2] == if of_a.is_empty() { "Weights differ on the letter for ‘a’" } else { "" }
}

test "a word warns of just the characters for which some weight couldn't set the letter shown" (
  choices: [[u8; 3]; 3],
  keys: List<u8>,
) {
  (names, values) = (["A", "B", "C"], ["", "a", "b", "Я", "ba", "aЯ"])
  drawn = choices.map(row => {
    List.filled_by(3, at => glyph_of(["a", "b", "a.alt"][at], values[row[at] % values.size]))
  })

  for at, glyphs in drawn { write_font(names[at], glyphs, -40) }
  state = load_fonts(names)
  word = keys.first_items(6).map(key => ["Я", "b", "a", "§", "T"][key % 5]).join("") + "abЯ"
  var expected = List<Text>()
  for char in word.chars {
    id = words.pairs(state.family.value, "T{char}").first() else continue
    for glyphs in drawn {
      own = glyphs.filter(glyph => glyph.chars.has(char)).map(glyph => glyph.name)
      if own.size > 0 and not own.has(state.family.pair(id).second) {
        expected.push_unique("‘{char}’")
      }
    }
  }

  warnings = rows_after("w{word}", state).filter(row => row.starts_with("Weights differ"))
  if expected.is_empty() {
    expect warnings.is_empty()
  } else {
    expect warnings == ["Weights differ on the letter for {expected.join(" ")}"]
  }
}

// Light and Bold give each of these characters to different letters.
fn differing_on(chars: Str) -> App {
  var drawn = List<Glyph>()
  for weight_index in 0..2 {
    for char in chars.chars {
      drawn.push(Glyph { name: "{char}.{weight_index}", chars: [char], weight_index })
    }
  }

  app_of(fixtures.ungrouped("", ""), drawn)
}

test "a warning that's too long for a line still lists every character" {
  word = "абвгдежзиклмнопрстуф"
  rows = rows_after("w{word}", differing_on(word))
  expect rows[2..5] == [
    "Weights differ on the letter for ‘а’ ‘б’ ‘в’ ‘г’ ‘д’ ‘е’ ‘ж’ ‘з’ ‘и’ ‘к’ ‘л’ ‘м’",
    "‘н’ ‘о’ ‘п’ ‘р’ ‘с’ ‘т’ ‘у’ ‘ф’",
    "",
  ]
  expect rows[6] == "а.0 б.0 · · no rule ┃" and rows.last() == "enter done escape clear"
}

test "a word warns of a letter whose accent was typed apart, even if it makes no pair" {
  expect rows_after("wa\u{308}", differing_on("aä"))[2] == "Weights differ on the letter for ‘ä’"
}

test "no keys or clicks, on any screen, leave a pair showing another weight's pairs" (
  choices: List<u8>,
  columns: u8,
  rows: u8,
) {
  var state = two_weights(), session = ui.Session.new((Int(columns), Int(rows) / 4))
  _ = render(edit session, edit state)
  for choice in choices.first_items(40) {
    events = session.active_events()
    session.send_event(events[choice % events.size])
    _ = render(edit session, edit state)
    page = state.opened.last() else continue
    expect page.others.value.map(id => state.family.pair(id))
      == plain_others(state.family.letters, state.weight(), page.pair)
    expect page.weight_index == state.weight_index and not state.is_typing
  }
}

test "no typing causes a panic, whatever the family and the screen" (
  seed: u32,
  choices: List<u8>,
  columns: u8,
  rows: u8,
) {
  keys = [
    "1",
    "3",
    "4",
    "5",
    "a",
    "/",
    "w",
    "\r",
    "\r",
    "\t",
    escape,
    down,
    right,
    "T",
    " ",
    "*",
    "é",
    "\u{301}",
    "\x7f",
  ]
  var state = app_of(fixtures.wide_weights(seed))
  var session = ui.Session.new((Int(columns), Int(rows) / 4))
  for choice in choices.first_items(20) {
    session.send_keys(keys[choice % keys.size], uses_alt: false)
    _ = render(edit session, edit state)
  }
}
