// A Session runs the view with no terminal.
import system { FakeDisk }
import ./family { Family, Glyph }
import ./fixtures { SmallWeight, all_pairs, plain_winner, small_letters, small_pairs, weight_of }
import ./kerning { Pair, Weight }
import ./ufo
import ./ufo_writer { write_glyphs, write_sample, write_weight }

const down = "\x1b[B"
const right = "\x1b[C"
const left = "\x1b[D"
const escape = "\x1b"

fn two_weights() -> App {
  light = weight_of("@T @o -80, T @o -60, @T e -70, T e 0, r v -5", "Light")
  bold = weight_of("@T @o -50, T c -50, r @v 12.5, q o -10", "Bold")
  App.new(Family.new([light, bold]))
}

fn render(edit session: ui.Session, edit state: App) -> tui.Frame {
  session.render((edit provider) => with ui.View = edit provider { show(edit state) })
}

fn frame_after(keys: Str, take state: App, width: Size = 80) -> tui.Frame {
  var session = ui.Session.new((width, 24))
  session.send_keys(keys, uses_alt: false)
  render(edit session, edit state)
}

// Returns the screen's rows after these keys, without borders, and with one space between words.
fn rows_after(keys: Str, take state: App = two_weights(), width: Size = 80) -> List<Text> {
  screen = frame_after(keys, state, width).text().replace("│", " ").replace("─", " ")
  screen.lines().map(line => line.words().list().join(" "))
}

fn shows(rows: [Text], text: Str) -> Bool { rows.any(row => row.contains(text)) }

fn plain_others(letters: [Text], weight: Weight, pair: Pair) -> List<Pair> {
  rule = plain_winner(weight, pair) else return []
  all_pairs(letters).filter(other => other != pair and plain_winner(weight, other) == rule)
}

test "the list tells a group rule, an exception, a zero and no rule apart" {
  rows = rows_after("")
  expect rows.has("First Second Light Bold Light rule")
  expect rows.has("T e 0* -50 T e")
  expect rows.has("q o · -10* no rule")
  expect rows.has("r v -5* +12.5* r v")
}

test "Left and Right choose the weight whose rule is named" {
  expect rows_after(each(left, right)).has("T e 0* -50 @T @o")
}

test "every weight can be reached, though they don't all fit" {
  many = App.new(Family.new(List.filled_by(12, n => weight_of("T o {n + 1}", "W{n + 1}"))))
  steps = each(0..12)
  expect shows(rows_after(right.repeat(steps), many), "+{steps + 1}*")
}

test "the filter applies as it's typed, even to a letter that's also a command" {
  expect rows_after("/q").has("Filter: q 1 pair")
  expect rows_after("/o T\r").has("o T · · no rule")
  expect rows_after("/x").has("Nothing here matches the filter.")
  expect rows_after("/T o o").has("A filter is one name or two.")
  expect shows(rows_after("/q{each("", "\r")}{escape}"), "8 pairs")
}

test "an opened pair shows the winner in each weight, and what it overrides" {
  rows = rows_after("/T e\r\r")
  expect rows[..10] == [
    "T e",
    "",
    "Weight Spacing Winning rule",
    "Light 0 T e",
    "Bold -50 @T @o",
    "╭ Rules in Light ╮",
    "wins 0 T e two letters",
    "overridden -60 T @o letter and group",
    "overridden -70 @T e group and letter",
    "overridden -80 @T @o two groups",
  ]
  expect rows.has("T e governs no other pair.") and not shows(rows, "tie")
}

test "an opened pair says if a tie decided it, if it flips, or if it has no rule" {
  tied = App.new(Family.new([weight_of("T @o -60, @T e -70")]))
  expect shows(rows_after("/T e\r\r", tied), "The top two tie")
  expect rows_after("/r v\r\r")[0] == "r v flips between weights"
  expect shows(rows_after("/o T\r\r"), "No rule applies")
}

test "the other pairs follow the weight, and leave out those that an exception takes" {
  rows = rows_after("/T e\r\r{each(down, right)}")
  expect shows(rows, "@T @o governs 4 other pairs")
  expect shows(rows, "T o -60* -50") and shows(rows, "Tcaron c") and not shows(rows, "T c ")
}

test "an opened pair counts and lists each other pair that its rule wins for" (
  smalls: [SmallWeight; 2],
  choice: u8,
) {
  weights = smalls.map(small => small.build())
  loaded = Family.new(weights, small_letters.map(name => Glyph { name }))
  pair = small_pairs()[choice % small_pairs().size]
  for steps, weight in weights {
    rows = rows_after("/{pair}\r\r{right.repeat(steps)}", App.new(loaded))
    rule = plain_winner(weight, pair) else {
      expect shows(rows, "No rule applies") and not shows(rows, "governs")
      continue
    }

    others = plain_others(loaded.letters, weight, pair)
    if others.is_empty() {
      expect rows.has("{rule} governs no other pair.")
      continue
    }

    title = "╭ {rule} governs {others.size} other pair{if others.size > 1 { "s" } else { "" }} ╮"
    top = rows.find(title) else panic("{title} isn't in {rows}")
    listed = rows[top + 2..].filter(row => small_pairs().any(one => row.starts_with("{one} ")))
    expect listed.map(row => row.words().list()[..2].join(" ")) == others.map(other => "{other}")
  }
}

test "the other pairs are in order of name, however their group lists them" {
  rows = rows_after("/Tcaron o\r\r", App.new(Family.new([weight_of("@T @o -8")])))
  expect rows.filter(row => row.starts_with("T") and row.ends_with("@o"))
    == ["T c", "T e", "T o", "Tcaron c", "Tcaron e"].map(pair => "{pair} -8 @T @o")
}

test "another pair can be opened from there, and Esc retraces the steps" {
  to_page = "/T e\r\r{right}"
  expect rows_after("{to_page}\t{down}\r")[0] == "Tcaron c"
  expect rows_after("{to_page}\t\r{left}{escape}") == rows_after(to_page)
  expect rows_after("/T e\r\r{escape}") == rows_after("/T e\r")
}

test "the pairs that flip can be listed, filtered and opened" {
  key = Tab.flips.key
  expect rows_after("{key}")[4..6] == ["r v -5* +12.5* r v", ""]
  expect rows_after("{key}/T o").has("Nothing here matches the filter.")
  expect rows_after("{key}\r")[0] == "r v flips between weights"
}

test "a redundant exception is listed with its weight, and opens in that weight" {
  key = Tab.redundant.key
  expect rows_after("{key}")[4..6] == ["Bold T c -50 same as @T @o", ""]
  expect rows_after("{key}/r").has("Nothing here matches the filter.")
  page = rows_after("{key}\r")
  expect page[0] == "T c" and shows(page, "Rules in Bold")
}

test "an exception opens a pair that it governs, though another rule wins its first" {
  var weight = Weight { name: "Regular", rules: weight_of("@T @o -50, T @o -50, T c -80").rules }
  weight.first_groups.add("T", "T")
  for letter in ["c", "o"] { weight.second_groups.add("o", letter) }
  state = App.new(Family.new([weight]))
  expect rows_after("{Tab.redundant.key}", state)[4..6] == ["Regular T @o -50 same as @T @o", ""]
  page = rows_after("{Tab.redundant.key}\r", state)
  expect page[0] == "T o"
  expect page[5..7] == ["wins -50 T @o letter and group", "overridden -50 @T @o two groups"]
}

test "an exception that governs no pair opens one that it covers" {
  state = App.new(Family.new([weight_of("T @v -50, T v -80")]))
  page = rows_after("{Tab.redundant.key}\r", state)
  expect page[0] == "T v" and page.has("overridden -50 T @v letter and group")
}

test "exceptions that can't both be removed come with a warning" {
  twins = App.new(Family.new([weight_of("@T @v -80, T @v -50, T v -50")]))
  rows = rows_after("{Tab.redundant.key}", twins)
  expect rows.has("Regular T @v -50 overridden for every pair")
  expect rows.has("! Regular T v -50 same as T @v") and shows(rows, "! Keep this one")
}

test "an exception that would take effect once two others are gone comes with a warning" {
  stack = weight_of("@T @v -50, @T v -70, T @v -50, T v -50, Tcaron v 1")
  rows = rows_after("{Tab.redundant.key}", App.new(Family.new([stack])))
  expect rows.has("^ Regular @T v -70 overridden for every pair")
  expect rows.has("Regular T v -50 same as T @v") and shows(rows, "^ Remove this one first")
}

test "a reason names each rule that would take over, or says that none would" {
  light = weight_of("T @o -8, @T o -8, @T e -8, @T c -8, r v 0", "Light")
  expect rows_after("{Tab.redundant.key}", App.new(Family.new([light])))[4..7]
    == ["Light T @o -8 same as @T o, @T e, @T c", "Light r v 0 a zero that cancels nothing", ""]
}

test "an exception for an empty group has no pair to open" {
  stale = App.new(Family.new([weight_of("T @deleted -30")]))
  expect rows_after("{Tab.redundant.key}\r", stale)
    .has("Regular T @deleted -30 its group has no letters")
}

test "a word lists its pairs, kerned or not, whatever the filter is" {
  rows = rows_after("/q\rwTerv")
  expect rows[1] == "Word: Terv 3 pairs"
  expect rows[4..7] == ["T e 0* -50 T e", "e r · · no rule", "r v -5* +12.5* r v"]
  expect rows_after("wTerv{down}\r\r")[0] == "e r"
  expect rows_after("wTe1").has("This family has no letter for ‘1’")
}

test "a word finds signs and accented letters by name, in a family that draws none" {
  weight = weight_of(
    "T dollar -15, T Euro -20, T sterling -10, T degree 10, T dcroat -40, "
      + "T scommaaccent -30, T gcommaaccent -35"
  )
  rows = rows_after("wT$T€T£T°TđTșTģ", app_of([weight]))
  expect rows[1..3] == ["Word: T$T€T£T°TđTșTģ 13 pairs", ""]
  expect table_of(rows).filter(row => row.starts_with("T ")).map(row => row.words().list()[2])
    == ["-15*", "-20*", "-10*", "+10*", "-40*", "-30*", "-35*"]
}

// Writes a weight that draws these glyphs, and has one rule, for T and the last of them.
fn write_font(name: Str, glyphs: [Glyph], amount: Int) {
  write_weight("fonts/{name}.ufo", weight_of("T {glyphs[glyphs.size - 1].name} {amount}", name))
  write_glyphs("fonts/{name}.ufo", glyphs)
}

fn glyph_of(name: Str, chars: Str) -> Glyph { Glyph { name, chars: chars.char_list() } }

fn load_fonts(names: [Str]) -> App {
  var folders = List<Path>()
  for name in names { folders.push("fonts/{name}.ufo") }
  App.new(ufo.load(folders))
}

test "a word warns if weights give one of its characters to different letters"
    with Fs, Disk, FileInfo, FileControl = FakeDisk.new() {
  write_font("Light", [glyph_of("T", "T"), glyph_of("Ya-cy", "Я")], -40)
  write_font("Bold", [glyph_of("T", "T"), glyph_of("uni042F", "Я")], 20)
  state = load_fonts(["Light", "Bold"])
  rows = rows_after("wTЯTЯ", state)
  expect rows[1..4] == ["Word: TЯTЯ 3 pairs", "Weights differ on the letter for ‘Я’", ""]
  expect rows[5] == "T Ya-cy -40* · T Ya-cy"
  expect rows_after("wTЯ§", state)[2..4]
    == ["This family has no letter for ‘§’", "Weights differ on the letter for ‘Я’"]
  expect not shows(rows_after("wTЯ\r1", state), "Weights differ")

  write_font("Bold", [glyph_of("T", "T"), glyph_of("uni042F", "")], 20)
  expect not shows(rows_after("wTЯTЯ", load_fonts(["Light", "Bold"])), "Weights differ")
}

test "a word doesn't warn of a weight that gives the character to the chosen letter as well"
    with Fs, Disk, FileInfo, FileControl = FakeDisk.new() {
  of_a = each("", "a")
  write_font("Light", [glyph_of("T", "T"), glyph_of("a.alt", ""), glyph_of("a", "a")], -40)
  write_font("Bold", [glyph_of("T", "T"), glyph_of("a.alt", "a"), glyph_of("a", of_a)], -40)
  rows = rows_after("wTa", load_fonts(["Light", "Bold"]))
  expect rows[2] == if of_a.is_empty() { "Weights differ on the letter for ‘a’" } else { "" }
}

test "a word warns of just the characters for which some weight couldn't set the letter shown" (
  choices: [[u8; 3]; 3],
  keys: List<u8>,
) with Fs, Disk, FileInfo, FileControl = FakeDisk.new() {
  (names, values) = (["A", "B", "C"], ["", "a", "b", "Я", "ba", "aЯ"])
  drawn = choices.map(row => {
    List.filled_by(3, at => glyph_of(["a", "b", "a.alt"][at], values[row[at] % values.size]))
  })

  for at, glyphs in drawn { write_font(names[at], glyphs, -40) }
  state = load_fonts(names)
  word = keys.first_items(6).map(key => ["Я", "b", "a", "§", "T"][key % 5]).join("") + "abЯ"
  var expected = List<Text>()
  for char in word.chars {
    id = words.pairs(state.family.value, "T{char}").first() else continue
    for glyphs in drawn {
      own = glyphs.filter(glyph => glyph.chars.has(char)).map(glyph => glyph.name)
      if own.size > 0 and not own.has(state.family.pair(id).second) {
        expected.push_unique("‘{char}’")
      }
    }
  }

  warnings = rows_after("w{word}", state).filter(row => row.starts_with("Weights differ"))
  if expected.is_empty() {
    expect warnings.is_empty()
  } else {
    expect warnings == ["Weights differ on the letter for {expected.join(" ")}"]
  }
}

// Light and Bold give each of these characters to different letters.
fn differing_on(chars: Str) -> App {
  var drawn = List<Glyph>()
  for weight_index in 0..2 {
    for char in chars.chars {
      drawn.push(Glyph { name: "{char}.{weight_index}", chars: [char], weight_index })
    }
  }

  App.new(Family.new(fixtures.ungrouped("", ""), drawn))
}

test "a warning that's too long for a line still lists every character" {
  word = "абвгдежзиклмнопрстуф"
  rows = rows_after("w{word}", differing_on(word))
  expect rows[2..5] == [
    "Weights differ on the letter for ‘а’ ‘б’ ‘в’ ‘г’ ‘д’ ‘е’ ‘ж’ ‘з’ ‘и’ ‘к’ ‘л’ ‘м’",
    "‘н’ ‘о’ ‘п’ ‘р’ ‘с’ ‘т’ ‘у’ ‘ф’",
    "",
  ]
  expect rows[6] == "а.0 б.0 · · no rule ┃" and rows.last() == "enter done escape clear"
}

test "a word warns of a letter whose accent was typed apart, even if it makes no pair" {
  expect rows_after("wa\u{308}", differing_on("aä"))[2] == "Weights differ on the letter for ‘ä’"
}

test "? explains the marks, and Esc closes that without going back" {
  expect shows(rows_after("?"), "an exception supplies it")
  expect rows_after("\r?{escape}") == rows_after("\r")
}

test "no keys or clicks, on any screen, leave a pair showing another weight's pairs" (
  choices: List<u8>,
  columns: u8,
  rows: u8,
) {
  var state = two_weights(), session = ui.Session.new((Int(columns), Int(rows) / 4))
  _ = render(edit session, edit state)
  for choice in choices.first_items(40) {
    events = session.active_events()
    session.send_event(events[choice % events.size])
    _ = render(edit session, edit state)
    page = state.opened.last() else continue
    expect page.others.value.map(id => state.family.pair(id))
      == plain_others(state.family.letters, state.weight(), page.pair)
    expect page.weight_index == state.weight_index and not state.is_typing
  }
}

test "nine weights with long names can be told apart on a standard screen" {
  many = App.new(
    Family.new(List.filled_by(9, n => weight_of("@T @o -9, T @o -5, @T e -7", "SemiCondensed {n}")))
  )
  expect shows(rows_after("", many), "Second SemiCondensed 0 ")
  page = rows_after("/T e\r\r", many)
  expect page.has("SemiCondensed 0 -5 T @o") and page.has("SemiCondensed 8 -5 T @o")
  expect shows(page, "The top two tie") and page.has("T o -5* -5* T @o")
}

test "what interpolation leaves of a zero isn't shown as seven units" {
  residue =
    App.new(Family.new([weight_of("@T v -7.105427357601002e-15, T v -7.105427357601002e-15")]))
  rows = rows_after("{each(Tab.pairs, Tab.redundant).key}", residue)
  expect shows(rows, "T v -0.00…") and not shows(rows, "-7.1")
}

// True if a designer who reads this cell isn't misled. A cell that ends in … is right to its last
// place, and only an amount of five digits or more may be left unsaid.
fn is_reading_of(cell: Str, amount: F64) -> Bool {
  if cell.ends_with("#") {
    return amount.abs() >= 10000.0 and cell.starts_with("-") == (amount < 0.0)
  }

  digits = cell.strip_suffix("…") else return cell.to_float() == amount
  shown = digits.to_float() else return false
  places = (digits.cut('.').1 else "").size
  digits.starts_with("-") == (amount < 0.0) and (amount - shown).abs() <= F64(10).powi(-places)
}

test "an amount of any size reads as what it is, in each table" (digits: i32, exponent: i8) {
  text = "{digits}{each("", ".3333333333333333")}e{Int(exponent) / each(1, 16)}"
  amount = text.to_float() else panic("it's a number")
  state = App.new(Family.new([weight_of("@T @v {text}, T v {text}")]))
  for (keys, before) in [("", "T v "), ("4", "Regular T v "), ("\r", "Regular ")] {
    cells = rows_after(keys, state).filter_map(row => row.strip_prefix(before)?.cut(' ').0)
    expect is_reading_of(cells[0].trim_suffix("*"), amount)
  }
}

test "a redundant exception's weight isn't mistaken for one whose name starts alike" {
  weights = ["Light", "Bold"].map(name => weight_of("T o 0", "SemiCondensed Extra{name}"))
  rows = rows_after("{Tab.redundant.key}", App.new(Family.new(weights)))
  expect shows(rows, "ExtraLight T o") and shows(rows, "ExtraBold T o")
}

type NameLength = Int where 0 <= it <= 40
type ScreenWidth = Int where 60 <= it <= 200

test "weights look different wherever they're named, wherever their names differ" (
  before: NameLength,
  after: NameLength,
  width: ScreenWidth,
) {
  names = ["A", "B"].map(middle => "x".repeat(before) + middle + "x".repeat(after))
  state = App.new(Family.new(names.map(name => weight_of("T o 0", name))))

  pairs = rows_after("", state, width)
  next_pairs = rows_after(right, state, width)
  expect pairs[0].ends_with("1/2 →") and next_pairs[0].ends_with("2/2 →")

  // The row is T o, a 0* for each weight that fits, and the rule.
  last_column = 1 + next_pairs[4].count("0*")
  expect pairs[3].words().get(2) != next_pairs[3].words().get(last_column)

  redundant = rows_after("{Tab.redundant.key}", state, width)
  expect redundant[4] != redundant[5]
  page = rows_after("\r", state, width)
  expect page[3] != page[4]
}

test "no typing causes a panic, whatever the family and the screen" (
  seed: u32,
  choices: List<u8>,
  columns: u8,
  rows: u8,
) {
  keys = [
    "1",
    "3",
    "4",
    "5",
    "a",
    "/",
    "w",
    "\r",
    "\r",
    "\t",
    escape,
    down,
    right,
    "T",
    " ",
    "*",
    "é",
    "\u{301}",
    "\x7f",
  ]
  var state = App.new(Family.new(fixtures.wide_weights(seed)))
  var session = ui.Session.new((Int(columns), Int(rows) / 4))
  for choice in choices.first_items(20) {
    session.send_keys(keys[choice % keys.size], uses_alt: false)
    _ = render(edit session, edit state)
  }
}

fn app_of(take weights: List<Weight>) -> App { App.new(Family.new(weights)) }

// Returns the rows of the table, which begin below its header and end at a blank or a separator.
fn table_of(rows: [Text]) -> List<Text> { rows[4..].split_where(row => row.is_empty())[0] }

fn details_of(rows: [Text]) -> List<Text> {
  top = rows.find_where(row => row.starts_with("Tightest")) else panic("no details in {rows}")
  rows[top..rows.size - 1]
}

test "the sample has two causes, and one weight alone has none"
    with Fs, Disk, FileInfo, FileControl = FakeDisk.new() {
  write_sample()
  rows = rows_after("5", App.new(ufo.load(["sample"])))
  expect rows[1].ends_with(" 2 causes") and rows[3] == "Swing Pairs First pair Strip Reason"
  expect table_of(rows) == ["20 3 r v -0+ r @v changes sign", "15 3 L A ++- L @A changes sign"]

  light = App.new(ufo.load(["sample/Sample-Light.ufo"]))
  expect rows_after("5", light)[3] == "No pair is tightened in one weight and loosened in another."
  expect rows_after("5\r", light) == rows_after("5", light)
}

test "a forgotten exception is a cause, which is shown in full under the list" {
  rows = rows_after("5", app_of(fixtures.forgotten_exception()))
  expect rows[1].ends_with(" 1 cause")
  expect table_of(rows) == ["60 1 f idieresis ++- Bold lacks f idieresis"]
  expect details_of(rows) == [
    "Tightest Bold -10 @f @i",
    "Loosest Regular +50 f idieresis",
    "Reason Bold lacks f idieresis",
  ]
}

test "a letter in the wrong group is a cause" {
  rows = rows_after("5", app_of(fixtures.misplaced_letter()))
  expect table_of(rows) == ["70 2 T odieresis --+ groups differ"]
  expect details_of(rows)
    == ["Tightest Light -60 @T @o", "Loosest Bold +10 @T @n", "Reason groups differ"]
}

test "what's under the list follows the selected cause" {
  rows = rows_after("5{down}", app_of(fixtures.lost_minus_sign()))
  expect table_of(rows)
    == ["90 2 T odieresis --+ @T @o changes sign", "90 1 Tcaron o --+ @T @o changes sign"]
  expect details_of(rows)
    == ["Tightest Regular -50 Tcaron o", "Loosest Bold +40 @T @o", "Reason @T @o changes sign"]
}

test "the filter keeps a cause whole, by one of its pairs or by a rule" {
  state = app_of(fixtures.lost_minus_sign())
  rows = rows_after("5/Tcaron odieresis", state)
  expect rows[1] == "Filter: Tcaron odieresis 1 cause"
  expect table_of(rows) == ["90 2 T odieresis --+ @T @o changes sign"]
  expect table_of(rows_after("/@T @o\r5", state)) == table_of(rows_after("5", state))
  expect rows_after("5/@o @T", state)[3] == "Nothing here matches the filter."
  expect rows_after("5/@o @T{escape}", state) == rows_after("5", state)
}

test "a strip shows a zero and no rule differently" {
  expect table_of(rows_after("5", app_of(fixtures.zero_and_no_rule())))
    == ["40 3 T odieresis -·+ @T @o changes sign", "40 1 T o -0+ @T @o changes sign"]
}

test "a swing is shown rounded, and one that's too large isn't shown as another number" {
  expect table_of(rows_after("5", app_of(fixtures.large_and_small_swings()))) == [
    "85 1 T o -+ T o changes sign",
    "60 1 A T -+ A T changes sign",
    "60 1 L A +- L A changes sign",
    "0.3 1 A V -+ A V changes sign",
  ]
  extremes = fixtures.ungrouped(
    "A A -1.7e308, B B -1e9, C C -32768, D D -0.001",
    "A A 1.7e308, B B 1e9, C C 0.25, D D 0.001",
  )
  expect table_of(rows_after("5", app_of(extremes))).map(row => row.cut(' ').0)
    == ["####", "####", "32768.…", "0"]
}

const long_rule = "ocircumflex.ss01 guillemotright.case"

fn nine_weights() -> App {
  names = "Thin ExtraLight Light Regular Medium SemiBold Bold ExtraBold Black".words()
  app_of(
    names.map(name => weight_of("{long_rule} {if name == "ExtraBold" { 30 } else { -30 }}", name))
  )
}

test "a row cuts long names, and they're whole under the list" {
  rows = rows_after("5", nine_weights())
  expect table_of(rows)
    == ["60 1 ocircumflex.ss01 gui… -------+- ocircumflex.ss01 gu… changes sign"]
  expect details_of(rows) == [
    "Tightest Thin -30 {long_rule}",
    "Loosest ExtraBold +30 {long_rule}",
    "Reason {long_rule} changes sign",
  ]
}

test "names of any length are wrapped under the list, and a row keeps its reason's words" (
  length: NameLength,
  width: ScreenWidth,
) {
  (light, bold, letter) =
    ("L".repeat(length + 1), "B".repeat(length + 1), "x".repeat(length * 2 + 1))
  weights = [weight_of("@T {letter} -0.30000000000000004", light), weight_of("T {letter} 5", bold)]
  rows = rows_after("5", app_of(weights), width)
  expect table_of(rows)[0].contains(" lacks ")
  expect details_of(rows).join("").replace(" ", "")
    == "Tightest{light}-0.30000000000000004@T{letter}Loosest{bold}+5T{letter}"
      + "Reason{light}lacksT{letter}"
}

test "Enter lists a cause's pairs in the weight to mend, and then opens one" {
  state = app_of(fixtures.forgotten_exception())
  expect rows_after("5\r", state)[..5] == [
    "Bold lacks f idieresis 1 pair",
    "",
    "First Second Light Regular Bold Bold rule",
    "f idieresis +40* +50* -10 @f @i",
    "",
  ]
  page = rows_after("5\r\r", state)
  expect page[0] == "f idieresis flips between weights" and shows(page, "Rules in Bold")
  expect rows_after("5\r\r{escape}", state) == rows_after("5\r", state)
  expect rows_after("5\r\r{escape}{escape}", state) == rows_after("5{left}", state)
}

test "a cause's pairs are shown as Flips shows them" {
  state = app_of(fixtures.misplaced_letter())
  rows = rows_after("5\r", state)
  expect rows[3..6] == ["T odieresis -60 -60 +10 @T @n", "Tcaron odieresis -60 -60 +10 @T @n", ""]
  expect rows[2..6] == rows_after("3{left}", state)[3..7]
}

test "a cause lists all its pairs whatever the filter is, and Esc leaves the filter alone" {
  state = app_of(fixtures.lost_minus_sign())
  filtered = "5/{each("Tcaron odieresis", "odieresis")}\r"
  expect rows_after("{filtered}\r", state)[3..6]
    == ["T odieresis -40 -50 +40 @T @o", "Tcaron odieresis -40 -50 +40 @T @o", ""]
  expect rows_after("{filtered}\r{escape}", state) == rows_after("{filtered}{left}", state)
}

fn selected_after(keys: Str, take state: App) -> Text {
  rows = ui.highlighted_text(frame_after(keys, state)).lines()
  (rows.last() else "").words().list().join(" ")
}

test "Esc goes back a step at a time, to the row that was left" {
  state = app_of(fixtures.large_and_small_swings())
  opened = "5{right}{down}{down}\r"
  expect rows_after(opened, state)[2..4]
    == ["First Second Light Bold Light rule", "L A +30* -30* L A"]
  expect selected_after("{opened}{escape}", state) == "60 1 L A +- L A changes sign"

  several = app_of(fixtures.zero_and_no_rule())
  expect rows_after("5\r{down}\r", several)[0] == "Tcaron o flips between weights"
  expect selected_after("5\r{down}\r\t\r{escape}{escape}", several) == "Tcaron o -20 · +20 @T @o"
  expect selected_after("5\r{down}{escape}\r", several) == "T odieresis -20 · +20 @T @o"
}

test "Enter brings the odd weight of nine onto the screen" {
  rows = rows_after("5\r", nine_weights())
  expect rows[2].ends_with("ExtraBold rule") and rows[3].contains("+30*")
}

test "the other keys work on an opened cause as they do on an opened pair" {
  state = app_of(fixtures.lost_minus_sign())
  keys = each("1", "2", "3", "4", "5", "/T", "wTo")
  expect rows_after("5{down}\r{keys}", state) == rows_after("5{down}\r\r{keys}", state)
  expect rows_after("5{down}\r{keys}", state) == rows_after("5{down}{left}{keys}", state)
  expect rows_after("5\r{left}", state)[2].ends_with("Regular rule")
  expect rows_after("5\r{right}", state)[2].ends_with("Light rule")
  expect shows(rows_after("5\r?", state), "Keys and marks")
  expect rows_after("5\r?{escape}", state) == rows_after("5\r", state)
}

test "the help explains the causes, their strip and their reasons, all on a standard screen" {
  rows = rows_after("2?")
  expect shows(rows, "1 2 3 4 5 choose a list") and shows(rows, "Causes gathers the flips")
  expect shows(rows, "strip: - + 0 · by weight: tightens, loosens, zero rule, no rule")
  expect ["changes sign", "lacks", "groups differ", "escape close"].all(text => shows(rows, text))
  expect not shows(rows, "…")
}

type WeightCount = Int where 2 <= it <= 40

test "a strip has the chosen weight standing out, and is whole or shows where it's cut" (
  count: WeightCount,
  steps: u8,
  width: ScreenWidth,
) {
  marks = List.filled_by(count, at => ["-", "+", "0", "-", "·"][at % 5])
  rules = ["A V -5", "A V 5", "A V 0", "A V -5", ""]
  state = app_of(List.filled_by(count, at => weight_of(rules[at % 5], "W{at}")))
  chosen = steps % count
  for columns in [80, width] {
    runs = frame_after("5{right.repeat(chosen)}", state, columns).runs()[4]
    at = runs.find_where(run => run.style.underline) else panic("nothing stands out")
    expect runs[at].text == marks[chosen] and runs[at].style.bold
    expect runs.count(run => run.style.underline) == 1

    before = runs[..at].map(run => run.text).join("").split(' ').last() else ""
    after = runs[at + 1..].map(run => run.text).join("").cut(' ').0
    (earlier, later) = (marks[..chosen].join(""), marks[chosen + 1..].join(""))
    if columns == 80 and count <= 20 { expect before == earlier and after == later }
    expect before == earlier or (before.strip_prefix("…") is some(rest) and earlier.ends_with(rest))
    expect after == later or (after.strip_suffix("…") is some(rest) and later.starts_with(rest))
  }
}

test "a switches the sample's five redundant exceptions to one, and that's remembered"
    with Fs, Disk, FileInfo, FileControl = FakeDisk.new() {
  write_sample()
  state = App.new(ufo.load(["sample"]))
  full = rows_after("4", state)
  expect full[0].ends_with("Full list: by weight") and full[1].ends_with(" 5 exceptions")
  expect full[23].contains("a short list")

  short = rows_after("4a", state)
  expect short[0].ends_with("Short list: whole family") and short[1].ends_with(" 1 exception")
  expect short[3] == "Exception Weights Why it changes nothing"
  expect table_of(short) == ["T r 1 of 3 same as @T @n"]
  expect short[23].contains("a full list")
  expect rows_after("4a14", state) == short and rows_after("4a14a", state) == full
}

test "an exception that one weight needs is only in the full list" {
  state = app_of(fixtures.one_that_bold_needs())
  expect table_of(rows_after("4", state)).size == 5
  expect table_of(rows_after("4a", state)) == ["T o 3 of 3 same as @T @o"]
}

test "the short list opens an exception in the first weight that has it, and Esc returns to its row" {
  state = app_of(fixtures.not_in_every_weight())
  expect table_of(rows_after("4a", state))
    == ["A V 1 of 3 a zero that cancels nothing", "T o 2 of 3 same as @T @o"]
  page = rows_after("4a{down}\r", state)
  expect page[0] == "T o" and shows(page, "Rules in Regular") and page == rows_after("4\r", state)
  expect selected_after("4a{down}\r{escape}", state) == "T o 2 of 3 same as @T @o"
}

test "the short list has nothing to open if the first weight's group is empty" {
  state = app_of([weight_of("T @n 0", seconds: ""), weight_of("T @n 0", "Bold", seconds: "n")])
  expect table_of(rows_after("4a\r", state)) == ["T @n 2 of 2 varies by weight"]
}

test "each switch selects the first row" {
  state = app_of(fixtures.not_in_every_weight())
  expect selected_after("4{down}a", state) == "A V 1 of 3 a zero that cancels nothing"
  expect selected_after("4{down}a{down}a", state) == "Regular T o -50 same as @T @o"
  expect selected_after("4aa{down}", state) == selected_after("4{down}", state)
}

test "the short list can be filtered, and a is just a letter there" {
  state = app_of(fixtures.not_in_every_weight())
  expect table_of(rows_after(each("4a/T", "4/T\ra"), state)) == ["T o 2 of 3 same as @T @o"]
  rows = rows_after("4a/a", state)
  expect rows[0].contains("Short list") and rows[1] == "Filter: a 0 exceptions"
  expect rows[3] == "Nothing here matches the filter."
  expect rows_after("4/a", state)[0].contains("Full list")
}

test "the filter keeps an exception by its group's letters in any weight that has it" {
  weights = [
    weight_of("T @o 0", "Light", seconds: "o"),
    weight_of("", "Regular", seconds: "o c"),
    weight_of("T @o 0", "Bold", seconds: "o e"),
  ]
  expect table_of(rows_after("4a/T e", app_of(weights)))
    == ["T @o 2 of 3 a zero that cancels nothing"]
  expect rows_after("4a/T c", app_of(weights))[3] == "Nothing here matches the filter."
  expect shows(rows_after("4a/T e\r\r", app_of(weights)), "Rules in Light")
}

test "a reason that isn't the same in all the weights varies by weight" {
  expect table_of(rows_after("4a", app_of(fixtures.different_reasons())))
    == ["T o 3 of 3 varies by weight"]
}

test "an empty short list says so, has nothing to open, and can be left" {
  state =
    app_of(fixtures.three_weights("@T @o -60, T o -60", "@T @o -50, T o -50", "@T @o -40, T o 0"))
  expect table_of(rows_after("4", state)).size == 2
  rows = rows_after("4a", state)
  expect rows[3] == "No exception is redundant in every weight that has it."
  expect rows_after("4a\r", state) == rows and rows_after("4aa", state) == rows_after("4", state)
}

test "a does nothing on the other lists, on an opened pair or cause, or in the help" {
  (there, back) = each(
    ("1", "4"),
    ("2", "4"),
    ("3", "4"),
    ("5", "4"),
    ("5\r", "4"),
    ("\r", escape),
    ("?", escape),
  )
  keys = "{each("4", "4a")}{there}"
  expect rows_after("{keys}a") == rows_after(keys)
  expect rows_after("{keys}a{back}") == rows_after("{keys}{back}")
}

test "the short list warns of exceptions that can't all go, or have to go first" {
  weights = fixtures.hiding_one_that_stays()
  rows = rows_after("4a", app_of(weights))
  expect table_of(rows) == ["T @v 1 of 2 overridden for every pair", "! T v 1 of 2 same as T @v"]
  expect shows(rows, "! Keep this one") and not shows(rows, "^")
  alone = rows_after("4a", app_of(weights[..1]))
  expect alone.has("^ @T v 1 of 1 overridden for every pair")
    and shows(alone, "^ Remove this one first")
  expect not shows(alone, "!")
}

test "a count of many weights is whole" {
  many = app_of(List.filled_by(120, at => weight_of("T o 0", "W{at}")))
  expect table_of(rows_after("4a", many)) == ["T o 120 of 120 a zero that cancels nothing"]
}

test "the help mentions a, and still fits a standard screen" {
  rows = rows_after("2?")
  expect shows(rows, "a on Redundant: only what no weight needs, or all again")
  expect rows[0].contains("╭ Keys and marks") and rows[23].contains("╯")
}
