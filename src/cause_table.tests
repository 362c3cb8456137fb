import system { FakeDisk }
import ./fixtures { weight_of }
import ./screens {
  NameLength, ScreenWidth, app_of, down, escape, frame_after, long_rule, nine_weights, right,
  rows_after, sample_app, table_of,
}

with Fs, Disk, FileInfo, FileControl = FakeDisk.new()

fn details_of(rows: [Text]) -> List<Text> {
  top = rows.find_where(row => row.starts_with("Tightest")) else panic("no details in {rows}")
  rows[top..rows.size - 1]
}

test "the sample has two causes, and one weight alone has none" {
  rows = rows_after("5", sample_app())
  expect rows[1].ends_with(" 2 causes") and rows[3] == "Swing Pairs First pair Strip Reason"
  expect table_of(rows) == ["20 3 r v -0+ r @v changes sign", "15 3 L A ++- L @A changes sign"]

  light = sample_app("sample/Sample-Light.ufo")
  expect rows_after("5", light)[3] == "No pair is tightened in one weight and loosened in another."
  expect rows_after("5\r", light) == rows_after("5", light)
}

test "a forgotten exception is a cause, which is shown in full under the list" {
  rows = rows_after("5", app_of(fixtures.forgotten_exception()))
  expect rows[1].ends_with(" 1 cause")
  expect table_of(rows) == ["60 1 f idieresis ++- Bold lacks f idieresis"]
  expect details_of(rows) == [
    "Tightest Bold -10 @f @i",
    "Loosest Regular +50 f idieresis",
    "Reason Bold lacks f idieresis",
  ]
}

test "a letter in the wrong group is a cause" {
  rows = rows_after("5", app_of(fixtures.misplaced_letter()))
  expect table_of(rows) == ["70 2 T odieresis --+ groups differ"]
  expect details_of(rows)
    == ["Tightest Light -60 @T @o", "Loosest Bold +10 @T @n", "Reason groups differ"]
}

test "what's under the list follows the selected cause" {
  rows = rows_after("5{down}", app_of(fixtures.lost_minus_sign()))
  expect table_of(rows)
    == ["90 2 T odieresis --+ @T @o changes sign", "90 1 Tcaron o --+ @T @o changes sign"]
  expect details_of(rows)
    == ["Tightest Regular -50 Tcaron o", "Loosest Bold +40 @T @o", "Reason @T @o changes sign"]
}

test "the filter keeps a cause whole, by one of its pairs or by a rule" {
  state = app_of(fixtures.lost_minus_sign())
  rows = rows_after("5/Tcaron odieresis", state)
  expect rows[1] == "Filter: Tcaron odieresis 1 cause"
  expect table_of(rows) == ["90 2 T odieresis --+ @T @o changes sign"]
  expect table_of(rows_after("/@T @o\r5", state)) == table_of(rows_after("5", state))
  expect rows_after("5/@o @T", state)[3] == "Nothing here matches the filter."
  expect rows_after("5/@o @T{escape}", state) == rows_after("5", state)
}

test "a swing is shown rounded, and one that's too large isn't shown as another number" {
  expect table_of(rows_after("5", app_of(fixtures.large_and_small_swings()))) == [
    "85 1 T o -+ T o changes sign",
    "60 1 A T -+ A T changes sign",
    "60 1 L A +- L A changes sign",
    "0.3 1 A V -+ A V changes sign",
  ]
  extremes = fixtures.ungrouped(
    "A A -1.7e308, B B -1e9, C C -32768, D D -0.001",
    "A A 1.7e308, B B 1e9, C C 0.25, D D 0.001",
  )
  expect table_of(rows_after("5", app_of(extremes))).map(row => row.cut(' ').0)
    == ["####", "####", "32768.…", "0"]
}

test "a row cuts long names, and they're whole under the list" {
  rows = rows_after("5", nine_weights())
  expect table_of(rows)
    == ["60 1 ocircumflex.ss01 gui… -------+- ocircumflex.ss01 gu… changes sign"]
  expect details_of(rows) == [
    "Tightest Thin -30 {long_rule}",
    "Loosest ExtraBold +30 {long_rule}",
    "Reason {long_rule} changes sign",
  ]
}

test "names of any length are wrapped under the list, and a row keeps its reason's words" (
  length: NameLength,
  width: ScreenWidth,
) {
  (light, bold, letter) =
    ("L".repeat(length + 1), "B".repeat(length + 1), "x".repeat(length * 2 + 1))
  weights = [weight_of("@T {letter} -0.30000000000000004", light), weight_of("T {letter} 5", bold)]
  rows = rows_after("5", app_of(weights), width)
  expect table_of(rows)[0].contains(" lacks ")
  expect details_of(rows).join("").replace(" ", "")
    == "Tightest{light}-0.30000000000000004@T{letter}Loosest{bold}+5T{letter}"
      + "Reason{light}lacksT{letter}"
}

test "a strip shows a zero and no rule differently" {
  expect table_of(rows_after("5", app_of(fixtures.zero_and_no_rule())))
    == ["40 3 T odieresis -·+ @T @o changes sign", "40 1 T o -0+ @T @o changes sign"]
}

type WeightCount = Int where 2 <= it <= 40

test "a strip has the chosen weight standing out, and is whole or shows where it's cut" (
  count: WeightCount,
  steps: u8,
  width: ScreenWidth,
) {
  marks = List.filled_by(count, at => ["-", "+", "0", "-", "·"][at % 5])
  rules = ["A V -5", "A V 5", "A V 0", "A V -5", ""]
  state = app_of(List.filled_by(count, at => weight_of(rules[at % 5], "W{at}")))
  chosen = steps % count
  for columns in [80, width] {
    runs = frame_after("5{right.repeat(chosen)}", state, columns).runs()[4]
    at = runs.find_where(run => run.style.underline) else panic("nothing stands out")
    expect runs[at].text == marks[chosen] and runs[at].style.bold
    expect runs.count(run => run.style.underline) == 1

    before = runs[..at].map(run => run.text).join("").split(' ').last() else ""
    after = runs[at + 1..].map(run => run.text).join("").cut(' ').0
    (earlier, later) = (marks[..chosen].join(""), marks[chosen + 1..].join(""))
    if columns == 80 and count <= 20 { expect before == earlier and after == later }
    expect before == earlier or (before.strip_prefix("…") is some(rest) and earlier.ends_with(rest))
    expect after == later or (after.strip_suffix("…") is some(rest) and later.starts_with(rest))
  }
}
