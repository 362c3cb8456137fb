import ./fixtures { weight_of }
import ./screens { NameLength, ScreenWidth, app_of, right, rows_after, shows }

test "nine weights with long names can be told apart on a standard screen" {
  many =
    app_of(List.filled_by(9, n => weight_of("@T @o -9, T @o -5, @T e -7", "SemiCondensed {n}")))
  expect shows(rows_after("", many), "Second SemiCondensed 0 ")
  page = rows_after("/T e\r\r", many)
  expect page.has("SemiCondensed 0 -5 T @o") and page.has("SemiCondensed 8 -5 T @o")
  expect shows(page, "The top two tie") and page.has("T o -5* -5* T @o")
}

test "a redundant exception's weight isn't mistaken for one whose name starts alike" {
  weights = ["Light", "Bold"].map(name => weight_of("T o 0", "SemiCondensed Extra{name}"))
  rows = rows_after("4", app_of(weights))
  expect shows(rows, "ExtraLight T o") and shows(rows, "ExtraBold T o")
}

test "a name that's too long is shown by its weight's number and its end" {
  weights = ["Light", "Display SemiCondensed ExtraBold"].map(name => weight_of("T o 0", name))
  expect rows_after("4", app_of(weights))[5]
    == "#2…SemiCondensed ExtraBold T o 0 a zero that cancels …"
}

test "weights look different wherever they're named, wherever their names differ" (
  before: NameLength,
  after: NameLength,
  width: ScreenWidth,
) {
  names = ["A", "B"].map(middle => "x".repeat(before) + middle + "x".repeat(after))
  state = app_of(names.map(name => weight_of("T o 0", name)))

  pairs = rows_after("", state, width)
  next_pairs = rows_after(right, state, width)
  expect pairs[0].ends_with("1/2 →") and next_pairs[0].ends_with("2/2 →")

  // The row is T o, a 0* for each weight that fits, and the rule.
  last_column = 1 + next_pairs[4].count("0*")
  expect pairs[3].words().get(2) != next_pairs[3].words().get(last_column)

  redundant = rows_after("4", state, width)
  expect redundant[4] != redundant[5]
  page = rows_after("\r", state, width)
  expect page[3] != page[4]
}
