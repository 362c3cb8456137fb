import system { FakeDisk }
import ./fixtures { weight_of }
import ./screens { app_of, down, escape, rows_after, sample_app, selected_after, shows, table_of }

with Fs, Disk, FileInfo, FileControl = FakeDisk.new()

test "a redundant exception is listed with its weight, and opens in that weight" {
  expect rows_after("4")[4..6] == ["Bold T c -50 same as @T @o", ""]
  expect rows_after("4/r").has("Nothing here matches the filter.")
  page = rows_after("4\r")
  expect page[0] == "T c" and shows(page, "Rules in Bold")
}

test "an exception opens a pair that it governs, though another rule wins its first" {
  var weight = weight_of("@T @o -50, T @o -50, T c -80", firsts: "T", seconds: "")
  for letter in ["c", "o"] { weight.second_groups.add("o", letter) }
  state = app_of([weight])
  expect rows_after("4", state)[4..6] == ["Regular T @o -50 same as @T @o", ""]
  page = rows_after("4\r", state)
  expect page[0] == "T o"
  expect page[5..7] == ["wins -50 T @o letter and group", "overridden -50 @T @o two groups"]
}

test "an exception that governs no pair opens one that it covers" {
  state = app_of([weight_of("T @v -50, T v -80")])
  page = rows_after("4\r", state)
  expect page[0] == "T v" and page.has("overridden -50 T @v letter and group")
}

test "an exception for an empty group has no pair to open" {
  stale = app_of([weight_of("T @deleted -30")])
  expect rows_after("4\r", stale).has("Regular T @deleted -30 its group has no letters")
}

test "a reason names each rule that would take over, or says that none would" {
  light = weight_of("T @o -8, @T o -8, @T e -8, @T c -8, r v 0", "Light")
  expect rows_after("4", app_of([light]))[4..7]
    == ["Light T @o -8 same as @T o, @T e, @T c", "Light r v 0 a zero that cancels nothing", ""]
}

test "exceptions that can't both be removed come with a warning" {
  twins = app_of([weight_of("@T @v -80, T @v -50, T v -50")])
  rows = rows_after("4", twins)
  expect rows.has("Regular T @v -50 overridden for every pair")
  expect rows.has("! Regular T v -50 same as T @v") and shows(rows, "! Keep this one")
}

test "an exception that would take effect once two others are gone comes with a warning" {
  stack = weight_of("@T @v -50, @T v -70, T @v -50, T v -50, Tcaron v 1")
  rows = rows_after("4", app_of([stack]))
  expect rows.has("^ Regular @T v -70 overridden for every pair")
  expect rows.has("Regular T v -50 same as T @v") and shows(rows, "^ Remove this one first")
}

test "a switches the sample's five redundant exceptions to one, and that's remembered" {
  state = sample_app()
  full = rows_after("4", state)
  expect full[0].ends_with("Full list: by weight") and full[1].ends_with(" 5 exceptions")
  expect full[23].contains("a short list")

  short = rows_after("4a", state)
  expect short[0].ends_with("Short list: whole family") and short[1].ends_with(" 1 exception")
  expect short[3] == "Exception Weights Why it changes nothing"
  expect table_of(short) == ["T r 1 of 3 same as @T @n"]
  expect short[23].contains("a full list")
  expect rows_after("4a14", state) == short and rows_after("4a14a", state) == full
}

test "each switch selects the first row" {
  state = app_of(fixtures.not_in_every_weight())
  expect selected_after("4{down}a", state) == "A V 1 of 3 a zero that cancels nothing"
  expect selected_after("4{down}a{down}a", state) == "Regular T o -50 same as @T @o"
  expect selected_after("4aa{down}", state) == selected_after("4{down}", state)
}

test "a does nothing on the other lists, on an opened pair or cause, or in the help" {
  (there, back) = each(
    ("1", "4"),
    ("2", "4"),
    ("3", "4"),
    ("5", "4"),
    ("5\r", "4"),
    ("\r", escape),
    ("?", escape),
  )
  keys = "{each("4", "4a")}{there}"
  expect rows_after("{keys}a") == rows_after(keys)
  expect rows_after("{keys}a{back}") == rows_after("{keys}{back}")
}

test "an exception that one weight needs is only in the full list" {
  state = app_of(fixtures.one_that_bold_needs())
  expect table_of(rows_after("4", state)).size == 5
  expect table_of(rows_after("4a", state)) == ["T o 3 of 3 same as @T @o"]
}

test "a reason that isn't the same in all the weights varies by weight" {
  expect table_of(rows_after("4a", app_of(fixtures.different_reasons())))
    == ["T o 3 of 3 varies by weight"]
}

test "a count of many weights is whole" {
  many = app_of(List.filled_by(120, at => weight_of("T o 0", "W{at}")))
  expect table_of(rows_after("4a", many)) == ["T o 120 of 120 a zero that cancels nothing"]
}

test "the short list warns of exceptions that can't all go, or have to go first" {
  weights = fixtures.hiding_one_that_stays()
  rows = rows_after("4a", app_of(weights))
  expect table_of(rows) == ["T @v 1 of 2 overridden for every pair", "! T v 1 of 2 same as T @v"]
  expect shows(rows, "! Keep this one") and not shows(rows, "^")
  alone = rows_after("4a", app_of(weights[..1]))
  expect alone.has("^ @T v 1 of 1 overridden for every pair")
    and shows(alone, "^ Remove this one first")
  expect not shows(alone, "!")
}

test "the short list opens an exception in the first weight that has it, and Esc returns to its row" {
  state = app_of(fixtures.not_in_every_weight())
  expect table_of(rows_after("4a", state))
    == ["A V 1 of 3 a zero that cancels nothing", "T o 2 of 3 same as @T @o"]
  page = rows_after("4a{down}\r", state)
  expect page[0] == "T o" and shows(page, "Rules in Regular") and page == rows_after("4\r", state)
  expect selected_after("4a{down}\r{escape}", state) == "T o 2 of 3 same as @T @o"
}

test "the short list has nothing to open if the first weight's group is empty" {
  state = app_of([weight_of("T @n 0", seconds: ""), weight_of("T @n 0", "Bold", seconds: "n")])
  expect table_of(rows_after("4a\r", state)) == ["T @n 2 of 2 varies by weight"]
}

test "the short list can be filtered, and a is just a letter there" {
  state = app_of(fixtures.not_in_every_weight())
  expect table_of(rows_after(each("4a/T", "4/T\ra"), state)) == ["T o 2 of 3 same as @T @o"]
  rows = rows_after("4a/a", state)
  expect rows[0].contains("Short list") and rows[1] == "Filter: a 0 exceptions"
  expect rows[3] == "Nothing here matches the filter."
  expect rows_after("4/a", state)[0].contains("Full list")
}

test "the filter keeps an exception by its group's letters in any weight that has it" {
  weights = [
    weight_of("T @o 0", "Light", seconds: "o"),
    weight_of("", "Regular", seconds: "o c"),
    weight_of("T @o 0", "Bold", seconds: "o e"),
  ]
  expect table_of(rows_after("4a/T e", app_of(weights)))
    == ["T @o 2 of 3 a zero that cancels nothing"]
  expect rows_after("4a/T c", app_of(weights))[3] == "Nothing here matches the filter."
  expect shows(rows_after("4a/T e\r\r", app_of(weights)), "Rules in Light")
}

test "an empty short list says so, has nothing to open, and can be left" {
  state =
    app_of(fixtures.three_weights("@T @o -60, T o -60", "@T @o -50, T o -50", "@T @o -40, T o 0"))
  expect table_of(rows_after("4", state)).size == 2
  rows = rows_after("4a", state)
  expect rows[3] == "No exception is redundant in every weight that has it."
  expect rows_after("4a\r", state) == rows and rows_after("4aa", state) == rows_after("4", state)
}
