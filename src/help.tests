import ./screens { escape, rows_after, shows }

test "? explains the marks, and Esc closes that without going back" {
  expect shows(rows_after("?"), "an exception supplies it")
  expect rows_after("\r?{escape}") == rows_after("\r")
}

test "the help explains the keys, and the causes' strip and reasons, all on a standard screen" {
  rows = rows_after("2?")
  expect rows[0].contains("╭ Keys and marks") and rows[23].contains("╯") and not shows(rows, "…")
  expect shows(rows, "1 2 3 4 5 choose a list") and shows(rows, "Causes gathers the flips")
  expect shows(rows, "a on Redundant: only what no weight needs, or all again")
  expect shows(rows, "strip: - + 0 · by weight: tightens, loosens, zero rule, no rule")
  expect ["changes sign", "lacks", "groups differ", "escape close"].all(text => shows(rows, text))
}
