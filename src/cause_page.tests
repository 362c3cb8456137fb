import ./fixtures
import ./screens {
  app_of, down, escape, left, nine_weights, right, rows_after, selected_after, shows,
}

test "Enter lists a cause's pairs in the weight to mend, and then opens one" {
  state = app_of(fixtures.forgotten_exception())
  expect rows_after("5\r", state)[..5] == [
    "Bold lacks f idieresis 1 pair",
    "",
    "First Second Light Regular Bold Bold rule",
    "f idieresis +40* +50* -10 @f @i",
    "",
  ]
  page = rows_after("5\r\r", state)
  expect page[0] == "f idieresis flips between weights" and shows(page, "Rules in Bold")
  expect rows_after("5\r\r{escape}", state) == rows_after("5\r", state)
  expect rows_after("5\r\r{escape}{escape}", state) == rows_after("5{left}", state)
}

test "Enter brings the odd weight of nine onto the screen" {
  rows = rows_after("5\r", nine_weights())
  expect rows[2].ends_with("ExtraBold rule") and rows[3].contains("+30*")
}

test "a cause's pairs are shown as Flips shows them" {
  state = app_of(fixtures.misplaced_letter())
  rows = rows_after("5\r", state)
  expect rows[3..6] == ["T odieresis -60 -60 +10 @T @n", "Tcaron odieresis -60 -60 +10 @T @n", ""]
  expect rows[2..6] == rows_after("3{left}", state)[3..7]
}

test "a cause lists all its pairs whatever the filter is, and Esc leaves the filter alone" {
  state = app_of(fixtures.lost_minus_sign())
  filtered = "5/{each("Tcaron odieresis", "odieresis")}\r"
  expect rows_after("{filtered}\r", state)[3..6]
    == ["T odieresis -40 -50 +40 @T @o", "Tcaron odieresis -40 -50 +40 @T @o", ""]
  expect rows_after("{filtered}\r{escape}", state) == rows_after("{filtered}{left}", state)
}

test "Esc goes back a step at a time, to the row that was left" {
  state = app_of(fixtures.large_and_small_swings())
  opened = "5{right}{down}{down}\r"
  expect rows_after(opened, state)[2..4]
    == ["First Second Light Bold Light rule", "L A +30* -30* L A"]
  expect selected_after("{opened}{escape}", state) == "60 1 L A +- L A changes sign"

  several = app_of(fixtures.zero_and_no_rule())
  expect rows_after("5\r{down}\r", several)[0] == "Tcaron o flips between weights"
  expect selected_after("5\r{down}\r\t\r{escape}{escape}", several) == "Tcaron o -20 · +20 @T @o"
  expect selected_after("5\r{down}{escape}\r", several) == "T odieresis -20 · +20 @T @o"
}

test "the other keys work on an opened cause as they do on an opened pair" {
  state = app_of(fixtures.lost_minus_sign())
  keys = each("1", "2", "3", "4", "5", "/T", "wTo")
  expect rows_after("5{down}\r{keys}", state) == rows_after("5{down}\r\r{keys}", state)
  expect rows_after("5{down}\r{keys}", state) == rows_after("5{down}{left}{keys}", state)
  expect rows_after("5\r{left}", state)[2].ends_with("Regular rule")
  expect rows_after("5\r{right}", state)[2].ends_with("Light rule")
  expect shows(rows_after("5\r?", state), "Keys and marks")
  expect rows_after("5\r?{escape}", state) == rows_after("5\r", state)
}
