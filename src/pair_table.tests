import ./fixtures { weight_of }
import ./screens { app_of, left, right, rows_after, shows }

test "the list tells a group rule, an exception, a zero and no rule apart" {
  rows = rows_after("")
  expect rows.has("First Second Light Bold Light rule")
  expect rows.has("T e 0* -50 T e")
  expect rows.has("q o · -10* no rule")
  expect rows.has("r v -5* +12.5* r v")
}

test "Left and Right choose the weight whose rule is named" {
  expect rows_after(each(left, right)).has("T e 0* -50 @T @o")
}

test "every weight can be reached, though they don't all fit" {
  many = app_of(List.filled_by(12, n => weight_of("T o {n + 1}", "W{n + 1}")))
  steps = each(0..12)
  expect shows(rows_after(right.repeat(steps), many), "+{steps + 1}*")
}

test "the pairs that flip can be listed, filtered and opened" {
  expect rows_after("3")[4..6] == ["r v -5* +12.5* r v", ""]
  expect rows_after("3/T o").has("Nothing here matches the filter.")
  expect rows_after("3\r")[0] == "r v flips between weights"
}
