import ./fixtures { weight_of }
import ./screens { app_of, rows_after, shows }

test "what interpolation leaves of a zero isn't shown as seven units" {
  residue = app_of([weight_of("@T v -7.105427357601002e-15, T v -7.105427357601002e-15")])
  rows = rows_after(each("1", "4"), residue)
  expect shows(rows, "T v -0.00…") and not shows(rows, "-7.1")
}

// True if a designer who reads this cell isn't misled. A cell that ends in … is right to its last
// place, and only an amount of five digits or more may be left unsaid.
fn is_reading_of(cell: Str, amount: F64) -> Bool {
  if cell.ends_with("#") {
    return amount.abs() >= 10000.0 and cell.starts_with("-") == (amount < 0.0)
  }

  digits = cell.strip_suffix("…") else return cell.to_float() == amount
  shown = digits.to_float() else return false
  places = (digits.cut('.').1 else "").size
  digits.starts_with("-") == (amount < 0.0) and (amount - shown).abs() <= F64(10).powi(-places)
}

test "an amount of any size reads as what it is, in each table" (digits: i32, exponent: i8) {
  text = "{digits}{each("", ".3333333333333333")}e{Int(exponent) / each(1, 16)}"
  amount = text.to_float() else panic("it's a number")
  state = app_of([weight_of("@T @v {text}, T v {text}")])
  for (keys, before) in [("", "T v "), ("4", "Regular T v "), ("\r", "Regular ")] {
    cells = rows_after(keys, state).filter_map(row => row.strip_prefix(before)?.cut(' ').0)
    expect is_reading_of(cells[0].trim_suffix("*"), amount)
  }
}
