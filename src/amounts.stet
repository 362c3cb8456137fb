// How an amount of spacing is written and colored.
import unicode
import extra/tui { Style }
import ./kerning { Amount }

pub fn amount_text(amount: Amount) -> Text {
  if amount == 0.0 { "0" } else if amount > 0.0 { "+{amount}" } else { "{amount}" }
}

// An amount that's too long for its column may only lose decimal places. Without its exponent or a
// whole digit, it would read as another number.
pub fn fitted_amount(amount: Amount, width: Int) -> Text {
  text = amount_text(amount)
  if text.size <= width { return text }

  sign = if amount < 0.0 { "-" } else { "+" }
  if text.contains("e-") { return "{sign}0.00…" }
  (whole, _) = text.cut('.')
  if text.contains("e") or whole.size >= width {
    "{sign}####"
  } else {
    unicode.truncate(text, width)
  }
}

pub fn amount_style(amount: Amount) -> Style {
  Style { color: if amount < 0.0 { :cyan } else if amount > 0.0 { :yellow } else { :usual } }
}
