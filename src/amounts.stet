// How an amount of spacing is written and colored.
import unicode
import extra/tui { Style }
import ./kerning { Amount }

const too_large = "####"

pub fn amount_text(amount: Amount) -> Text { "{sign_of(amount)}{amount.abs()}" }

pub fn fitted_amount(amount: Amount, width: Int) -> Text {
  sign = sign_of(amount)
  sign + fitted_digits(amount.abs(), width - sign.size)
}

fn sign_of(amount: Amount) -> Str {
  if amount < 0.0 { "-" } else if amount > 0.0 { "+" } else { "" }
}

// Writes a number that isn't negative, with no sign. One that's too long for its column may only
// lose decimal places. Without its exponent or a whole digit, it would read as another number.
pub fn fitted_digits(number: F64, width: Int) -> Text {
  if not number.is_finite() { return too_large }

  text = "{number}"
  if text.size <= width { return text }
  if text.contains("e-") { return "0.00…" }
  (whole, _) = text.cut('.')
  if text.contains("e") or whole.size >= width { too_large } else { unicode.truncate(text, width) }
}

pub fn amount_style(amount: Amount) -> Style {
  Style { color: if amount < 0.0 { :cyan } else if amount > 0.0 { :yellow } else { :usual } }
}
