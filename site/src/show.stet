// How figures and dates are written, on the page and in what it exports.
import time { Date }
import ./line { Amount, Line, yen_code }

pub fn yen(value: Int) -> Text { "{minus_if(value < 0)}¥{value.abs().with_commas()}" }

pub fn signed_yen(value: Int) -> Text {
  if value > 0 { "+{yen(value)}" } else { yen(value) }
}

pub fn amount(value: Amount, currency: Str) -> Text {
  digits = value.abs().text()
  unneeded = if currency == yen_code { ".000" } else { "0" }
  "{minus_if(value < 0)}{currency} {(digits.strip_suffix(unneeded) else digits).with_commas()}"
}

// The rate that a foreign line's two values imply.
pub fn rate(line: Line) -> Text? {
  if line.currency == yen_code or line.amount() == 0 { return none }
  implied = F64(line.yen()) * 1000.0 / F64(line.amount().units)
  implied.to_fixed(if implied < 10.0 { 6 } else { 2 })
}

fn minus_if(is_negative: Bool) -> Str {
  if is_negative { "−" } else { "" }
}

pub fn day(date: Date) -> Text {
  "{date.day} {time.month_names[date.month - 1].first_bytes(3)}"
}

pub fn date(value: Date) -> Text { "{day(value)} {value.year}" }

// A lot is told from the others of its invoice by its shipment date.
pub fn reference(text: Str, lot: Date?) -> Text {
  if lot is some(shipped) { "{text} (shipped {date(shipped)})" } else { text }
}

expect yen(-1_234_567) == "−¥1,234,567" and signed_yen(5) == "+¥5" and signed_yen(0) == "¥0"
expect amount(-1200, "USD") == "−USD 1,200.00" and amount(1200, "JPY") == "JPY 1,200"
expect amount(1.125, "KWD") == "KWD 1.125"
expect date(Date { year: 2026, month: 12, day: 1 }) == "1 Dec 2026"
