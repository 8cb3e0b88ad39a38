// Reads single cells as accountants write them. Whatever could mean two things is refused.
import time { Date }
import unicode
import ./line { Amount, Kind, Ownership }

// Yen for one unit of a currency. The rupiah and the dong need many places.
pub type Rate = Decimal(10)

// Turns full-width letters and digits into plain ones, and drops case and the spaces at the ends.
pub fn plain(cell: Str) -> Text { unicode.nfkc(cell).trim().lower_ascii() }

// Drops spaces and punctuation too, so that "INV-001" and "inv 001" are the same.
pub fn squeezed(cell: Str) -> Text {
  var kept = ""
  for char in plain(cell).chars {
    if unicode.is_letter(char) or char.is_digit() { kept.push_char(char) }
  }

  kept
}

// Reads 1,234.50 and ¥1,234, and for a negative amount -5, (5), 5-, △5 or ▲5.
pub fn read_amount(cell: Str, currency: Str) -> Amount? {
  var text = plain(cell)
  for symbol in symbols_of(currency).words() { text = text.replace(symbol, " ") }
  if without_minus(text.trim()) is some(digits) { return -(try read_unsigned(digits, currency)) }
  read_unsigned(text, currency)
}

fn read_unsigned(number: Str, currency: Str) -> Amount? {
  has_third_place = currency is "BHD" | "IQD" | "JOD" | "KWD" | "LYD" | "OMR" | "TND"
  if point_may_mark_thousands(number) and not has_third_place { return none }
  Amount.read(try ungrouped(number))
}

// Some write twelve thousand as 12.000.
fn point_may_mark_thousands(number: Str) -> Bool {
  (whole, some(fraction)) = number.trim().cut('.') else return false
  1 <= whole.size <= 3 and not whole.starts_with("0") and fraction.size == 3
}

// Any other symbol says that the number is in another currency.
table symbols_of(currency: Str) -> Str {
  "JPY"                   => "¥ 円"
  "CNY" or "CNH" or "RMB" => "¥"
  "EUR"                   => "€"
  "GBP"                   => "£"
  else                    => "$"
}

pub fn read_rate(cell: Str) -> Rate? {
  rate = try Rate.read(try ungrouped(plain(cell)))
  if rate > 0 { rate } else { none }
}

fn without_minus(text: Str) -> Str? {
  for sign in ["-", "−", "△", "▲"] {
    if text.strip_prefix(sign) is some(rest) { return rest }
  }

  if text.strip_prefix("(") is some(rest) { rest.strip_suffix(")") } else { text.strip_suffix("-") }
}

// A comma has to mark thousands, or 12,50 would be read as 1250.
fn ungrouped(number: Str) -> Text? {
  (whole, fraction) = number.trim().cut('.')
  groups = whole.split(',').list()
  if not groups.all(is_digits) or (fraction is some(digits) and not is_digits(digits)) {
    return none
  }

  if groups.size > 1 and (groups[0].size > 3 or groups[0].starts_with("0")) { return none }
  if groups[1..].any(group => group.size != 3) { return none }
  number.trim().replace(",", "")
}

fn is_digits(text: Str) -> Bool {
  not text.is_empty() and text.bytes.all(byte => byte.is_digit())
}

// Reads 2026-03-31, 2026/3/31, 20260331, 2026年3月31日, 31 Mar 2026 and March 31, 2026. It doesn't
// read 3/4/2026, since guessing the month could move an invoice across the closing date.
pub fn read_date(cell: Str) -> Date? {
  var text = plain(cell)
  if text.size == 8 and is_digits(text) {
    digits = try text.to_int()
    return date_of(digits / 10_000, digits / 100 % 100, digits % 100)
  }

  for mark in ["-", "/", ".", ",", "年", "月", "日"] { text = text.replace(mark, " ") }
  [first, second, third] = text.words().list() else return none
  if month_named(second) is some(month) and third.size == 4 {
    return date_of(try third.to_int(), month, try first.to_int())
  }

  if month_named(first) is some(month) {
    return date_of(try third.to_int(), month, try second.to_int())
  }

  date_of(try first.to_int(), try second.to_int(), try third.to_int())
}

// A year of fewer than four digits may be a day, or a year of the Reiwa era.
fn date_of(year: Int, month: Int, day: Int) -> Date? {
  if year < 1000 { none } else { Date.of(year, month, day) }
}

fn month_named(word: Str) -> Int? {
  if word.size < 3 { return none }
  1 + try time.month_names.find_where(name => name.lower_ascii().starts_with(word))
}

pub fn read_currency(cell: Str) -> Text? {
  code = plain(cell)
  if code is "yen" | "円" | "¥" { return "JPY" }
  if code.size != 3 or not code.bytes.all(byte => byte is 'a'..='z') { return none }
  code.upper_ascii()
}

pub fn read_kind(cell: Str) -> Kind? {
  match squeezed(cell) {
    "invoice" | "inv" | "bill" | "請求" | "請求書" | "売上" | "仕入" => Kind.invoice
    "creditnote" | "creditmemo" | "cn" | "return" | "返品" | "値引" | "赤伝" => Kind.credit_note
    "fee" | "charge" | "bankcharge" | "freight" | "手数料" | "運賃" => Kind.fee
    "payment" | "receipt" | "入金" | "支払" => Kind.payment
    "correction" | "修正" => Kind.correction
    "revaluation" | "評価替" | "評価替え" => Kind.revaluation
    else => none
  }
}

// An Incoterm may be followed by its place, as in "FOB Kobe".
pub fn read_ownership(cell: Str) -> Ownership? {
  text = plain(cell)
  if squeezed(text).starts_with("fobdestination") { return Ownership.on_arrival }
  if text.words().list() is ["fob", "dest" | "dest.", ..] { return Ownership.on_arrival }
  match try (text.strip_prefix("on ") else text).words().list().first() {
    "exw" | "fca" | "fas" | "fob" | "cfr" | "cif" | "cpt" | "cip" => Ownership.on_shipment
    "shipment" | "shipping" | "出荷" | "出荷基準" | "船積" | "船積基準" => Ownership.on_shipment
    "dap" | "dpu" | "ddp" | "dat" | "ddu" => Ownership.on_arrival
    "arrival" | "delivery" | "destination" | "着荷" | "着荷基準" => Ownership.on_arrival
    else => none
  }
}
