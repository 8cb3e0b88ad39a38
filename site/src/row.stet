// Turns one row of cells into a ledger line, or says what's wrong with it.
import time { Date }
import ./cells
import ./columns { Column }
import ./line { Amount, Kind, Line, Money, Side, yen_code }

const kinds = "Invoice, Credit note, Fee, Payment, Revaluation or Correction"

// A blank cell is left out.
pub data Row { number: Int, cells: Map<Column, Text> }

pub data Problem { line_number: Int, message: Text }

// How a ledger writes its credit notes and payments. Either way, they reduce the debt.
pub table CreditSign | label: Str {
  minus              | "with a minus"
  plain              | "without a minus"
}

pub fn Row.line(self, side: Side) -> Line {
  claim if succeeds { result.side == side and result.number == @number }
  claim if fails problem { problem.line_number == @number }

  // A credit note or a payment never adds to the debt, and a payment has no voyage.
  claim if succeeds and result.kind is :credit_note | :payment {
    result.goods.amount.units + result.fees.amount.units <= 0
  }

  claim if succeeds and result.kind == :payment {
    result.shipped is none and result.arrived is none
  }

  // A line in yen is worth its own amount, so it can't differ by a rate.
  claim if succeeds and result.currency == "JPY" {
    result.goods.amount.units + result.fees.amount.units
      == (result.goods.yen + result.fees.yen) * 1000
  }

  // A revaluation has only yen, in a foreign currency.
  claim if succeeds and result.kind == :revaluation {
    result.currency != "JPY"
      and result.goods.amount.units == 0
      and result.fees == Money {}
      and result.shipped is none
      and result.arrived is none
      and result.ownership is none
  }

  reference = @cells.get(:reference) else ""
  if cells.squeezed(reference).is_empty() { @refuse("It has no reference.") }

  booked = @date(:booked) else @refuse("It has no date.")
  currency =
    @read(:currency, "a three-letter code", cells.read_currency) else @refuse("It has no currency.")
  stated_kind = @read(:kind, kinds, cells.read_kind)
  (applies_to, memo) = (@cells.get(:applies_to) else "", @cells.get(:memo) else "")
  if stated_kind == :revaluation {
    goods = Money { yen: @revalued_yen(currency) }
    return Line {
      side,
      number: @number,
      reference,
      kind: :revaluation,
      applies_to,
      booked,
      currency,
      goods,
      memo,
    }
  }

  written = @money_in(:amount, currency) else @refuse("It has no amount.")
  kind = stated_kind else if written < 0 { Kind.credit_note } else { Kind.invoice }
  amount = added_to_debt(written, kind)
  whole = Money { amount, yen: @yen(amount, currency, kind) }
  fees = if kind == :fee { whole } else { @included_fee(whole, currency) }
  (shipped, arrived) = if kind == :payment { (none, none) } else { @voyage() }

  Line {
    side,
    number: @number,
    reference,
    kind,
    applies_to,
    booked,
    currency,
    goods: Money { amount: whole.amount - fees.amount, yen: whole.yen - fees.yen },
    fees,
    shipped,
    arrived,
    ownership: @read(:terms, "an Incoterm, Shipment or Arrival", cells.read_ownership),
    memo,
  }
}

fn Row.revalued_yen(self, currency: Str) -> Int {
  if currency == yen_code {
    @refuse("It’s a Revaluation, so it needs a foreign Currency.")
  }

  for column in [Column.amount, Column.fee] {
    if (@money_in(column, currency) else 0) != 0 {
      @refuse("It’s a Revaluation, so its {column.label} has to be blank or zero.")
    }
  }

  @whole_yen(@money_in(:yen, yen_code) else @refuse("It’s a Revaluation, so it needs a Yen value."))
}

// Some systems print credit notes and payments with a minus, and some don't.
fn added_to_debt(amount: Amount, kind: Kind) -> Amount {
  if kind is :credit_note | :payment { -amount.abs() } else { amount }
}

// It's none unless the row's Type is a credit note or a payment, and its amount isn't zero.
pub fn Row.credit_sign(self, currency: Str) -> CreditSign? {
  if cells.read_kind(try @cells.get(:kind)) is not some(:credit_note | :payment) { return none }
  written = try @money_in(:amount, currency)
  if written == 0 { return none }
  if written < 0 { CreditSign.minus } else { CreditSign.plain }
}

fn Row.yen(self, amount: Amount, currency: Str, kind: Kind) -> Int {
  stated = @money_in(:yen, yen_code).map(yen => added_to_debt(yen, kind))
  if currency == yen_code and stated is some(yen) and yen != amount {
    @refuse("It’s in yen, but its Amount and its Yen differ.")
  }

  yen = if currency == yen_code { amount } else { stated else @converted(amount) }
  whole = @whole_yen(yen)
  if (amount > 0 and yen < 0) or (amount < 0 and yen > 0) {
    @refuse("Its Amount and its Yen have opposite signs.")
  }

  whole
}

fn Row.whole_yen(self, yen: Amount) -> Int {
  if yen.units % 1000 != 0 { @refuse("It has a fraction of a yen.") }
  yen.to_int(:down)
}

fn Row.converted(self, amount: Amount) -> Amount {
  rate = @read(:rate, "a number above zero", cells.read_rate)
    else @refuse("It needs a Rate or a Yen value.")
  amount.mul_to_places(rate, 0, :half_up) else @refuse("It’s too large to add up.")
}

// The fee is valued at the line's own rate.
fn Row.included_fee(self, whole: Money, currency: Str) -> Money {
  size = (@money_in(:fee, currency) else 0).abs()
  if size == 0 { return Money {} }
  if size > whole.amount.abs() {
    @refuse("Its Fee is more than its Amount, which includes the fee.")
  }

  Money {
    amount: if whole.amount < 0 { -size } else { size },
    yen: Int(i128(whole.yen) * size.units / whole.amount.abs().units),
  }
}

fn Row.voyage(self) -> (Date?, Date?) {
  (shipped, arrived) = (@date(:shipped), @date(:arrived))
  if shipped is some(start) and arrived is some(end) and end < start {
    @refuse("It arrives before it’s shipped.")
  }

  (shipped, arrived)
}

fn Row.date(self, column: Column) -> Date? {
  @read(column, "a date such as 2026-03-31 or 31 Mar 2026", cells.read_date)
}

fn Row.money_in(self, column: Column, currency: Str) -> Amount? {
  @read(
    column,
    "a number of {currency}, such as 1,234.50",
    cell => cells.read_amount(cell, currency),
  )
}

// Returns none for a blank cell, and fails for one that can't be read.
fn Row.read<T: Owned>(self, column: Column, expected: Str, parse: fn(Str) -> T?) -> T? {
  cell = try @cells.get(column)
  parse(cell) else @refuse("{column.label} “{cell}” isn’t {expected}.")
}

pub fn Row.refuse(self, message: Str) -> never { fail Problem { line_number: @number, message } }
