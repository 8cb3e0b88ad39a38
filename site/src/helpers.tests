// Short ways to write dates and ledger lines in tests.
import time { Date }
import ./line { Amount, Line, Money, Side }

pub fn march(day: Int) -> Date { Date.of(2026, 3, day) else panic("March has that day") }

pub fn april(day: Int) -> Date { Date.of(2026, 4, day) else panic("April has that day") }

// An invoice in dollars, booked on 10 March.
pub fn invoice(side: Side, dollars: Amount, yen: Int, reference: Str = "A-1") -> Line {
  Line {
    side,
    number: 1,
    reference,
    booked: march(10),
    currency: "USD",
    goods: Money { amount: dollars, yen },
  }
}
