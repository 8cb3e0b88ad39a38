// One line of a ledger, and the balances that lines add up to.
import json { Json }
import time { Date }
import ./facts { booked_yen, revalued_yen }

// An amount in a document's own currency. Dinars need the third place.
pub type Amount = Decimal(3)

pub const yen_code = "JPY"

pub table Side | label: Str {
  seller       | "Seller"
  buyer        | "Buyer"
}

pub fn Side.other(self) -> Side {
  if self == :seller { :buyer } else { :seller }
}

// A correction is the posting of one of last month's, and never counts as a line. A revaluation
// changes what an invoice's goods are worth, so it has yen and no amount.
pub table Kind | label: Str {
  invoice      | "Invoice"
  credit_note  | "Credit note"
  fee          | "Fee"
  payment      | "Payment"
  correction   | "Correction"
  revaluation  | "Revaluation"
}

// The agreed point at which the goods become the receiver's.
pub table Ownership | label: Str {
  on_shipment       | "on shipment"
  on_arrival        | "on arrival"
}

// A late entry was pasted this month, but is dated on or before the signed close. An earlier line
// holds the close since which its item has differed, if it has.
pub type Origin = this_month | late | earlier(differs_since: Date?)

// An amount, and what one ledger says that it's worth.
pub data Money { amount: Amount = 0, yen: Int = 0 }

// What a line adds to the debt is split into its goods and its fees. Both are negative on a line
// that reduces the debt, whichever side's ledger it's in.
pub data Line {
  side: Side,
  number: Int,  // Where the line is in the pasted text, counted from 1.
  reference: Text,
  kind: Kind = :invoice,
  applies_to: Text = "",
  booked: Date,
  currency: Text,
  goods: Money,
  fees: Money = Money {},
  shipped: Date? = none,
  arrived: Date? = none,
  ownership: Ownership? = none,
  memo: Text = "",
  origin: Origin = :this_month,
}

// A browser has only a few megabytes for the lines that come forward.
pub Line is Json { omits_defaults = true }
pub Money is Json { omits_defaults = true }

pub fn Line.amount(self) -> Amount { @goods.amount + @fees.amount }

pub fn Line.yen(self) -> Int { @goods.yen + @fees.yen }

pub fn Line.is_invoice_of(self, side: Side) -> Bool { @side == side and @kind == :invoice }

// The books close at the end of the closing date, so a line of that day is in them.
pub fn Line.is_in_books(self, side: Side, closing: Date) -> Bool {
  @side == side and @booked <= closing
}

// The lines whose dates and terms are those of an item's voyage. A credit note that's netted
// against an invoice has those of the way back.
pub fn outward(lines: [Line]) -> List<Line> {
  has_invoice = lines.any(line => line.kind == :invoice and line.goods.amount > 0)
  lines.filter(line => line.kind != :credit_note or not has_invoice)
}

// What one side says that the buyer owes the seller, in yen.
pub fn balance(lines: [Line], side: Side, closing: Date) -> Int {
  claim result == booked_yen(lines, side, closing)

  lines.sum(line => if line.is_in_books(side, closing) { line.yen() } else { 0 })
}

// How much of that its revaluations account for.
pub fn revalued(lines: [Line], side: Side, closing: Date) -> Int {
  claim result == revalued_yen(lines, side, closing)

  lines.sum(line => if line.kind == :revaluation and line.is_in_books(side, closing) {
    line.goods.yen
  } else {
    0
  })
}

// How much more the seller says that it's owed than the buyer says that it owes.
pub fn gap(lines: [Line], closing: Date) -> Int {
  claim result == exact_gap(lines, closing)

  balance(lines, :seller, closing) - balance(lines, :buyer, closing)
}

// The same for claims, whose numbers have no limit.
pub spec fn exact_gap(lines: [Line], closing: Date) -> Int {
  lines.sum(line => share_of_gap(line, closing))
}

pub spec fn share_of_gap(line: Line, closing: Date) -> Int {
  yen = line.goods.yen + line.fees.yen
  if line.booked > closing { 0 } else if line.side == :seller { yen } else { -yen }
}
