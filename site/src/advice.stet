// Suggests which side should make a correction.
import time { Date }
import ./books { Item, Statement }
import ./corrections { Assignments, differences_in }
import ./finding
import ./layers { Layer }
import ./line { Amount, Line, Ownership, Side, outward }
import ./summary
import ./tally { Tally }

// The lines' own terms come before the companies' `usual` ones. It's none if they contradict.
pub fn agreed_ownership(lines: [Line], usual: Ownership) -> Ownership? {
  stated = outward(lines).filter_map(line => line.ownership)
  first = stated.first() else return usual
  if stated.all(other => other == first) { first } else { none }
}

// Whether the goods had changed hands at the close. It's none if the lines don't settle that.
pub fn has_changed_hands(lines: [Line], closing: Date, usual: Ownership) -> Bool? {
  ownership = try agreed_ownership(lines, usual)
  days = outward(lines)
    .filter_map(line => if ownership == :on_shipment { line.shipped } else { line.arrived })
  if days.is_empty() { return none }
  if days.all(day => day <= closing) { return true }
  if days.all(day => day > closing) { false } else { none }
}

// A dispute gets no suggestion, since only the two companies can say who's right.
fn suggest(lines: [Line], layer: Layer, closing: Date, usual: Ownership) -> Side? {
  claim if layer == :dispute { result is none }

  now = Tally.at(lines, closing)
  match layer {
    :transit => side_out_of_step(lines, closing, usual)
    :exchange => Side.buyer
    :fees => if now.seller.fees.yen.abs() < now.buyer.fees.yen.abs() {
      Side.seller
    } else {
      Side.buyer
    }
    :dispute => none
    :unresolved => {
      if not Tally.in_the_end(lines).totals_agree() { return none }
      if finding.has_one_currency(lines) { side_out_of_step(lines, closing, usual) } else { none }
    }
  }
}

// If the goods have changed hands, one side is late. If they haven't, the other is early.
fn side_out_of_step(lines: [Line], closing: Date, usual: Ownership) -> Side? {
  booked_by = try Tally.at(lines, closing).lone_side()
  if try has_changed_hands(lines, closing, usual) { booked_by.other() } else { booked_by }
}

// What a document without a partner has in one side's books at the close.
data Unpaired { side: Side, amount: Amount, currency: Text }

fn Unpaired.of(item: Item, closing: Date) -> Unpaired? {
  if item.basis != :none_found { return none }
  line = summary.main_line(item.lines)
  amount = Tally.at(item.lines, closing).of(line.side).amount()
  Unpaired { side: line.side, amount, currency: line.currency }
}

// A suggested side for each difference that has one, and hasn't been assigned.
pub fn suggestions(statement: Statement, assigned: Assignments, usual: Ownership) -> Assignments {
  claim every difference, _ in result { not assigned.has(difference) }
  claim every difference, _ in result { difference.layer != :dispute }

  unpaired =
    Set.of(statement.entries.filter_map(entry => Unpaired.of(entry.item, statement.closing)))
  var suggested: Assignments = Map()
  for entry in statement.entries {
    // The other side may have it under another number, and would then book it twice.
    if Unpaired.of(entry.item, statement.closing) is some(one)
        and unpaired.has(Unpaired { ..one, side: one.side.other() }) {
      continue
    }

    for difference in differences_in(entry) {
      if assigned.has(difference) { continue }
      suggested[difference] =
        suggest(entry.item.lines, difference.layer, statement.closing, usual) else continue
    }
  }

  suggested
}
