// Suggests which side should make a correction.
import time { Date }
import ./books { Explained, Statement }
import ./corrections { Assignments, differences_in }
import ./facts { is_cancelled }
import ./finding { Diagnosis }
import ./layers { Layer }
import ./line { Line, Ownership, Side }
import ./lookalikes { Lookalike }
import ./ownership { has_changed_hands }
import ./tally { Tally }

// A dispute gets no suggestion, since only the two companies can say who's right.
fn suggest(lines: [Line], layer: Layer, closing: Date, usual: Ownership) -> Side? {
  claim if layer == :dispute { result is none }

  match layer {
    :transit => side_out_of_step(lines, closing, usual)
    :exchange => Side.buyer
    :fees => side_with_smaller_fees(Tally.at(lines, closing))
    :dispute => none
    :unresolved => {
      if not Tally.in_the_end(lines).totals_agree() { return none }
      if finding.has_one_currency(lines) { side_out_of_step(lines, closing, usual) } else { none }
    }
  }
}

fn side_with_smaller_fees(now: Tally) -> Side {
  if now.seller.fees.yen.abs() < now.buyer.fees.yen.abs() { :seller } else { :buyer }
}

// If the goods have changed hands, one side is late. If they haven't, the other is early.
fn side_out_of_step(lines: [Line], closing: Date, usual: Ownership) -> Side? {
  booked_by = try Tally.at(lines, closing).lone_side()
  if try has_changed_hands(lines, closing, usual) { booked_by.other() } else { booked_by }
}

// The other side may have it under another number, and would then book it twice.
fn is_held_back(explained: Explained, layer: Layer, by: Lookalike, closing: Date) -> Bool {
  match by.own {
    :document | :lot => true
    :lone_fee | :extra_fees | :fees_of_lots => has_fees(explained, layer, closing)
  }
}

// Whether a layer has any of the item's difference in fees. Goods that are at sea, or booked late,
// can have their fees with them.
fn has_fees(explained: Explained, layer: Layer, closing: Date) -> Bool {
  is_apart = explained.uncorrected.fees == Tally.at(explained.item.lines, closing).fees_gap()
  layer == :fees or (layer != :exchange and not is_apart)
}

// A suggested side for each difference that has one, and hasn't been assigned.
pub fn suggestions(statement: Statement, assigned: Assignments, usual: Ownership) -> Assignments {
  claim every difference, _ in result { not assigned.has(difference) }
  claim every difference, _ in result { difference.layer != :dispute }

  // Nobody is told to correct a cancelled invoice.
  claim every difference, _ in result {
    any explained in statement.explained_items {
      explained.item.id == difference.item_id
        and not is_cancelled(explained.item, statement.closing)
    }
  }

  alike = lookalikes.find(statement)
  var suggested: Assignments = Map()
  for explained in statement.explained_items {
    differences = differences_in(explained)
    if differences.is_empty() { continue }
    diagnosis = Diagnosis(explained.item, statement.closing)
    if diagnosis.finding is :cancelled(_) { continue }

    for difference in differences {
      if assigned.has(difference) { continue }
      if alike.get(explained.item.id) is some(found)
          and found.any(one => is_held_back(explained, difference.layer, one, statement.closing)) {
        continue
      }

      suggested[difference] =
        suggest(diagnosis.lines, difference.layer, statement.closing, usual) else continue
    }
  }

  suggested
}
