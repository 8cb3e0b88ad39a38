// Applies the corrections that the accountant has assigned to each side.
import json { Json }
import ./books { Explained, Statement }
import ./keys { Key }
import ./layers { Layer }
import ./line { Side }

// One layer of one item. An assignment is to all three fields, so it's set aside if the amount
// changes, and never corrects a figure that nobody has looked at.
pub data Difference { item_id: Key, layer: Layer, yen: Int }
pub Difference is Json

pub type Assignments = Map<Difference, Side>

pub fn differences_in(explained: Explained) -> List<Difference> {
  claim result.sum(difference => difference.yen) == explained.layers.exact_total()

  // Each layer that has an amount is one difference, of just that amount, under this item's id.
  claim every difference: Difference {
    result.count_of(difference) == if is_in(difference, explained) { 1 } else { 0 }
  }

  var differences = List<Difference>()
  for layer in Layer.all {
    yen = explained.layers.of(layer)
    if yen != 0 {
      differences.push(Difference { item_id: explained.item.id, layer, yen })
    }
  }

  differences
}

pub data Correction { difference: Difference, side: Side }

// What it adds to that side's balance. The seller comes down to the buyer, or the buyer goes up.
pub fn Correction.change(self) -> Int {
  if @side == :seller { -@difference.yen } else { @difference.yen }
}

pub fn Correction.change_to(self, side: Side) -> Int {
  claim result == moved(self, side)

  if @side == side { @change() } else { 0 }
}

// The same for claims, whose numbers have no limit.
pub spec fn moved(made: Correction, side: Side) -> Int {
  if made.side != side { return 0 }
  if side == :seller { -made.difference.yen } else { made.difference.yen }
}

// The two balances after their corrections, and the differences that nobody has been assigned.
pub data Settlement {
  seller_balance: Int,
  buyer_balance: Int,
  corrections: List<Correction> = [],
  open: List<Difference> = [],
}

pub fn Settlement.gap(self) -> Int { @seller_balance - @buyer_balance }

pub fn settle(statement: Statement, assignments: Assignments) -> Settlement {
  // What's left of the gap is exactly what's still open.
  claim result.seller_balance - result.buyer_balance == result.open.sum(open => open.yen)

  // A balance moves only by the corrections that were assigned to its own side.
  claim result.seller_balance == statement.seller_balance - taken_by(result.corrections, :seller)
  claim result.buyer_balance == statement.buyer_balance + taken_by(result.corrections, :buyer)
  claim every made in result.corrections { assignments.get(made.difference) == made.side }
  claim every open in result.open { not assignments.has(open) }

  // Each of the statement's differences is either corrected or open, and nothing else is.
  claim every difference: Difference {
    result.corrections.count(made => made.difference == difference)
        + result.open.count_of(difference)
      == statement.explained_items.count(explained => is_in(difference, explained))
  }

  var settlement = Settlement {
    seller_balance: statement.seller_balance,
    buyer_balance: statement.buyer_balance,
  }

  differences = all_differences(statement)
  for at, difference in differences {
    invariant settlement.seller_balance - settlement.buyer_balance
      == settlement.open.sum(open => open.yen) + differences[at..].sum(rest => rest.yen)
    invariant every counted: Difference {
      settlement.corrections.count(made => made.difference == counted)
          + settlement.open.count_of(counted)
        == differences[..at].count_of(counted)
    }

    side = assignments.get(difference) else {
      settlement.open.push(difference)
      continue
    }

    settlement.corrections.push(Correction { difference, side })
    match side {
      :seller => settlement.seller_balance -= difference.yen
      :buyer => settlement.buyer_balance += difference.yen
    }
  }

  settlement
}

fn all_differences(statement: Statement) -> List<Difference> {
  claim result.sum(difference => difference.yen)
    == statement.seller_balance - statement.buyer_balance
  claim every difference: Difference {
    result.count_of(difference)
      == statement.explained_items.count(explained => is_in(difference, explained))
  }

  var differences = List<Difference>()
  for at, explained in statement.explained_items {
    invariant differences.sum(difference => difference.yen)
      == statement.explained_items[..at].sum(done => done.layers.exact_total())

    differences.append(differences_in(explained))
  }

  differences
}

pub spec fn is_in(difference: Difference, explained: Explained) -> Bool {
  layers = explained.layers
  difference.item_id == explained.item.id
    and difference.yen != 0
    and difference.yen == match difference.layer {
      :transit => layers.transit
      :exchange => layers.exchange
      :fees => layers.fees
      :dispute => layers.dispute
      :unresolved => layers.unresolved
    }
}

spec fn taken_by(corrections: [Correction], side: Side) -> Int {
  corrections.sum(made => if made.side == side { made.difference.yen } else { 0 })
}
