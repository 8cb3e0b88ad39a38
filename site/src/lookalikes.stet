// Finds what both sides may have booked under different numbers, which a suggestion would have them
// book twice.
import ./books { Statement }
import ./keys { Key }
import ./line { Amount, Side }
import ./surplus { Form, Surplus }

// Two amounts may be the same thing if they differ by no more than this much of the seller's.
const max_percent_apart = 5

// A surplus, as it's known in one of its places.
pub data Candidate { form: Form, side: Side, amount: Amount, currency: Text, key: Key, name: Text }

// An item has a surplus of the form `own`, and `other` is the other side's that's nearest to it.
pub data Lookalike { own: Form, other: Candidate }

// By the item's id. An item has at most two: one as a document, and then one for its fees.
pub type Lookalikes = Map<Key, List<Lookalike>>

pub fn find(statement: Statement) -> Lookalikes {
  (documents, fees) = (surplus.of_documents(statement), surplus.of_fees(statement))
  var found: Lookalikes = Map()
  for nearest in [
    nearest_by_item(documents, documents),
    nearest_by_item(fees.on_invoices, fees.alone),
    nearest_by_item(fees.alone, fees.on_invoices),
  ] {
    for item_id, lookalike in nearest { found.get_or_insert(item_id, []).push(lookalike) }
  }

  found
}

// An item that has several of `owns` goes by the first that's like any of `others`.
fn nearest_by_item(owns: [Surplus], others: [Surplus]) -> Map<Key, Lookalike> {
  candidates = by_side_and_currency(others)
  var found = Map<Key, Lookalike>()
  for own in owns {
    opposite = candidates.get((own.side.other(), own.currency)) else continue
    other = nearest(own, opposite) else continue
    for place in own.places {
      if not found.has(place.item_id) { found[place.item_id] = Lookalike { own: own.form, other } }
    }
  }

  found
}

// Each list is in order of amount. Equal amounts go by their keys and forms, so that the one that's
// named doesn't depend on the order of the rows.
fn by_side_and_currency(surpluses: [Surplus]) -> Map<(Side, Text), List<Candidate>> {
  var lists = Map<(Side, Text), List<Candidate>>()
  for one in surpluses {
    (form, side, amount, currency) = (one.form, one.side, one.amount, one.currency)
    edit list = lists.get_or_insert((side, currency), [])
    for place in one.places {
      list.push(Candidate { form, side, amount, currency, key: place.key, name: place.name })
    }
  }

  for _, edit list in lists { list.sort_by(one => (one.amount, one.key, Int(one.form))) }

  lists
}

// Only the next below and the next above can be the nearest that's alike.
fn nearest(own: Surplus, sorted: [Candidate]) -> Candidate? {
  above = sorted.partition_point(other => other.amount < own.amount)
  sorted[max(above - 1, 0)..min(above + 1, sorted.size)]
    .filter(other => are_alike(own, other))
    .min_by(other => (other.amount - own.amount).abs())
}

fn are_alike(own: Surplus, other: Candidate) -> Bool {
  sellers = if own.side == :seller { own.amount } else { other.amount }
  apart = (own.amount - other.amount).abs()
  i128(apart.units) * 100 <= i128(sellers.abs().units) * max_percent_apart
}
