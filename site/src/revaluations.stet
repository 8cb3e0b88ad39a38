// Finds the item that each revaluation joins, once all the other lines have been paired.
import ./keys { Key }
import ./line { Line }
import ./lots
import ./pairing { Placement }

// Each goes with its invoice, or else with those that have its reference and currency. `paired` has
// the placement of each of the `others`.
pub fn place(revaluations: [Line], others: [Line], paired: [Placement]) -> List<Placement> {
  if revaluations.is_empty() { return [] }

  // Of an invoice's lots, only the first is under the invoice's key.
  var invoices = Map<Key, Placement>()
  for at, line in others {
    if line.kind == :invoice { invoices[paired[at].document] = paired[at] }
  }

  for key in spoiled_by(revaluations, others, paired) { _ = invoices.swap_remove(key) }
  own_keys = revaluations.map(keys.of_document)
  var placements = List<Placement>(), items = Map<Key, Set<Key>>()
  for at, key in own_keys {
    placement = invoices.get(keys.of_target(revaluations[at]))
      else Placement { document: key, item_id: key, basis: :no_invoice }
    items.get_or_insert(key, Set()).add(placement.item_id)
    placements.push(placement)
  }

  // Notes follow a key, which only one item may have. But one reference may revalue many invoices.
  for at, key in own_keys {
    if items[key].size == 1 { placements[at].document = key }
  }

  placements
}

// The invoices whose lots wouldn't pass the check for false disputes with their revaluations.
fn spoiled_by(revaluations: [Line], others: [Line], paired: [Placement]) -> List<Key> {
  var in_lots = Map<Key, List<Line>>()
  for at, line in others {
    if paired[at].lot is some(lot) { in_lots.get_or_insert(lot.invoice, []).push(line) }
  }

  for line in revaluations {
    if edit in_lots.get(keys.of_target(line)) is some(lines) { lines.push(line) }
  }

  in_lots.keys().filter(key => lots.split(in_lots[key]) is none)
}
