// The items that came forward and need no more attention, which are shown as one row.
import time { Date }
import ./books { Explained, Statement, share_of_balance }
import ./keys { Key }
import ./layers { Layers }
import ./line { Side }

pub const agreed_label = "Agreed balance brought forward"

// `unsettled_invoices` have a lot that differs, or that has a new line.
pub type Agreed { pub readonly yen: Int, pub readonly is_shown: Bool, unsettled_invoices: Set<Key> }

pub fn Agreed.new(statement: Statement) -> Agreed {
  // It's the same on both sides.
  claim every side: Side {
    result.yen
      == statement.agreed_earlier
        + statement.entries.sum(entry => result.share_inside(entry, side, statement.closing))
  }

  // An invoice's lots join it only together.
  claim every one in statement.entries {
    every other in statement.entries {
      if one.item.lot is some(a) and other.item.lot is some(b) and a.invoice == b.invoice {
        result.has(one) == result.has(other)
      }
    }
  }

  var unsettled_invoices = Set<Key>()
  for at, entry in statement.entries {
    invariant every done in statement.entries[..at] {
      if done.item.lot is some(lot) and not is_settled(done) { unsettled_invoices.has(lot.invoice) }
    }

    if entry.item.lot is some(lot) and not is_settled(entry) { unsettled_invoices.add(lot.invoice) }
  }

  yen = statement.agreed_earlier
    + statement.entries.sum(entry => if joins(entry, unsettled_invoices) {
      entry.balance(:seller, statement.closing)
    } else {
      0
    })

  is_shown = yen != 0 or statement.entries.any(entry => joins(entry, unsettled_invoices))
  Agreed { yen, is_shown, unsettled_invoices }
}

pub fn Agreed.has(self, entry: Explained) -> Bool {
  // It hides no difference, even ones that cancel, and no new line. But for lots, it has all else.
  spec needs_nothing = entry.layers == Layers {}
    and every line in entry.item.lines { line.origin is :earlier(_) }
  claim if result { needs_nothing }
  claim if needs_nothing and entry.item.lot is none { result }

  joins(entry, @unsettled_invoices)
}

// An invoice's lots join only together, since they're found from all of its lines.
fn joins(entry: Explained, unsettled_invoices: Set<Key>) -> Bool {
  is_settled(entry) and not (entry.item.lot is some(lot) and unsettled_invoices.has(lot.invoice))
}

fn is_settled(entry: Explained) -> Bool {
  entry.item.lines.all(line => line.origin is :earlier(_)) and entry.layers == Layers {}
}

pub spec fn Agreed.share_inside(self, entry: Explained, side: Side, closing: Date) -> Int {
  if @has(entry) { share_of_balance(entry, side, closing) } else { 0 }
}

pub spec fn Agreed.share_outside(self, entry: Explained, side: Side, closing: Date) -> Int {
  if @has(entry) { 0 } else { share_of_balance(entry, side, closing) }
}
