// The items that came forward and need no more attention, which are shown as one row.
import time { Date }
import ./books { Explained, Statement, share_of_balance }
import ./keys { Key }
import ./layers { Layers }
import ./line { Side }

pub const agreed_label = "Agreed balance brought forward"

// `unsettled_invoices` have a lot that differs, or that has a new line.
pub type Agreed { pub readonly yen: Int, pub readonly is_shown: Bool, unsettled_invoices: Set<Key> }

pub fn Agreed.new(statement: Statement) -> Agreed {
  // It's the same on both sides.
  claim every side: Side {
    result.yen
      == statement.agreed_earlier + statement.explained_items.sum(
        explained => result.share_inside(explained, side, statement.closing)
      )
  }

  // An invoice's lots join it only together.
  claim every one in statement.explained_items {
    every other in statement.explained_items {
      if one.item.lot is some(a) and other.item.lot is some(b) and a.invoice == b.invoice {
        result.has(one) == result.has(other)
      }
    }
  }

  var unsettled_invoices = Set<Key>()
  for at, explained in statement.explained_items {
    invariant every done in statement.explained_items[..at] {
      if done.item.lot is some(lot) and not is_settled(done) { unsettled_invoices.has(lot.invoice) }
    }

    if explained.item.lot is some(lot) and not is_settled(explained) {
      unsettled_invoices.add(lot.invoice)
    }
  }

  yen = statement.agreed_earlier
    + statement.explained_items.sum(explained => if joins(explained, unsettled_invoices) {
      explained.balance(:seller, statement.closing)
    } else {
      0
    })

  is_shown =
    yen != 0 or statement.explained_items.any(explained => joins(explained, unsettled_invoices))
  Agreed { yen, is_shown, unsettled_invoices }
}

pub fn Agreed.has(self, explained: Explained) -> Bool {
  // It hides no difference, even ones that cancel, and no new line. But for lots, it has all else.
  spec needs_nothing = explained.layers == Layers {}
    and every line in explained.item.lines { line.origin is :earlier(_) }
  claim if result { needs_nothing }
  claim if needs_nothing and explained.item.lot is none { result }

  joins(explained, @unsettled_invoices)
}

// An invoice's lots join only together, since they're found from all of its lines.
fn joins(explained: Explained, unsettled_invoices: Set<Key>) -> Bool {
  is_settled(explained)
    and not (explained.item.lot is some(lot) and unsettled_invoices.has(lot.invoice))
}

fn is_settled(explained: Explained) -> Bool {
  explained.item.lines.all(line => line.origin is :earlier(_)) and explained.layers == Layers {}
}

pub spec fn Agreed.share_inside(self, explained: Explained, side: Side, closing: Date) -> Int {
  if @has(explained) { share_of_balance(explained, side, closing) } else { 0 }
}

pub spec fn Agreed.share_outside(self, explained: Explained, side: Side, closing: Date) -> Int {
  if @has(explained) { 0 } else { share_of_balance(explained, side, closing) }
}
