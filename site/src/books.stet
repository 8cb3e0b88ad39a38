// Both ledgers, gathered into items, and the statement that they give on any closing date.
import time { Date }
import ./choices { Choices }
import ./corrections { moved }
import ./facts { booked_yen, is_cancelled, is_lot_under_way, is_of_lot }
import ./finding { Diagnosis }
import ./item { Item }
import ./keys { Key }
import ./layers { Layer, Layers, explain, gap_is_difference_of_sides, is_within, split_gap }
import ./line { Line, Side, balance, exact_gap }
import ./opening { Opening, Posted, carried_yen, reversed_moves }
import ./pairing { Placement }
import ./standing { Placed }

// `lines` includes those that came forward, and `agreed` is the total of the earlier ones that
// didn't.
pub type Books {
  pub readonly lines: List<Line>,
  pub readonly items: List<Item>,
  pub readonly agreed: Int = 0,
  pub readonly standing: List<Placed> = [],
}
  // Pairing never loses a line, counts one twice or changes one.
  claim every line: Line {
    @items.sum(item => item.lines.count_of(line)) == @lines.count_of(line)
  }

  // So it loses no yen, from either balance or from the gap.
  claim every side: Side {
    every closing: Date {
      @items.sum(item => booked_yen(item.lines, side, closing)) == booked_yen(@lines, side, closing)
    }
  }

  claim every closing: Date {
    @items.sum(item => exact_gap(item.lines, closing)) == exact_gap(@lines, closing)
  }

  // An assignment or a note names its item by id, and an item is named after one of its lines.
  claim has_distinct_ids(@items)
  claim every item in @items { not item.lines.is_empty() }

pub fn Books.new(lines: [Line], choices: Choices, opening: Opening? = none) -> Books {
  claim if opening is none {
    result.lines == lines and result.agreed == 0 and result.standing.is_empty()
  }

  // Each balance is the signed corrected one, plus the reversals and the new lines.
  claim if opening is some(signed) and signed.is_all_booked_by(signed.closing) {
    every side: Side {
      every closing: Date {
        if closing > signed.closing {
          result.exact_balance(side, closing)
            == signed.exact_balance(side)
              - reversed_moves(signed.reversals, side)
              + booked_yen(lines, side, closing)
        }
      }
    }
  }

  brought = opening
    else return Books { lines, items: gather(lines, pairing.propose(lines, choices)) }

  // The seller's come first, as in a first month, since a pair is known by its first document.
  all = (brought.lines() + lines).sorted_by(line => Int(line.side))

  prove every side: Side {
    brought.items.sum(item => carried_yen(item, side, brought.closing))
      == brought.items.sum(item => booked_yen(item.lines, side, brought.closing))
        + brought.items.sum(item => item.posted.sum(posted => moved(posted.correction, side)))
  }

  items = gather(all, pairing.propose(all, choices, signed: brought.pairs))
  Books { lines: all, items, agreed: brought.agreed, standing: standing.place(brought, items) }
}

fn gather(lines: [Line], placements: [Placement]) -> List<Item> {
  require placements.size == lines.size
  claim every line: Line {
    result.sum(item => item.lines.count_of(line)) == lines.count_of(line)
  }

  claim every side: Side {
    every closing: Date {
      result.sum(item => booked_yen(item.lines, side, closing)) == booked_yen(lines, side, closing)
    }
  }

  claim has_distinct_ids(result)
  claim every item in result { not item.lines.is_empty() }
  claim every closing: Date {
    result.sum(item => exact_gap(item.lines, closing)) == exact_gap(lines, closing)
  }

  var items = Map<Key, Item>()
  for at, line in lines {
    invariant every id, item in items { item.id == id and not item.lines.is_empty() }
    invariant every counted: Line {
      items.values().sum(item => item.lines.count_of(counted)) == lines[..at].count_of(counted)
    }

    invariant every side: Side {
      every closing: Date {
        items.values().sum(item => booked_yen(item.lines, side, closing))
          == booked_yen(lines[..at], side, closing)
      }
    }

    invariant every closing: Date {
      items.values().sum(item => exact_gap(item.lines, closing)) == exact_gap(lines[..at], closing)
    }

    (id, basis, lot) = (placements[at].item_id, placements[at].basis, placements[at].lot)
    edit item = items.get_or_insert(id, Item { id, basis, lot, lines: [] })
    item.lines.push(line)
    item.documents.add(placements[at].document)
  }

  items.values()
}

spec fn has_distinct_ids(items: [Item]) -> Bool {
  every later in 0..items.size {
    every earlier in 0..later { items[earlier].id != items[later].id }
  }
}

// `excess` is the part of an earlier correction that its own layer didn't have.
pub data Applied { posted: Posted, excess: Int }

// An item on one closing date. `layers` are what's left of the lines' own, `uncorrected`, after the
// `earlier` corrections.
pub data Explained { item: Item, uncorrected: Layers, layers: Layers, earlier: List<Applied> = [] }

// What the item has in one side's balance.
pub fn Explained.balance(self, side: Side, closing: Date) -> Int {
  claim result == share_of_balance(self, side, closing)

  balance(@item.lines, side, closing) + @corrected(side)
}

pub fn Explained.corrected(self, side: Side) -> Int {
  @earlier.sum(applied => applied.posted.correction.change_to(side))
}

pub spec fn share_of_balance(explained: Explained, side: Side, closing: Date) -> Int {
  booked_yen(explained.item.lines, side, closing)
    + explained.earlier.sum(applied => moved(applied.posted.correction, side))
}

spec fn is_balanced(explained: Explained, closing: Date) -> Bool {
  explained.layers.exact_total()
    == share_of_balance(explained, :seller, closing) - share_of_balance(explained, :buyer, closing)
}

fn Explained.take_off(edit self, posted: Posted) {
  claim @item == old @item and @uncorrected == old @uncorrected and not @earlier.is_empty()
  claim is_within(@layers, old @layers)

  // Only its own layer and Unresolved change, and its own as far as zero.
  spec corrected = posted.correction.difference
  claim every layer: Layer {
    if layer != :unresolved {
      (before, now) = ((old @layers).of(layer), @layers.of(layer))
      if layer != corrected.layer or (before > 0) != (corrected.yen > 0) {
        now == before
      } else {
        now.abs() == max(before.abs() - corrected.yen.abs(), 0)
      }
    }
  }

  claim @layers.exact_total() == (old @layers).exact_total() - posted.correction.difference.yen
  claim every side: Side {
    every closing: Date {
      share_of_balance(self, side, closing)
        == share_of_balance(old self, side, closing) + moved(posted.correction, side)
    }
  }

  difference = posted.correction.difference
  excess = @layers.take_off(difference.layer, difference.yen)
  @earlier.push(Applied { posted, excess })
}

fn explain_item(item: Item, closing: Date) -> Explained {
  claim result.layers.exact_total() == exact_gap(item.lines, closing)

  // Whatever is left of a cancelled invoice is unresolved. Any other item is as its diagnosis's
  // lines explain it, and those are all of its own unless it's credited in full.
  claim if item.basis != :credited { result.layers == explain(result.item.lines, closing) }
  claim if is_cancelled(item, closing) {
    result.layers == Layers { unresolved: result.layers.unresolved }
  } else {
    result.layers == explain(Diagnosis(item.with_own_dates(), closing).lines, closing)
  }

  claim result.uncorrected == result.layers and result.earlier.is_empty()
  claim every side: Side {
    share_of_balance(result, side, closing) == booked_yen(item.lines, side, closing)
  }

  claim is_balanced(result, closing)

  // The item is as it was, but for the dates of a lot's fees.
  claim result.item == Item { ..item, lines: result.item.lines }
  claim result.item.lines.size == item.lines.size
  claim every at, line in item.lines {
    result.item.lines[at]
      == if item.lot is some(lot) and not is_of_lot(line, lot.shipped) {
        Line { ..line, shipped: none, arrived: none }
      } else {
        line
      }
  }

  // A lot is in transit only if its own shipment and arrival straddle the close.
  claim if item.lot is some(lot) and result.layers.transit != 0 {
    is_lot_under_way(item.lines, lot.shipped, closing)
  }

  proof gap_is_difference_of_sides(item.lines, closing)
  own = item.with_own_dates()
  diagnosis = Diagnosis(own, closing)
  layers = split_gap(diagnosis.finding, diagnosis.lines, closing)
  Explained { item: own, uncorrected: layers, layers }
}

// `agreed_earlier` is in both balances, and in no item.
pub type Statement {
  pub readonly closing: Date,
  pub readonly seller_balance: Int,
  pub readonly buyer_balance: Int,
  pub readonly agreed_earlier: Int,
  pub readonly explained_items: List<Explained>,
  pub readonly totals: Layers,
}
  // The explanations and the unresolved remainder equal the total gap, to the yen.
  claim @totals.exact_total() == @seller_balance - @buyer_balance
  claim @explained_items.sum(explained => explained.layers.exact_total())
    == @seller_balance - @buyer_balance
  claim is_sum_of(@totals, @explained_items)

  // Each balance is made up of its items' shares, and an item's layers are the gap between those.
  claim @seller_balance
    == @agreed_earlier
      + @explained_items.sum(explained => share_of_balance(explained, :seller, @closing))
  claim @buyer_balance
    == @agreed_earlier
      + @explained_items.sum(explained => share_of_balance(explained, :buyer, @closing))
  claim every explained in @explained_items { is_balanced(explained, @closing) }

  // An earlier correction never creates or enlarges a transit, exchange, fee or dispute layer.
  claim every explained in @explained_items { is_within(explained.layers, explained.uncorrected) }

pub fn Statement.gap(self) -> Int { @seller_balance - @buyer_balance }

// The balances are added up from the ledgers themselves, and not from the items.
pub fn Books.statement(self, closing: Date) -> Statement {
  claim result.closing == closing
  claim result.seller_balance == @exact_balance(:seller, closing)
  claim result.buyer_balance == @exact_balance(:buyer, closing)
  claim result.explained_items.size == @items.size
  claim every at, item in @items {
    every side: Side {
      booked_yen(result.explained_items[at].item.lines, side, closing)
        == booked_yen(item.lines, side, closing)
    }
  }

  claim every at, item in @items {
    is_corrected_from(result.explained_items[at], explain_item(item, closing))
  }

  booked = @items.map(item => explain_item(item, closing))
  prove booked.sum(explained => explained.layers.exact_total())
    == @items.sum(item => exact_gap(item.lines, closing))
  prove every side: Side {
    booked.sum(explained => share_of_balance(explained, side, closing))
      == @items.sum(item => booked_yen(item.lines, side, closing))
  }

  proof gap_is_difference_of_sides(@lines, closing)
  explained_items = @with_corrections(booked, closing)
  Statement {
    closing,
    seller_balance: @balance(:seller, closing),
    buyer_balance: @balance(:buyer, closing),
    agreed_earlier: @agreed,
    explained_items,
    totals: sum_of(explained_items),
  }
}

fn Books.with_corrections(
  self,
  take explained_items: List<Explained>,
  closing: Date,
) -> List<Explained> {
  proved require every explained in explained_items {
    is_balanced(explained, closing) and explained.layers == explained.uncorrected
  }

  claim result.size == (old explained_items).size
  claim every at, explained in result {
    is_corrected_from(explained, (old explained_items)[at]) and is_balanced(explained, closing)
  }

  claim every side: Side {
    result.sum(explained => share_of_balance(explained, side, closing))
      == (old explained_items).sum(explained => share_of_balance(explained, side, closing))
        + @standing.sum(placed => moved(placed.posted.correction, side))
  }

  for placed in @standing {
    invariant every at, explained in explained_items {
      is_corrected_from(explained, (old explained_items)[at]) and is_balanced(explained, closing)
    }

    explained_items[placed.home(@items, closing)].take_off(placed.posted)
  }

  explained_items
}

// An item is as its lines explain it, but for what earlier corrections have taken off.
spec fn is_corrected_from(explained: Explained, booked: Explained) -> Bool {
  explained.item == booked.item
    and explained.uncorrected == booked.layers
    and is_within(explained.layers, booked.layers)
    and if explained.earlier.is_empty() { explained.layers == booked.layers }
}

fn Books.balance(self, side: Side, closing: Date) -> Int {
  claim result == @exact_balance(side, closing)

  @agreed
    + balance(@lines, side, closing)
    + @standing.sum(placed => placed.posted.correction.change_to(side))
}

pub spec fn Books.exact_balance(self, side: Side, closing: Date) -> Int {
  @agreed
    + booked_yen(@lines, side, closing)
    + @standing.sum(placed => moved(placed.posted.correction, side))
}

fn sum_of(explained_items: [Explained]) -> Layers {
  claim is_sum_of(result, explained_items)
  claim result.exact_total() == explained_items.sum(explained => explained.layers.exact_total())

  var sum = Layers {}
  for explained in explained_items {
    sum.transit += explained.layers.transit
    sum.exchange += explained.layers.exchange
    sum.fees += explained.layers.fees
    sum.dispute += explained.layers.dispute
    sum.unresolved += explained.layers.unresolved
  }

  sum
}

spec fn is_sum_of(sum: Layers, explained_items: [Explained]) -> Bool {
  sum.transit == explained_items.sum(explained => explained.layers.transit)
    and sum.exchange == explained_items.sum(explained => explained.layers.exchange)
    and sum.fees == explained_items.sum(explained => explained.layers.fees)
    and sum.dispute == explained_items.sum(explained => explained.layers.dispute)
    and sum.unresolved == explained_items.sum(explained => explained.layers.unresolved)
}
