// Opens the month that follows a signed one.
import time { Date }
import ./agreed { Agreed }
import ./books { Books, Explained, Statement, share_of_balance }
import ./corrections { Assignments, Correction, Difference, moved, settle }
import ./extract { books_of, extract_of }
import ./facts { booked_yen }
import ./finding { diagnose }
import ./item { Item }
import ./keys { Key }
import ./line { Line, Side }
import ./notes
import ./opening { Carried, Opening, Posted, Reversal, carried_yen, reversed_moves }
import ./pairing { SignedPair }
import ./report { Report }
import ./summary
import ./work { Company, Work, Workpaper }

// It's none unless the signature matches the figures.
pub fn after(paper: Workpaper) -> Work? {
  claim if result is some(next) {
    paper.sign_off is not none
      and next.seller == Company { name: paper.work.seller.name }
      and next.buyer == Company { name: paper.work.buyer.name }
      and next.usual_ownership == paper.work.usual_ownership
      and next.assignments.is_empty()
      and next.opening?.closing == paper.work.closing
  }

  // Each side opens at its corrected balance, in a report that has the signature.
  claim if result is some(next)
      and books_of(paper.work) returns books
      and books.statement(paper.work.closing) returns statement
      and settle(statement, paper.work.assignments) returns settlement
      and Report(paper, statement, 0) returns report {
    report.signature_state is :signed(_)
      and next.opening is some(opening)
      and opening.exact_balance(:seller) == settlement.seller_balance
      and opening.exact_balance(:buyer) == settlement.buyer_balance
      and opening.is_all_booked_by(opening.closing)
  }

  work = paper.work
  books = books_of(work)
  statement = books.statement(work.closing)
  report = Report(paper, statement, 0)
  month_end = try month_end_after(work.month_end)
  if report.signature_state is not :signed(_) or month_end <= work.closing { return none }

  var correction_rows = List<Line>(), credits_have_minus = Map<Side, Bool>()
  for side in Side.all {
    pasted = extract_of(work, side)
    correction_rows.append(pasted.passed_over.filter(line => line.kind == :correction))
    sign = pasted.ledger.credit_sign else work.opening?.credit_sign(side) else continue
    credits_have_minus[side] = sign == :minus
  }

  var next = Work {
    seller: Company { name: work.seller.name },
    buyer: Company { name: work.buyer.name },
    month_end,
    closing: month_end,
    usual_ownership: work.usual_ownership,
    choices: work.choices,
    notes: work.notes,
    opening: Opening {
      ..carry(books, work.closing, work.assignments),
      earlier_closing: work.opening?.closing,
      correction_rows,
      credits_have_minus,
    },
  }

  ended = keys_in_agreed_balance(statement)
  next.notes.retain((key, _) => not ended.has(key))
  next.choices.forget(ended)
  next
}

// Some companies close on the 20th.
fn month_end_after(month_end: Date) -> Date? {
  later = try month_end.plus_months(1)
  if month_end == month_end.year_month().last_day() { later.year_month().last_day() } else { later }
}

fn keys_in_agreed_balance(statement: Statement) -> Set<Key> {
  agreed = Agreed(statement)
  var ended = Set<Key>()
  for explained in statement.explained_items {
    if agreed.has(explained) {
      for key in notes.keys_of(explained.item) { ended.add(key) }
    }
  }

  ended
}

fn carry(books: Books, closing: Date, assignments: Assignments) -> Opening {
  // Each side opens at its signed corrected balance.
  claim if books.statement(closing) returns statement
      and settle(statement, assignments) returns settlement {
    result.exact_balance(:seller) == settlement.seller_balance
      and result.exact_balance(:buyer) == settlement.buyer_balance
  }

  claim result.closing == closing and result.is_all_booked_by(closing)

  // A correction for exchange, a fee or a dispute is never reversed.
  claim every reversal in result.reversals {
    reversal.reversed.difference.layer is :transit | :unresolved
  }

  statement = books.statement(closing)
  (agreed, settlement) = (Agreed(statement), settle(statement, assignments))
  var items = bring_forward(books, statement, agreed)

  // The agreed balance and the items make up each balance, before this month's corrections.
  proof parts_make_whole(statement, agreed, :seller)
  proof parts_make_whole(statement, agreed, :buyer)
  prove settlement.seller_balance
    == statement.seller_balance + settlement.corrections.sum(made => moved(made, :seller))
  prove settlement.buyer_balance
    == statement.buyer_balance + settlement.corrections.sum(made => moved(made, :buyer))
  prove agreed.yen + yen_of(items, :seller, closing) == statement.seller_balance
  prove agreed.yen + yen_of(items, :buyer, closing) == statement.buyer_balance

  reversals = post(edit items, settlement.corrections, statement)
  date_differences(
    edit items,
    settlement.open + reversals.map(one => one.reversed.difference),
    statement,
  )
  pairs = statement.explained_items
    .filter(explained => not agreed.has(explained))
    .flat_map(explained => pairs_in(explained.item))
  Opening { closing, agreed: agreed.yen, items: without_empty(items), pairs, reversals }
}

// Has one for each of the statement's items, which is empty if only the agreed balance's total has
// it.
fn bring_forward(books: Books, statement: Statement, agreed: Agreed) -> List<Carried> {
  spec closing = statement.closing
  proved require books.items.size == statement.explained_items.size
  proved require every at, item in books.items {
    every side: Side {
      booked_yen(item.lines, side, closing)
        == booked_yen(statement.explained_items[at].item.lines, side, closing)
    }
  }

  claim are_booked_by(result, closing)
  claim every side: Side {
    yen_of(result, side, closing)
      == statement.explained_items.sum(explained => agreed.share_outside(explained, side, closing))
  }

  var items = List<Carried>()
  for at, explained in statement.explained_items {
    invariant every side: Side {
      yen_of(items, side, closing)
        == statement.explained_items[..at].sum(done => agreed.share_outside(done, side, closing))
    }

    // The explained item's lines would lack the dates of a lot's fees.
    items.push(
      if agreed.has(explained) {
        Carried { lines: [] }
      } else {
        carried(books.items[at], explained, statement.closing)
      }
    )
  }

  items
}

fn carried(item: Item, explained: Explained, closing: Date) -> Carried {
  claim every line in result.lines { line.booked <= closing }
  claim every side: Side {
    carried_yen(result, side, closing)
      == booked_yen(item.lines, side, closing)
        + explained.earlier.sum(applied => moved(applied.posted.correction, side))
  }

  Carried {
    lines: item.lines.filter(line => line.booked <= closing),
    posted: explained.earlier.map(applied => applied.posted),
  }
}

fn places_in(statement: Statement) -> Map<Key, Int> {
  var places = Map<Key, Int>()
  for at, explained in statement.explained_items { places[explained.item.id] = at }
  places
}

// Puts each correction that stands on its item, and returns the others' reversals.
fn post(
  edit items: List<Carried>,
  corrections: [Correction],
  statement: Statement,
) -> List<Reversal> {
  spec closing = statement.closing
  claim if are_booked_by(old items, closing) { are_booked_by(items, closing) }
  claim every reversal in result { reversal.reversed.difference.layer is :transit | :unresolved }
  claim every side: Side {
    yen_of(items, side, closing) + reversed_moves(result, side)
      == yen_of(old items, side, closing) + corrections.sum(made => moved(made, side))
  }

  places = places_in(statement)
  var reversals = List<Reversal>()
  for done, made in corrections {
    invariant every side: Side {
      yen_of(items, side, closing) + reversed_moves(reversals, side)
        == yen_of(old items, side, closing) + corrections[..done].sum(one => moved(one, side))
    }

    at = places[made.difference.item_id]
    item = statement.explained_items[at].item
    if is_timing(made, item, statement.closing) {
      reversals.push(Reversal { name: summary.name(item), reversed: made })
    } else {
      items[at].posted.push(Posted { correction: made, closing: statement.closing })
    }
  }

  reversals
}

fn date_differences(edit items: List<Carried>, left: [Difference], statement: Statement) {
  spec closing = statement.closing
  claim if are_booked_by(old items, closing) { are_booked_by(items, closing) }
  claim every side: Side {
    yen_of(items, side, closing) == yen_of(old items, side, closing)
  }

  places = places_in(statement)
  for difference in left {
    at = places[difference.item_id]
    items[at].differs_since =
      summary.differs_since(statement.explained_items[at]) else statement.closing
  }
}

fn without_empty(items: [Carried]) -> List<Carried> {
  claim every item in result { items.has(item) }
  claim every side: Side {
    every closing: Date {
      yen_of(result, side, closing) == yen_of(items, side, closing)
    }
  }

  items.filter(item => not item.lines.is_empty())
}

proof fn parts_make_whole(statement: Statement, agreed: Agreed, side: Side) {
  spec (explained_items, closing) = (statement.explained_items, statement.closing)
  claim explained_items.sum(explained => share_of_balance(explained, side, closing))
    == explained_items.sum(explained => agreed.share_inside(explained, side, closing))
      + explained_items.sum(explained => agreed.share_outside(explained, side, closing))
}

spec fn yen_of(items: [Carried], side: Side, closing: Date) -> Int {
  items.sum(item => carried_yen(item, side, closing))
}

spec fn are_booked_by(items: [Carried], closing: Date) -> Bool {
  every item in items {
    every line in item.lines { line.booked <= closing }
  }
}

// An invoice that's credited in full is found afresh, since the other side may yet book it.
fn pairs_in(item: Item) -> List<SignedPair> {
  var pairs = List<SignedPair>()
  if item.basis is :none_found | :reference | :credited { return pairs }
  for guest in item.documents {
    if guest != item.id {
      pairs.push(SignedPair { host: item.id, guest, basis: item.basis })
    }
  }

  pairs
}

fn is_timing(made: Correction, item: Item, closing: Date) -> Bool {
  match made.difference.layer {
    :transit => true
    :unresolved => is_lacked(item, closing) or item.lines.any(line => line.booked > closing)
    :exchange | :fees | :dispute => false
  }
}

// A side that has only a fee for an invoice, or has reversed it, lacks it too.
fn is_lacked(item: Item, closing: Date) -> Bool {
  item.lines.all(line => line.side == item.lines[0].side)
    or diagnose(item.lines, closing) is :unmatched(_)
}
