// Opens the month that follows a signed one.
import time { Date }
import ./agreed { Agreed }
import ./books { Books, Explained, Item, Statement }
import ./corrections { Assignments, Correction, settle }
import ./finding { diagnose }
import ./line { Side }
import ./notes
import ./opening { Carried, Opening, Posted, Reversal }
import ./pairing { SignedPair }
import ./report { Report }
import ./summary
import ./work { Company, Work, Workpaper }

// It's none unless the signature matches the figures.
pub fn after(paper: Workpaper) -> Work? {
  claim if result is some(next) {
    paper.sign_off is not none
      and next.seller == Company { name: paper.work.seller.name }
      and next.buyer == Company { name: paper.work.buyer.name }
      and next.usual_ownership == paper.work.usual_ownership
      and next.assignments.is_empty()
      and next.opening?.closing == paper.work.closing
  }

  work = paper.work
  (sold, bought) = (work.read_ledger(:seller), work.read_ledger(:buyer))
  books = Books(sold.lines + bought.lines, work.choices, opening: work.opening)
  statement = books.statement(work.closing)
  report = Report(paper, statement, sold.problems.size + bought.problems.size)
  month_end = try month_end_after(work.month_end)
  if report.standing is not :signed(_) or month_end <= work.closing { return none }

  var next = Work {
    seller: Company { name: work.seller.name },
    buyer: Company { name: work.buyer.name },
    month_end,
    closing: month_end,
    usual_ownership: work.usual_ownership,
    choices: work.choices,
    notes: work.notes,
    opening: Opening {
      ..carry(books, work.closing, work.assignments),
      earlier_closing: work.opening?.closing,
      correction_rows: (sold.passed_over + bought.passed_over).filter(
        line => line.kind == :correction
      ),
    },
  }

  ended = keys_in_agreed_balance(statement)
  next.notes.retain((key, _) => not ended.has(key))
  next.choices.forget(ended)
  next
}

// Some companies close on the 20th.
fn month_end_after(month_end: Date) -> Date? {
  later = try month_end.plus_months(1)
  if month_end == month_end.year_month().last_day() { later.year_month().last_day() } else { later }
}

fn keys_in_agreed_balance(statement: Statement) -> Set<Text> {
  agreed = Agreed(statement)
  var keys = Set<Text>()
  for entry in statement.entries {
    if agreed.has(entry) {
      for key in notes.keys_of(entry.item) { keys.add(key) }
    }
  }

  keys
}

fn carry(books: Books, closing: Date, assignments: Assignments) -> Opening {
  statement = books.statement(closing)
  (agreed, settlement) = (Agreed(statement), settle(statement, assignments))
  var items = List<Carried>(), pairs = List<SignedPair>(), places = Map<Text, Int>()
  for at, entry in statement.entries {
    places[entry.item.id] = at
    if agreed.has(entry) {
      items.push(Carried { lines: [] })
      continue
    }

    // The entry's own lines would lack the dates of a lot's fees.
    lines = books.items[at].lines.filter(line => line.booked <= closing)
    items.push(Carried { lines, posted: entry.earlier.map(applied => applied.posted) })
    pairs.append(pairs_in(entry.item))
  }

  var reversals = List<Reversal>(), unsettled = settlement.open.map(open => places[open.item_id])
  for made in settlement.corrections {
    at = places[made.difference.item_id]
    item = statement.entries[at].item
    if is_timing(made, item, closing) {
      reversals.push(Reversal { name: summary.name(item), reversed: made })
      unsettled.push(at)
    } else {
      items[at].posted.push(Posted { correction: made, closing })
    }
  }

  for at in unsettled {
    items[at].differs_since = summary.differs_since(statement.entries[at]) else closing
  }

  items.retain(item => not item.lines.is_empty())
  Opening { closing, agreed: agreed.yen, items, pairs, reversals }
}

fn pairs_in(item: Item) -> List<SignedPair> {
  var pairs = List<SignedPair>()
  if item.basis is :none_found | :reference { return pairs }
  for guest in item.documents {
    if guest != item.id {
      pairs.push(SignedPair { host: item.id, guest, basis: item.basis })
    }
  }

  pairs
}

fn is_timing(made: Correction, item: Item, closing: Date) -> Bool {
  match made.difference.layer {
    :transit => true
    :unresolved => is_lacked(item, closing) or item.lines.any(line => line.booked > closing)
    :exchange | :fees | :dispute => false
  }
}

// A side that has only a fee for an invoice, or has reversed it, lacks it too.
fn is_lacked(item: Item, closing: Date) -> Bool {
  item.lines.all(line => line.side == item.lines[0].side)
    or diagnose(item.lines, closing) is :unmatched(_)
}
