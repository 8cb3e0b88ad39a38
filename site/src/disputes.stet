// Finds out whether any closing date at all would make an item a dispute.
import time { Date }
import ./facts {
  booked_goods, booked_goods_yen, fees_excess, fees_excess_in_yen, has_answered, is_disputed,
  is_sent_ahead, is_under_way, revalued_yen,
}
import ./layers { explain }
import ./line { Line, Side }
import ./tally { Tally }

pub fn is_ever_disputed(lines: [Line]) -> Bool {
  claim result == not is_never_disputed(lines)

  if Tally.in_the_end(lines).totals_agree() { return false }
  days = dates_on(lines)
  if days.any(day => explain(lines, day).dispute != 0) { return true }
  prove every closing: Date { not is_disputed(lines, closing) } by {
    own_dates_are_enough(lines, days, closing)
  }

  false
}

fn dates_on(lines: [Line]) -> List<Date> {
  claim has_dates_of(result, lines)

  var days = List<Date>()
  for line in lines {
    for day in [line.booked, line.shipped else line.booked, line.arrived else line.booked] {
      if not days.has(day) { days.push(day) }
    }
  }

  days
}

pub spec fn is_never_disputed(lines: [Line]) -> Bool {
  every closing: Date { not is_disputed(lines, closing) }
}

spec fn has_dates_of(days: [Date], lines: [Line]) -> Bool {
  every line in lines {
    days.has(line.booked)
      and days.has(line.shipped else line.booked)
      and days.has(line.arrived else line.booked)
  }
}

// Nothing changes between one of the lines' dates and the next.
proof fn own_dates_are_enough(lines: [Line], days: [Date], closing: Date) {
  require has_dates_of(days, lines)
  require every day in days { not is_disputed(lines, day) }
  claim not is_disputed(lines, closing)

  if days.filter(day => day <= closing).max() is some(latest) {
    same_dispute(lines, latest, closing)
  } else {
    prove every line in lines { line.booked > closing }
  }
}

proof fn same_dispute(lines: [Line], a: Date, b: Date) {
  require every line in lines {
    (line.booked <= a) == (line.booked <= b)
      and (if line.shipped is some(day) { (day <= a) == (day <= b) })
      and (if line.arrived is some(day) { (day <= a) == (day <= b) })
  }

  claim is_disputed(lines, a) == is_disputed(lines, b)

  same_books(lines, :seller, a, b)
  same_books(lines, :buyer, a, b)
}

proof fn same_books(lines: [Line], side: Side, a: Date, b: Date) {
  require every line in lines { (line.booked <= a) == (line.booked <= b) }
  claim booked_goods(lines, side, a) == booked_goods(lines, side, b)
  claim booked_goods_yen(lines, side, a) == booked_goods_yen(lines, side, b)
  claim revalued_yen(lines, side, a) == revalued_yen(lines, side, b)
  claim fees_excess(lines, a) == fees_excess(lines, b)
  claim fees_excess_in_yen(lines, a) == fees_excess_in_yen(lines, b)
  claim has_answered(lines, side, a) == has_answered(lines, side, b)
}
