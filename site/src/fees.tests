// A fee that one side has on an invoice, and the other under a number of its own.
import ./helpers {
  corrected_balances, explanations, go_on, layers_in, march_with, statement_of, suggested,
  with_rows, with_suggestions,
}
import ./keys { Key }
import ./layers { Layers }
import ./line { Side }
import ./lookalikes
import ./work { Work }

const sale = "A;2026-03-05;USD;1000;150\n"
const charge = "F-1;2026-03-09;USD;25;150;Fee;A\n"
const freight = "FR-9;2026-03-09;USD;25;150;Fee\n"

// In this the last column is Fee.
fn with_fee_column(take work: Work) -> Work {
  for side in Side.all {
    work.company(side).ledger = work.company(side).ledger.replace(";Yen\n", ";Fee\n")
  }

  work
}

test "a fee that both sides have booked is suggested to neither, in March or in April" {
  (on_invoice, alone) = (each(sale + charge, "A;2026-03-05;USD;1025;150;;;;;25"), sale + freight)
  (side, sign) = each((Side.seller, 1), (Side.buyer, -1))
  march = with_fee_column(
    if side == :seller { march_with(on_invoice, alone) } else { march_with(alone, on_invoice) }
  )
  for work in [march, go_on(march)] {
    expect corrected_balances(with_suggestions(work)) == (153_750, 153_750)
      and suggested(work).is_empty()
    expect layers_in(work) == [Layers { fees: sign * 3750 }, Layers { fees: sign * -3750 }]
    expect explanations(work)["A"].contains(
      " The difference in fees may be the {side.other().name}’s FR-9, for USD 25.00, which has no partner. So neither fee is suggested."
    )
    expect explanations(work)["FR-9"].contains(
      " It may be on A, where the {side.name}’s fees are greater by USD 25.00. So neither fee is suggested."
    )
  }
}

test "the invoice's exchange difference is still suggested" {
  work = march_with(sale + charge, sale.replace("150", "149") + freight)
  expect suggested(work) == [(:buyer, :exchange, 1000)]
}

test "the fees have to be within 5% of the seller's figure" {
  expect suggested(march_with(sale + charge, sale + freight.replace(";25;", ";26.25;"))).is_empty()
  expect suggested(march_with(sale + charge, sale + freight.replace(";25;", ";26.26;")))
    == [(:buyer, :fees, 3750), (:seller, :fees, -3939)]
}

test "there's no difference if both fees name the invoice" {
  work = march_with(sale + charge, sale + freight.replace("Fee", "Fee;A"))
  expect layers_in(work) == [Layers {}]
}

test "an invoice at sea is held back only while its fee is in transit with it" {
  at_sea = "A;2026-03-25;USD;1000;150;;;2026-03-25;2026-04-06\n" + charge
  expect suggested(march_with(at_sea, freight)).is_empty()
  expect suggested(march_with(at_sea, freight + "A;2026-04-06;USD;1000;150"))
    == [(:buyer, :transit, 150_000)]
}

test "a fee holds nothing back if the other side has it in its goods, or after the close" {
  expect suggested(march_with(sale + charge, sale.replace("1000", "1025") + freight))
    == [(:seller, :fees, -3750)]
  expect suggested(march_with(sale + charge, sale + freight.replace("03-09", "04-01")))
    == [(:buyer, :fees, 3750)]
}

test "one fee may cover all of an invoice's lots, or just one" {
  lots = "A;2026-03-05;USD;610;150;;;2026-03-01;;10\nA;2026-03-05;USD;415;150;;;2026-03-02;;15\n"
  bought = "A;2026-03-05;USD;600;150\nA;2026-03-06;USD;400;150\n"
  var work = with_fee_column(march_with(lots, bought + freight))
  expect suggested(work).is_empty() and explanations(work)["FR-9"].contains("may be on A, where")

  work.buyer.ledger = work.buyer.ledger.replace(";25;", ";15;")
  expect suggested(work) == [(:buyer, :fees, 1500)]
  expect explanations(work)["FR-9"].contains("may be on A (shipped 2 Mar 2026), where")
}

// These are in signed figures, though no rule of the brief decides them.
test "a lot and its invoice's total that are as near as each other are named as they always were" {
  lots = "a-1;2026-03-05;USD;625;150;;;2026-03-01;;25\nA1;2026-03-05;USD;400;150;;;2026-03-02\n"
  bought = "A1;2026-03-05;USD;600;150\nA1;2026-03-06;USD;400;150\n"
  (dollars, name) = each((24, "a-1 (shipped 1 Mar 2026)"), (26, "a-1"))
  work = with_fee_column(march_with(lots, bought + freight.replace(";25;", ";{dollars};")))
  expect explanations(work)["FR-9"].contains("may be on {name}, where")
}

test "a fee on a payment isn't on an invoice" {
  paid = "P;2026-03-05;USD;-1000;150;Payment\n"
  work =
    march_with("P;2026-03-05;USD;-1025;150;Payment;;;;25", paid + freight.replace(";25", ";-25"))
  expect suggested(with_fee_column(work)).size == 2
}

test "a fee that an earlier month corrected is no longer a difference" {
  april = go_on(march_with(sale + charge, sale))
  (second, alone) = ("F-2;2026-04-09;USD;25;150;Fee;A", freight.replace("03-09", "04-09"))
  expect suggested(with_rows(april, "", alone)) == [(:seller, :fees, -3750)]
  expect suggested(with_rows(april, second, alone)).is_empty()
  expect suggested(
    with_rows(
      go_on(march_with("", freight)),
      second.replace(";A", ";B") + "\nB;2026-04-09;USD;7;150",
      "B;2026-04-09;USD;7;150",
    )
  ) == [(:buyer, :fees, 3750)]
}

// 19 and 21 are just 5% from 20.
type Dollars = Int where 17 <= it <= 23

data Extra { side: Side, is_alone: Bool, size: Dollars, is_refund: Bool, is_euro: Bool }

fn Extra.amount(self) -> Int {
  if @is_refund { -@size } else { @size }
}

fn may_be_one_fee(a: Extra, b: Extra) -> Bool {
  sellers = if a.side == :seller { a } else { b }
  a.side != b.side
    and a.is_euro == b.is_euro
    and (a.amount() - b.amount()).abs() * 20 <= sellers.size
}

test "a fee is held back just if the other side has one like it, and the nearest is named" (
  extras: List<Extra>,
) {
  var work = march_with("", "")
  for at, one in extras {
    currency = if one.is_euro { "EUR" } else { "USD" }
    work.company(one.side).ledger.add("R{at};2026-03-09;{currency};{one.amount()};150;Fee\n")
    work.choices.kept_apart.add(Key("invoice:r{at}:{currency}"))
    if one.is_alone { continue }
    for side in Side.all {
      work.company(side).ledger.add("R{at};2026-03-05;{currency};1000;150\n")
    }
  }

  found = lookalikes.find(statement_of(work))
  assigned = with_suggestions(work).assignments.keys().map(difference => difference.item_id)
  for at, one in extras {
    id = Key("invoice:r{at}:{if one.is_euro { "EUR" } else { "USD" }}")
    alike = extras.filter(other => may_be_one_fee(one, other))
    expect assigned.has(id) == not alike.any(other => one.is_alone or other.is_alone)

    opposite = alike.filter(other => other.is_alone != one.is_alone)
    for_fees = (found.get(id) else []).filter(pair => pair.own != :document)
    named = for_fees.first().map(pair => {
      extras[pair.other.name.replace("R", "").to_int() else panic("it's named by its position")]
    })

    if named is some(other) { expect opposite.has(other) }
    expect named.map(other => (other.size - one.size).abs())
      == opposite.map(other => (other.size - one.size).abs()).min()
  }
}

type Booked = not_at_all | on_invoice | in_fee_column | own_number
type Goods = in_both | in_two_lots | at_sea | booked_after_close | missing

// `first` is the side that has the goods, if only one has.
data Trade { first: Side, goods: Goods, its_fee: Booked, others_fee: Booked }

type Trades = List<Trade> where it.size <= 4

// The goods are for USD 1,000.
fn rows_of(trade: Trade, name: Str, fee: Int, side: Side) -> Text {
  is_first = side == trade.first
  booked = if is_first { trade.its_fee } else { trade.others_fee }
  included = if booked == :in_fee_column { fee } else { 0 }
  half = "{name};2026-03-05;USD;{500 + included / 2};150;;;2026-03-0"
  whole = "USD;{1000 + included};150;;;2026-03-02;2026-{if trade.goods == :missing { "03" } else { "04" }}-06;{included}\n"
  goods = match trade.goods {
    :in_two_lots => "{half}1;;{included / 2}\n{half}2;;{included / 2}\n"
    :at_sea | :missing if not is_first => ""
    :booked_after_close if not is_first => "{name};2026-04-06;{whole}"
    else => "{name};2026-03-05;{whole}"
  }

  goods + match booked {
    :on_invoice => "{side.name} {name};2026-03-09;USD;{fee};150;Fee;{name}\n"
    :own_number => "{side.name} {name};2026-03-09;USD;{fee};150;Fee\n"
    :not_at_all | :in_fee_column => ""
  }
}

// Both sides have the fee on the invoice, and yet it's suggested to both. README.md gives these.
fn is_beyond_the_rule(trade: Trade) -> Bool {
  match (trade.goods, trade.its_fee, trade.others_fee) {
    (:in_two_lots, :in_fee_column, :on_invoice) | (:in_two_lots, :on_invoice, :in_fee_column) =>
      true
    (:at_sea, :on_invoice | :in_fee_column, :on_invoice) => trade.first == :buyer
    else => false
  }
}

test "however each side has booked a fee, the suggestions don't have it booked twice" (
  trades: Trades,
) {
  var work = march_with("", ""), owed = 0
  for at, trade in trades {
    if is_beyond_the_rule(trade) { continue }

    // No two trades' fees are alike.
    fee = 10 * 2.pow(at)
    for side in Side.all {
      work.company(side).ledger.add(rows_of(trade, "A{at}", fee, side))
    }

    owed += 150 * (
      1000 + if trade.its_fee == :not_at_all and trade.others_fee == :not_at_all { 0 } else { fee }
    )
  }

  (seller, buyer) = corrected_balances(with_suggestions(with_fee_column(work)))
  expect seller <= owed and buyer <= owed
}
