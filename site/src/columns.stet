// The columns that a ledger may have, and the headings that they go by.
import ./cells { squeezed }

pub table Column | label: Str   | is_required: Bool | other_names: Str {
  reference      | "Reference"  | true              | "ref, invoice, invoice no, invoice number, document, document no, 請求書番号, 伝票番号"
  booked         | "Date"       | true              | "booked, booking date, posting date, posted, 計上日, 日付"
  currency       | "Currency"   | true              | "ccy, cur, 通貨"
  amount         | "Amount"     | true              | "foreign amount, document amount, 金額, 外貨金額"
  rate           | "Rate"       | false             | "exchange rate, fx rate, レート, 為替レート"
  yen            | "Yen"        | false             | "jpy, yen amount, amount jpy, jpy amount, 円貨額, 円貨金額, 円換算額"
  kind           | "Type"       | false             | "kind, document type, 種別, 区分"
  fee            | "Fee"        | false             | "fees, fees included, of which fees, 手数料"
  shipped        | "Shipped"    | false             | "ship date, shipment date, bl date, 出荷日, 船積日"
  arrived        | "Arrived"    | false             | "arrival, arrival date, eta, received, 到着日, 着荷日, 入荷日"
  terms          | "Terms"      | false             | "incoterm, incoterms, ownership, 貿易条件, 建値"
  applies_to     | "Applies to" | false             | "against, original invoice, 元請求書番号"
  memo           | "Memo"       | false             | "description, goods, 摘要, 品名"
}

pub fn Column.named(heading: Str) -> Column? {
  wanted = squeezed(heading)
  Column.all.first_where(
    column => squeezed(column.label) == wanted
      or column.other_names.split(',').any(name => squeezed(name) == wanted)
  )
}

pub table explanation(column: Column) -> Str {
  :reference  => "The document’s number. Case, spaces and punctuation don’t matter."
  :booked     => "The day that this company booked it, as 2026-03-31 or 31 Mar 2026."
  :currency   => "The document’s own currency, such as USD."
  :amount     => "In that currency, with any fees. Credit notes and payments reduce the debt, and all or none of them have a minus, in every month."
  :rate       => "Yen for one unit. A foreign line needs this or Yen."
  :yen        => "The value in the books. It’s used in place of Rate if there are both. A revaluation’s is added to the balance, sign included."
  :kind       => "Invoice, Credit note, Fee, Payment or Revaluation. If it’s blank, a negative amount is a credit note. A Revaluation (評価替) needs Yen and a foreign Currency, with a blank or zero Amount and Fee. A Correction is one of last month’s, or its reversal, and is passed over."
  :fee        => "How much of the amount is freight, handling or bank charges."
  :shipped    => "The day that the goods left."
  :arrived    => "The day that they arrived, or are due to."
  :terms      => "When ownership passes: an Incoterm such as FOB or DAP, or Shipment or Arrival."
  :applies_to => "The invoice that a credit note, a fee or a revaluation belongs to. A revaluation nets with that invoice’s rate difference, and without one it’s all exchange."
  :memo       => "Any description."
}
