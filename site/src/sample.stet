// An invented month, with at least one item for each layer.
import time { Date }
import ./work { Company, Work }

const seller_ledger: Str = embed "sample/seller.tsv"
const buyer_ledger: Str = embed "sample/buyer.tsv"
const year_end = Date { year: 2026, month: 3, day: 31 }

pub fn example() -> Work {
  Work {
    seller: Company { name: "Asanagi Metals, Kobe", ledger: seller_ledger },
    buyer: Company { name: "Asanagi Asia, Singapore", ledger: buyer_ledger },
    month_end: year_end,
    closing: year_end,
  }
}
