// Writes a correction as a journal entry, for the side that has to post it.
import ./corrections { Correction }
import ./layers { Layer }
import ./line { Side }

pub data Posting { debit: Text, credit: Text, yen: Int }

table other_account(layer: Layer, side: Side) -> Str {
  :transit or :dispute | :seller => "Intercompany sales"
  :transit             | :buyer  => "Goods in transit"
  :dispute             | :buyer  => "Intercompany purchases"
  :exchange            | _       => "Exchange gain or loss"
  :fees                | _       => "Fees and charges"
  :unresolved          | _       => "Suspense"
}

// A debit raises the seller's receivable, and a credit raises the buyer's payable.
pub fn posting(correction: Correction) -> Posting {
  own = if correction.side == :seller { "Intercompany receivable" } else { "Intercompany payable" }
  other = other_account(correction.difference.layer, correction.side)
  yen = correction.change().abs()
  if (correction.change() > 0) == (correction.side == :seller) {
    Posting { debit: own, credit: other, yen }
  } else {
    Posting { debit: other, credit: own, yen }
  }
}
