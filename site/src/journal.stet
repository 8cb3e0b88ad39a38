// Writes a correction as a journal entry, for the side that has to post it.
import time { Date }
import ./books { Explained }
import ./corrections { Correction, is_in }
import ./facts { goods_excess, total_excess }
import ./layers { Layer, explain, is_within }
import ./line { Side }

pub data Posting { debit: Text, credit: Text, yen: Int }

table other_account(layer: Layer, side: Side) -> Str {
  :transit or :dispute | :seller => "Intercompany sales"
  :transit             | :buyer  => "Goods in transit"
  :dispute             | :buyer  => "Intercompany purchases"
  :exchange            | _       => "Exchange gain or loss"
  :fees                | _       => "Fees and charges"
  :unresolved          | _       => "Suspense"
}

// A debit raises the seller's receivable, and a credit raises the buyer's payable.
pub fn posting(correction: Correction) -> Posting {
  // Once it's posted, its side's balance has moved to the other's by the whole difference.
  spec difference = correction.difference
  claim result.yen >= 0
  claim debited(result, "Intercompany receivable")
    == if correction.side == :seller { -difference.yen } else { 0 }
  claim debited(result, "Intercompany payable")
    == if correction.side == :buyer { -difference.yen } else { 0 }

  // Only an exchange difference is posted as one.
  claim touches(result, "Exchange gain or loss") == (difference.layer == :exchange)

  own = if correction.side == :seller { "Intercompany receivable" } else { "Intercompany payable" }
  other = other_account(correction.difference.layer, correction.side)
  yen = correction.change().abs()
  if (correction.change() > 0) == (correction.side == :seller) {
    Posting { debit: own, credit: other, yen }
  } else {
    Posting { debit: other, credit: own, yen }
  }
}

// The brief's rule on rates, followed from an item's lines to the entry that gets posted.
pub proof fn rates_are_not_blamed_in_the_journal(
  explained: Explained,
  closing: Date,
  correction: Correction,
) {
  spec lines = explained.item.lines

  require goods_excess(lines, closing) != 0 and total_excess(lines, closing) != 0

  claim if explain(lines, closing) returns layers
      and is_within(explained.layers, layers)
      and is_in(correction.difference, explained)
      and posting(correction) returns made {
    not touches(made, "Exchange gain or loss")
  }
}

spec fn touches(made: Posting, account: Str) -> Bool {
  made.debit == account or made.credit == account
}

// What an entry debits to an account, less what it credits.
spec fn debited(made: Posting, account: Str) -> Int {
  (if made.debit == account { made.yen } else { 0 })
    - if made.credit == account { made.yen } else { 0 }
}
