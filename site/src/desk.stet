// The page's state: the saved workpaper, and the figures that follow from it.
import storage
import ./books { Books }
import ./ledger
import ./sample
import ./work { Workpaper }

live saved = storage.slot("workpaper", Workpaper(sample.example()))

pub live work = @saved.value.work

// Each input has a live value of its own, so that moving the date doesn't read the ledgers again.
live seller_text = @work.seller.ledger
live buyer_text = @work.buyer.ledger
live choices = @work.choices
pub live closing = @work.closing

pub live sold = ledger.read(@seller_text, :seller)
pub live bought = ledger.read(@buyer_text, :buyer)
pub live books = Books(@sold.lines + @bought.lines, @choices)
pub live statement = @books.statement(@closing)
