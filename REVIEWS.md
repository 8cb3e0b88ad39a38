# Reviews

## 9 January 2027, at 0ada258

I read the rules and the screens, and looked hardest at revaluations and later months. I tried about 30 cases by hand, and 9,000 generated chains of three months, which checked the order of the rows, pairing with and without revaluations, notes, and what's left of each layer next month. The chains found nothing. In Chromium I tried 5,000 invoices and 5,000 revaluations a side over two months, sums near 10¹⁵, two tabs, Undo, full storage, damaged storage, and opening two months' files in turn. In all of it the layers equalled the gap, and nothing panicked or was slow.

Rows below go under these headings. March closes on 31 March 2026, and "go on" means accept the suggestions, sign, and start next month.

    Ref;Date;Ccy;Amount;Rate;Type;Applies to;Shipped;Arrived;Yen

### Bugs

Both were seen in Chromium.

**1. Goods that the pasted ledger says have arrived are called in transit.** In March the seller has the first row, with an expected arrival, and the buyer has only headings. Go on. The ship is early, so the seller's April extract has the second row.

    A;2026-03-25;USD;1000;150;;;2026-03-25;2026-05-05
    A;2026-03-25;USD;1000;150;;;2026-03-25;2026-04-20

- Right: the row's yen count once, but on 30 April they aren't in transit. SPEC.md allows that only when shipment and arrival straddle the close, and the ledger on the screen says 20 April. At the least, the page should say that it's using another date.
- Seen: ¥150,000 in transit, "The goods were on their way on 30 Apr", and a suggestion that the buyer debit Goods in transit. The Ledgers screen says only "Passed over as counted already: 1 row".
- It fails the other way too. With the arrival put back from 20 April to 5 May, goods at sea are unresolved "since the goods arrived on 20 Apr". With no arrival in March and 5 May in April, they "can’t count as in transit without both a shipment date and an arrival date".

**2. A correction that was posted in March is suggested again in April, and opens a gap between balances that agree.** Go on from this March, in which the buyer corrects ¥1,000 of exchange. In April both book another part of A, which left two days before the first.

    March, seller   A;2026-03-20;USD;1000;150;;;2026-03-20
    March, buyer    A;2026-03-25;USD;1000;149
    April, seller   A;2026-04-02;USD;500;150;;;2026-03-18
    April, buyer    A;2026-04-03;USD;500;150

- Right: ¥225,000 on each side, with no difference and no suggestion. March's shipment has been corrected, and the new one agrees. That's the answer if the new part left on 22 March.
- Seen: the lot of 20 March has its ¥1,000 of exchange again, and the lot of 18 March has −¥1,000 unresolved. Accepting the suggestion posts March's entry a second time, and leaves ¥225,000 against ¥226,000. README.md's rule that a correction follows the first lot leads here, but no owner would want one difference posted twice.
- The same happens with revaluations. In March the seller has only `FX;2026-03-31;USD;;;Revaluation;X;;;2000` and `FX;2026-03-31;USD;;;Revaluation;Y;;;500`, and the buyer corrects ¥2,500. In April both have `X;2026-03-20;USD;1000;150`. The balances agree at ¥152,500, but X's ¥2,000 is suggested again, and takes the buyer to ¥154,500.

### For the owner to decide

These follow a ticket or README.md, but could hurt a user. I saw each of them, and the likeliest come first.

1. **Any month in which the rate moves back is unresolved.** Both have A for 1,000 at 150, the seller revalues it by 2,000, and the buyer corrects that. In April the seller revalues it by −500. That's −¥500 unresolved, with no suggestion, though it's only a change of rate. It takes no reversal to get there.
2. **A small first lot turns an ordinary revaluation into a gap.** The seller has lots of 1,000 and 9,000 at 150. The buyer has them at 146 and revalues A by 40,000, which is 2.7%, so both have ¥1,500,000. The first lot is then −¥36,000 unresolved, and the second has ¥36,000 of exchange. Accepting the suggestion opens a gap of −¥36,000, which is the harm that the ticket set out to end. So does revaluing an invoice and the credit note that's netted against it, if the note cancels most of it.
3. **A revaluation isn't always under Exchange rates,** as the ticket says that it is.
   - A dispute of 1,000 against 900 is corrected in March. In April a revaluation of 1,800 brings it back as a dispute of ¥1,800.
   - Goods at sea for ¥150,000 are revalued by 2,000, and ownership passes on arrival. The suggested entry debits Intercompany sales with ¥152,000, which is more than was sold.
4. **A fee that's only late is booked twice.** The seller books a fee of USD 25 at 150 on 31 March, and the buyer's ledger has it on 2 April. The explanation doesn't mention the buyer's line, and the buyer is told to book ¥3,750. That isn't reversed, so April has −¥3,750 unresolved.
5. **An unresolved correction is reversed if its invoice has a revaluation after the close.** The buyer typed a rate of 15 for 150, and corrects it in March. The seller's extract reverses a revaluation on 1 April. April then tells the buyer to undo the correction, and ¥135,000 is unresolved again.
6. **A late revaluation of another invoice can be passed over.** March counted FX of 31 March for 2,000, which applies to A. April's extract has only FX of 31 March for 2,000, which applies to B. It's taken for the same row, so the seller's balance is ¥2,000 short.
7. **The agreed balance can hold amounts that differ.** USD 1,000 at 150, against USD 990 at 150 with a revaluation of 1,500, has no layer. It joins the agreed balance in April, and the USD 10 is never raised.
8. **An exchange correction's own row is refused if it has yen and no amount.** `JE;2026-03-31;USD;;;Correction;;;;1000` gets "It has no amount", though it matches March's correction. With an Amount of 0 it's passed over.
9. **Saved work that can't be read is overwritten without asking.** The page says that it couldn't be read, and shows the example. One step of the closing date then replaces it, and the warning goes. I damaged it by hand, but going back to a build from before revaluations could do the same.
10. **A revaluation can change next month's pairing,** since it keeps its invoice's lines for a month longer. If A is revalued in April, a credit note in May can be netted against it, and otherwise it can't. I saw no harm from that, but the ticket says "never".

Two limits that the owner has accepted are still as README.md gives them. A shipment under two numbers whose amounts are 6% apart is booked twice by the suggestions, and a part at sea is a dispute if its invoice stays whole.
