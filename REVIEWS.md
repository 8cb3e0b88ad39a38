# Reviews

## 9 January 2027, at 0ada258

I read the rules and the screens, and looked hardest at revaluations and later months. I tried about 30 cases by hand, and 9,000 generated chains of three months, which checked the order of the rows, pairing with and without revaluations, notes, and what's left of each layer next month. The chains found nothing. In Chromium I tried 5,000 invoices and 5,000 revaluations a side over two months, sums near 10¹⁵, two tabs, Undo, full storage, damaged storage, and opening two months' files in turn. In all of it the layers equalled the gap, and nothing panicked or was slow.

Rows below go under these headings. March closes on 31 March 2026, and "go on" means accept the suggestions, sign, and start next month.

    Ref;Date;Ccy;Amount;Rate;Type;Applies to;Shipped;Arrived;Yen

### Bugs

Both were seen in Chromium.

**1. Goods that the pasted ledger says have arrived are called in transit.** In March the seller has the first row, with an expected arrival, and the buyer has only headings. Go on. The ship is early, so the seller's April extract has the second row.

    A;2026-03-25;USD;1000;150;;;2026-03-25;2026-05-05
    A;2026-03-25;USD;1000;150;;;2026-03-25;2026-04-20

- Right: the row's yen count once, but on 30 April they aren't in transit. SPEC.md allows that only when shipment and arrival straddle the close, and the ledger on the screen says 20 April. At the least, the page should say that it's using another date.
- Seen: ¥150,000 in transit, "The goods were on their way on 30 Apr", and a suggestion that the buyer debit Goods in transit. The Ledgers screen says only "Passed over as counted already: 1 row".
- It fails the other way too. With the arrival put back from 20 April to 5 May, goods at sea are unresolved "since the goods arrived on 20 Apr". With no arrival in March and 5 May in April, they "can’t count as in transit without both a shipment date and an arrival date".

**2. A correction that was posted in March is suggested again in April, and opens a gap between balances that agree.** Go on from this March, in which the buyer corrects ¥1,000 of exchange. In April both book another part of A, which left two days before the first.

    March, seller   A;2026-03-20;USD;1000;150;;;2026-03-20
    March, buyer    A;2026-03-25;USD;1000;149
    April, seller   A;2026-04-02;USD;500;150;;;2026-03-18
    April, buyer    A;2026-04-03;USD;500;150

- Right: ¥225,000 on each side, with no difference and no suggestion. March's shipment has been corrected, and the new one agrees. That's the answer if the new part left on 22 March.
- Seen: the lot of 20 March has its ¥1,000 of exchange again, and the lot of 18 March has −¥1,000 unresolved. Accepting the suggestion posts March's entry a second time, and leaves ¥225,000 against ¥226,000. README.md's rule that a correction follows the first lot leads here, but no owner would want one difference posted twice.
- The same happens with revaluations. In March the seller has only `FX;2026-03-31;USD;;;Revaluation;X;;;2000` and `FX;2026-03-31;USD;;;Revaluation;Y;;;500`, and the buyer corrects ¥2,500. In April both have `X;2026-03-20;USD;1000;150`. The balances agree at ¥152,500, but X's ¥2,000 is suggested again, and takes the buyer to ¥154,500.

### For the owner to decide

These follow a ticket or README.md, but could hurt a user. I saw each of them, and the likeliest come first.

1. **Any month in which the rate moves back is unresolved.** Both have A for 1,000 at 150, the seller revalues it by 2,000, and the buyer corrects that. In April the seller revalues it by −500. That's −¥500 unresolved, with no suggestion, though it's only a change of rate. It takes no reversal to get there.
2. **A small first lot turns an ordinary revaluation into a gap.** The seller has lots of 1,000 and 9,000 at 150. The buyer has them at 146 and revalues A by 40,000, which is 2.7%, so both have ¥1,500,000. The first lot is then −¥36,000 unresolved, and the second has ¥36,000 of exchange. Accepting the suggestion opens a gap of −¥36,000, which is the harm that the ticket set out to end. So does revaluing an invoice and the credit note that's netted against it, if the note cancels most of it.
3. **A revaluation isn't always under Exchange rates,** as the ticket says that it is.
   - A dispute of 1,000 against 900 is corrected in March. In April a revaluation of 1,800 brings it back as a dispute of ¥1,800.
   - Goods at sea for ¥150,000 are revalued by 2,000, and ownership passes on arrival. The suggested entry debits Intercompany sales with ¥152,000, which is more than was sold.
4. **A fee that's only late is booked twice.** The seller books a fee of USD 25 at 150 on 31 March, and the buyer's ledger has it on 2 April. The explanation doesn't mention the buyer's line, and the buyer is told to book ¥3,750. That isn't reversed, so April has −¥3,750 unresolved.
5. **An unresolved correction is reversed if its invoice has a revaluation after the close.** The buyer typed a rate of 15 for 150, and corrects it in March. The seller's extract reverses a revaluation on 1 April. April then tells the buyer to undo the correction, and ¥135,000 is unresolved again.
6. **A late revaluation of another invoice can be passed over.** March counted FX of 31 March for 2,000, which applies to A. April's extract has only FX of 31 March for 2,000, which applies to B. It's taken for the same row, so the seller's balance is ¥2,000 short.
7. **The agreed balance can hold amounts that differ.** USD 1,000 at 150, against USD 990 at 150 with a revaluation of 1,500, has no layer. It joins the agreed balance in April, and the USD 10 is never raised.
8. **An exchange correction's own row is refused if it has yen and no amount.** `JE;2026-03-31;USD;;;Correction;;;;1000` gets "It has no amount", though it matches March's correction. With an Amount of 0 it's passed over.
9. **Saved work that can't be read is overwritten without asking.** The page says that it couldn't be read, and shows the example. One step of the closing date then replaces it, and the warning goes. I damaged it by hand, but going back to a build from before revaluations could do the same.
10. **A revaluation can change next month's pairing,** since it keeps its invoice's lines for a month longer. If A is revalued in April, a credit note in May can be netted against it, and otherwise it can't. I saw no harm from that, but the ticket says "never".

Two limits that the owner has accepted are still as README.md gives them. A shipment under two numbers whose amounts are 6% apart is booked twice by the suggestions, and a part at sea is a dispute if its invoice stays whole.

## 9 January 2027, a second review, at 1683456

I looked where the review above didn't: reading, fees and credit notes in a first month, pairing by hand, and the exports on paper. All of it was in Chromium, on the built page. I tried about 50 ledgers and files by hand, among them other encodings, a file cut short, one pasted twice and the page's own export. I also tried typing dates and Japanese notes, Undo, a refused download, and 5,000 rows a side as one invoice, as credit notes and with no partners. Thirty generated months, with 13,000 items in all, were each exported in two orders of rows. Their balances were right, the layers equalled the gap, and no item broke the rules on rates, transit or disputes, though I checked only the sums of lots. Nothing panicked, and no step took over two seconds.

Rows go under the headings above, unless a case gives its own.

### Bugs

None of these gives a warning.

**1. A payment that bounces in the next month is counted as a second payment.** Both ledgers have these rows, and write payments with a minus. Go on from March, and paste April's row alone, as the Ledgers screen asks.

    March   A;2026-03-05;USD;1000;150
    March   P-1;2026-03-27;USD;-1000;150;Payment
    April   P-1R;2026-04-02;USD;1000;150;Payment

- Right: ¥150,000 is owed again, or else the row is refused. README.md says that a ledger may not write its payments both ways, "since the odd one may be a reversal". It is refused if March's rows are pasted with it, and pasting those is meant to change no figure.
- Seen: both balances are −¥150,000, which is ¥300,000 too low. The row is "Agreed", and April can be signed. It takes an April paste with no other credit note or payment that has a minus.

**2. A fee that both sides have booked is booked again by both.** The seller's fee names its invoice, and the buyer has it under a number of its own.

    seller   A;2026-03-05;USD;1000;150
    seller   F-1;2026-03-05;USD;25;150;Fee;A
    buyer    A;2026-03-09;USD;1000;150
    buyer    FR-9;2026-03-09;USD;25;150;Fee

- Right: ¥153,750 on each side, and no suggestion. That's the answer if F-1's Applies to is blank. The page itself says that a fee goes only "to the side that hasn’t booked it".
- Seen: each side is told to book ¥3,750, and accepting takes both to ¥157,500. No gap shows the mistake, and it's in April's agreed balance. Neither explanation names the other fee, and FR-9 has nothing to be paired with by hand. The same happens if the seller's A is for 1,025, with 25 in the Fee column.

**3. The buyer is told to book an invoice that the seller has cancelled.** The seller credits A in full and issues A2 for the same shipment. The buyer has only A2.

    seller   A;2026-03-25;USD;1000;150;;;2026-03-25;2026-04-06
    seller   CN-1;2026-03-26;USD;1000;150;Credit note;A
    seller   A2;2026-03-26;USD;1100;150;;;2026-03-25;2026-04-06
    buyer    A2;2026-03-27;USD;1100;150

- Right: ¥165,000 on each side, and no suggestion, since nothing is owed on A. README.md nets a credit note only against an invoice that both sides have, but no owner would want one shipment booked twice.
- Seen: A is ¥150,000 in transit, and its goods "belong in both sets of books". Its explanation doesn't mention CN-1, which is unresolved with no suggestion. Accepting takes the buyer to ¥315,000, and opens a gap of −¥150,000.

**4. One invoice of many rows cuts every document's figures off the printed reconciliation.** The seller has the first row 15 times, as in an extract with a row for each product. Sign, export the printable document, and print it to a PDF at its own size, A4 landscape.

    seller   INV-2026-0301;2026-03-05;USD;100;150
    seller   INV-2026-0302;2026-03-05;USD;1000;150
    buyer    INV-2026-0301;2026-03-09;USD;1500;149
    buyer    INV-2026-0302;2026-03-05;USD;900;150

- Right: "every document’s layers" are on the paper, as the sign-off screen says.
- Seen: the Documents table has only the seller's references, and all nine other columns are off the page, for both invoices. With 10 rows, and the buyer's amount at 1,000, Fees, Disputes and Unresolved are missing, and what's left looks like a whole table.

**5. A column whose heading says ¥ is read as dollars.** The headings are `Ref;Date;Ccy;Amount;Rate;Fee (¥)`.

    seller   A;2026-03-05;USD;10020;150;3000
    buyer    A;2026-03-05;USD;10000;150

- Right: a fee of ¥3,000, or else a refusal or a warning. README.md refuses "a fee of ¥3,000 on a line in dollars", and the heading `Fee (JPY)` gets "Columns not used".
- Seen: ¥450,000 of fees, which the buyer is told to book, and a dispute of −¥447,000. Likewise, 150000 under `Amount (¥)`, on a USD line at 150, is read as ¥22,500,000.

**6. "FOB Dest, freight prepaid" is read as plain FOB.** The headings are `Ref;Date;Ccy;Amount;Rate;Shipped;Arrived;Terms`, and the buyer has no rows.

    seller   A;2026-03-25;USD;1000;150;2026-03-25;2026-04-06;FOB Dest, freight prepaid

- Right: ownership passes on arrival, so the seller takes back its sale. That's the answer for `FOB Dest`, and for `FOB Destination, freight prepaid`.
- Seen: "Ownership passes on shipment", and the buyer is told to book ¥150,000 of goods that it doesn't own. The same goes for `FOB (Dest)`, `FOB Dest/Prepaid`, `FOB 仕向地` and `FOB 着荷基準`.

### For the owner to decide

These follow a ticket or README.md, or an owner could have wanted them, but they could hurt a user. I saw each of them, and the likeliest come first.

1. **The seller's expected arrival overrules the buyer's real one.** The seller gives 28 March, and the buyer books the goods as arrived on 3 April. They're unresolved "since the goods arrived on 28 Mar", and the entry debits Suspense. The explanation doesn't say that the two dates differ.
2. **Equal lots are paired against the buyer's own shipment date.** Two lots of 5,000 left on 10 and 26 March, and only the second is at sea. The buyer's one line says that it was shipped on 26 March, but goes with the first. So the lot that the buyer has missed is "Agreed", and it's told to book the one that it has.
3. **An invoice that the buyer hasn't booked at all is never split into lots.** A lot of 6,000 is at sea, and the seller's extract has a second that leaves on 2 April. The first is unresolved, "since the goods didn’t leave until 2 Apr".
4. **A credit note isn't netted against an invoice that's paired by hand.** INV-1 for 1,000 and its credit note for 100, against the buyer's PO-7 for 900, is a dispute of ¥15,000 beside −¥15,000 unresolved.
5. **A fee is suggested though the buyer's total may include it.** The seller has 1,025 with a Fee of 25, and the buyer has 1,030 with none. Accepting widens the gap from −¥750 to −¥4,500.
6. **Start next month erases the signed month even if its file wasn't saved.** With downloads refused by the browser, April opened as usual, and March's signed work was gone.
7. **A netted credit note that's set apart can't be netted again.** In the example, set INV-2606 apart and reload, which ends Undo. It's then a dispute of ¥300,000, and no control puts CN-0311 back.
8. **Some other ways of writing a ledger are misread without a word.** A payables ledger with invoices of −1,000 and payments of 1,000 has both taken off the debt. A Type of Receipt is a payment, even if the buyer means goods. A Rate of `162,125` is ¥162,125 to the euro, and at sea that's suggested in full.
9. **Payments that share a reference, such as TT, are one document.** So one that's sent on 31 March, and isn't yet in the seller's ledger, is called a dispute.
