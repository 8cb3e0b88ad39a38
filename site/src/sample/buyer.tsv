Invoice no	Type	Posted	Ccy	Amount	Yen	Shipped	Received	Description
inv 2601	Invoice	12 Mar 2026	USD	84,000.00	12,440,400		12 Mar 2026	Hot-rolled coil
inv 2602	Invoice	13 Mar 2026	JPY	6,480,000	6,480,000		13 Mar 2026	Wire rod
inv 2603	Invoice	17 Mar 2026	EUR	45,000.00	7,209,000		17 Mar 2026	Tool steel
inv 2604	Invoice	19 Mar 2026	USD	47,800.00	7,122,200		19 Mar 2026	Sheet, at the contract price
PO-88213	Invoice	20 Mar 2026	SGD	38,400.00	4,262,400		20 Mar 2026	Stainless pipe
inv 2606	Invoice	24 Mar 2026	USD	28,000.00	4,200,000		24 Mar 2026	Tinplate, net of rebate
CN-0312	Credit note	26 Mar 2026	USD	(3,200.00)	(476,800)	26 Mar 2026		Rusted coil, returned
inv 2612	Invoice	29 Mar 2026	JPY	940,000	940,000		9 Apr 2026	Drill rod
BK-0331	Fee	31 Mar 2026	JPY	(18,500)	(18,500)			Remittance charge
inv 2609	Invoice	2 Apr 2026	USD	18,500.00	2,767,600		2 Apr 2026	Bearing steel
inv 2608	Invoice	3 Apr 2026	JPY	1,260,000	1,260,000		28 Mar 2026	Welding wire
inv 2610	Invoice	7 Apr 2026	USD	11,400.00	1,711,140		7 Apr 2026	Copper strip, one reel short
inv 2613	Invoice	14 Apr 2026	USD	9,600.00	1,439,040		14 Apr 2026	Spring steel
