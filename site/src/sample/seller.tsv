Reference	Type	Date	Currency	Amount	Fee	Rate	Shipped	Arrived	Terms	Applies to	Memo
INV-2601	Invoice	2026-03-02	USD	84,000.00		149.80	2026-03-02		FOB Kobe		Hot-rolled coil
INV-2602	Invoice	2026-03-04	JPY	6,480,000			2026-03-04		CIF		Wire rod
INV-2603	Invoice	2026-03-06	EUR	46,500.00	1,500.00	162.40	2026-03-06		FOB Kobe		Tool steel, with freight
INV-2604	Invoice	2026-03-09	USD	52,000.00		150.25	2026-03-09		FOB Kobe		Galvanized sheet
INV-2605	Invoice	2026-03-11	SGD	38,400.00		112.50	2026-03-11		CIF		Stainless pipe
INV-2606	Invoice	2026-03-12	USD	30,000.00		150.00	2026-03-12		FOB Kobe		Tinplate
INV-2607	Invoice	2026-03-16	JPY	385,000							Mill inspection
INV-2608	Invoice	2026-03-19	JPY	1,260,000			2026-03-19		CIF		Welding wire
CN-0311	Credit note	2026-03-24	USD	2,000.00		150.00				INV-2606	Volume rebate
INV-2609	Invoice	2026-03-24	USD	18,500.00		151.20	2026-03-24		FOB Kobe		Bearing steel
INV-2610	Invoice	2026-03-27	USD	12,000.00		151.00	2026-03-27		DAP		Copper strip
INV-2611	Invoice	2026-03-30	EUR	5,400.00		163.00	2026-03-30	2026-04-13	CIF		Titanium bar
INV-2613	Invoice	2026-04-03	USD	9,600.00		150.40	2026-04-03		FOB Kobe		Spring steel
CN-0312	Credit note	2026-04-06	USD	3,200.00		149.80		2026-04-06	FCA	INV-2601	Rusted coil, returned
INV-2612	Invoice	2026-04-09	JPY	940,000			2026-03-29		DAP		Drill rod
