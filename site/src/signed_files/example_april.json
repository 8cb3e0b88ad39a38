{"face_to_face_work":{"work":{"seller":{"name":"Asanagi Metals, Kobe","ledger":"Reference\tType\tDate\tCurrency\tAmount\tFee\tRate\tShipped\tArrived\tTerms\tApplies to\tMemo\nINV-2613\tInvoice\t2026-04-03\tUSD\t9,600.00\t\t150.40\t2026-04-03\t\tFOB Kobe\t\tSpring steel\nCN-0312\tCredit note\t2026-04-06\tUSD\t3,200.00\t\t149.80\t\t2026-04-06\tFCA\tINV-2601\tRusted coil, returned\nINV-2612\tInvoice\t2026-04-09\tJPY\t940,000\t\t\t2026-03-29\t\tDAP\t\tDrill rod\n"},"buyer":{"name":"Asanagi Asia, Singapore","ledger":"Invoice no\tType\tPosted\tCcy\tAmount\tYen\tShipped\tReceived\tDescription\ninv 2609\tInvoice\t2 Apr 2026\tUSD\t18,500.00\t2,767,600\t\t2 Apr 2026\tBearing steel\ninv 2608\tInvoice\t3 Apr 2026\tJPY\t1,260,000\t1,260,000\t\t28 Mar 2026\tWelding wire\ninv 2610\tInvoice\t7 Apr 2026\tUSD\t11,400.00\t1,711,140\t\t7 Apr 2026\tCopper strip, one reel short\ninv 2613\tInvoice\t14 Apr 2026\tUSD\t9,600.00\t1,439,040\t\t14 Apr 2026\tSpring steel\n"},"month_end":"2026-04-30","closing":"2026-04-30","usual_ownership":"on_shipment","choices":{"pairs":{},"kept_apart":[]},"assignments":[[{"item_id":"invoice:inv2609:USD","layer":"exchange","yen":29600},"buyer"],[{"item_id":"invoice:inv2613:USD","layer":"exchange","yen":4800},"buyer"],[{"item_id":"credit_note:cn0312:USD","layer":"exchange","yen":-2560},"buyer"]],"notes":{},"opening":{"closing":"2026-03-31","agreed":0,"items":[{"lines":[{"side":"seller","number":2,"reference":"INV-2601","booked":"2026-03-02","currency":"USD","goods":{"amount":84000.000,"yen":12583200},"fees":{},"shipped":"2026-03-02","ownership":"on_shipment","memo":"Hot-rolled coil","origin":"this_month"},{"side":"buyer","number":2,"reference":"inv 2601","booked":"2026-03-12","currency":"USD","goods":{"amount":84000.000,"yen":12440400},"fees":{},"arrived":"2026-03-12","memo":"Hot-rolled coil","origin":"this_month"}],"posted":[{"correction":{"difference":{"item_id":"invoice:inv2601:USD","layer":"exchange","yen":142800},"side":"buyer"},"closing":"2026-03-31"}]},{"lines":[{"side":"seller","number":3,"reference":"INV-2602","booked":"2026-03-04","currency":"JPY","goods":{"amount":6480000.000,"yen":6480000},"fees":{},"shipped":"2026-03-04","ownership":"on_shipment","memo":"Wire rod","origin":"this_month"},{"side":"buyer","number":3,"reference":"inv 2602","booked":"2026-03-13","currency":"JPY","goods":{"amount":6480000.000,"yen":6480000},"fees":{},"arrived":"2026-03-13","memo":"Wire rod","origin":"this_month"}],"posted":[]},{"lines":[{"side":"seller","number":4,"reference":"INV-2603","booked":"2026-03-06","currency":"EUR","goods":{"amount":45000.000,"yen":7308000},"fees":{"amount":1500.000,"yen":243600},"shipped":"2026-03-06","ownership":"on_shipment","memo":"Tool steel, with freight","origin":"this_month"},{"side":"buyer","number":4,"reference":"inv 2603","booked":"2026-03-17","currency":"EUR","goods":{"amount":45000.000,"yen":7209000},"fees":{},"arrived":"2026-03-17","memo":"Tool steel","origin":"this_month"}],"posted":[{"correction":{"difference":{"item_id":"invoice:inv2603:EUR","layer":"exchange","yen":99000},"side":"buyer"},"closing":"2026-03-31"},{"correction":{"difference":{"item_id":"invoice:inv2603:EUR","layer":"fees","yen":243600},"side":"buyer"},"closing":"2026-03-31"}]},{"lines":[{"side":"seller","number":5,"reference":"INV-2604","booked":"2026-03-09","currency":"USD","goods":{"amount":52000.000,"yen":7813000},"fees":{},"shipped":"2026-03-09","ownership":"on_shipment","memo":"Galvanized sheet","origin":"this_month"},{"side":"buyer","number":5,"reference":"inv 2604","booked":"2026-03-19","currency":"USD","goods":{"amount":47800.000,"yen":7122200},"fees":{},"arrived":"2026-03-19","memo":"Sheet, at the contract price","origin":"this_month"}],"posted":[],"differs_since":"2026-03-31"},{"lines":[{"side":"seller","number":6,"reference":"INV-2605","booked":"2026-03-11","currency":"SGD","goods":{"amount":38400.000,"yen":4320000},"fees":{},"shipped":"2026-03-11","ownership":"on_shipment","memo":"Stainless pipe","origin":"this_month"},{"side":"buyer","number":6,"reference":"PO-88213","booked":"2026-03-20","currency":"SGD","goods":{"amount":38400.000,"yen":4262400},"fees":{},"arrived":"2026-03-20","memo":"Stainless pipe","origin":"this_month"}],"posted":[{"correction":{"difference":{"item_id":"invoice:inv2605:SGD","layer":"exchange","yen":57600},"side":"buyer"},"closing":"2026-03-31"}]},{"lines":[{"side":"seller","number":7,"reference":"INV-2606","booked":"2026-03-12","currency":"USD","goods":{"amount":30000.000,"yen":4500000},"fees":{},"shipped":"2026-03-12","ownership":"on_shipment","memo":"Tinplate","origin":"this_month"},{"side":"seller","number":10,"reference":"CN-0311","kind":"credit_note","applies_to":"INV-2606","booked":"2026-03-24","currency":"USD","goods":{"amount":-2000.000,"yen":-300000},"fees":{},"memo":"Volume rebate","origin":"this_month"},{"side":"buyer","number":7,"reference":"inv 2606","booked":"2026-03-24","currency":"USD","goods":{"amount":28000.000,"yen":4200000},"fees":{},"arrived":"2026-03-24","memo":"Tinplate, net of rebate","origin":"this_month"}],"posted":[]},{"lines":[{"side":"seller","number":8,"reference":"INV-2607","booked":"2026-03-16","currency":"JPY","goods":{"amount":385000.000,"yen":385000},"fees":{},"memo":"Mill inspection","origin":"this_month"}],"posted":[],"differs_since":"2026-03-31"},{"lines":[{"side":"seller","number":9,"reference":"INV-2608","booked":"2026-03-19","currency":"JPY","goods":{"amount":1260000.000,"yen":1260000},"fees":{},"shipped":"2026-03-19","ownership":"on_shipment","memo":"Welding wire","origin":"this_month"}],"posted":[],"differs_since":"2026-03-31"},{"lines":[{"side":"seller","number":11,"reference":"INV-2609","booked":"2026-03-24","currency":"USD","goods":{"amount":18500.000,"yen":2797200},"fees":{},"shipped":"2026-03-24","ownership":"on_shipment","memo":"Bearing steel","origin":"this_month"}],"posted":[],"differs_since":"2026-03-31"},{"lines":[{"side":"seller","number":12,"reference":"INV-2610","booked":"2026-03-27","currency":"USD","goods":{"amount":12000.000,"yen":1812000},"fees":{},"shipped":"2026-03-27","ownership":"on_arrival","memo":"Copper strip","origin":"this_month"}],"posted":[],"differs_since":"2026-03-31"},{"lines":[{"side":"seller","number":13,"reference":"INV-2611","booked":"2026-03-30","currency":"EUR","goods":{"amount":5400.000,"yen":880200},"fees":{},"shipped":"2026-03-30","arrived":"2026-04-13","ownership":"on_shipment","memo":"Titanium bar","origin":"this_month"}],"posted":[],"differs_since":"2026-03-31"},{"lines":[{"side":"buyer","number":8,"reference":"CN-0312","kind":"credit_note","booked":"2026-03-26","currency":"USD","goods":{"amount":-3200.000,"yen":-476800},"fees":{},"shipped":"2026-03-26","memo":"Rusted coil, returned","origin":"this_month"}],"posted":[],"differs_since":"2026-03-31"},{"lines":[{"side":"buyer","number":9,"reference":"inv 2612","booked":"2026-03-29","currency":"JPY","goods":{"amount":940000.000,"yen":940000},"fees":{},"arrived":"2026-04-09","memo":"Drill rod","origin":"this_month"}],"posted":[],"differs_since":"2026-03-31"},{"lines":[{"side":"buyer","number":10,"reference":"BK-0331","kind":"fee","booked":"2026-03-31","currency":"JPY","goods":{},"fees":{"amount":-18500.000,"yen":-18500},"memo":"Remittance charge","origin":"this_month"}],"posted":[{"correction":{"difference":{"item_id":"invoice:bk0331:JPY","layer":"fees","yen":18500},"side":"seller"},"closing":"2026-03-31"}]}],"pairs":[{"host":"invoice:inv2605:SGD","guest":"invoice:po88213:SGD","basis":"amount"},{"host":"invoice:inv2606:USD","guest":"credit_note:cn0311:USD","basis":"netted"}],"reversals":[{"name":"INV-2608","reversed":{"difference":{"item_id":"invoice:inv2608:JPY","layer":"unresolved","yen":1260000},"side":"buyer"}},{"name":"INV-2609","reversed":{"difference":{"item_id":"invoice:inv2609:USD","layer":"transit","yen":2797200},"side":"buyer"}},{"name":"INV-2610","reversed":{"difference":{"item_id":"invoice:inv2610:USD","layer":"transit","yen":1721400},"side":"seller"}},{"name":"INV-2611","reversed":{"difference":{"item_id":"invoice:inv2611:EUR","layer":"transit","yen":880200},"side":"buyer"}},{"name":"CN-0312","reversed":{"difference":{"item_id":"credit_note:cn0312:USD","layer":"transit","yen":476800},"side":"seller"}},{"name":"INV-2612","reversed":{"difference":{"item_id":"invoice:inv2612:JPY","layer":"transit","yen":-940000},"side":"buyer"}}],"correction_rows":[],"credits_have_minus":[["seller",false],["buyer",true]]}},"sign_off":{"preparer":"Sato","reviewer":"","date":"2027-01-09","figures":{"gap":2088700,"layers":{"transit":0,"exchange":31840,"fees":0,"dispute":791660,"unresolved":1265200},"digest":"6f196b95b362bd4d940e2ba58f49bfc9ae8de3dbf0beb3a9bacc659d22532bdd"}}}}