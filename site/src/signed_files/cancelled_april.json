{"face_to_face_work":{"work":{"seller":{"name":"","ledger":"Ref;Date;Ccy;Amount;Rate;Type;Applies to;Shipped;Arrived;Yen\n"},"buyer":{"name":"","ledger":"Ref;Date;Ccy;Amount;Rate;Type;Applies to;Shipped;Arrived;Yen\n"},"month_end":"2026-04-30","closing":"2026-04-30","usual_ownership":"on_shipment","choices":{"pairs":{},"kept_apart":[]},"assignments":[],"notes":{},"opening":{"closing":"2026-03-31","agreed":0,"items":[{"lines":[{"side":"buyer","number":2,"reference":"A","booked":"2026-03-05","currency":"USD","goods":{"amount":1000.000,"yen":149000},"fees":{},"origin":"this_month"},{"side":"buyer","number":3,"reference":"CN-1","kind":"credit_note","applies_to":"A","booked":"2026-03-26","currency":"USD","goods":{"amount":-1000.000,"yen":-150000},"fees":{},"origin":"this_month"},{"side":"buyer","number":4,"reference":"FX","kind":"revaluation","applies_to":"A","booked":"2026-03-31","currency":"USD","goods":{"yen":400},"fees":{},"origin":"this_month"}],"posted":[],"differs_since":"2026-03-31"}],"pairs":[],"reversals":[{"name":"A","reversed":{"difference":{"item_id":"invoice:a:USD","layer":"unresolved","yen":600},"side":"buyer"}}],"correction_rows":[],"credits_have_minus":[["buyer",false]]}},"sign_off":{"preparer":"Sato","reviewer":"","date":"2027-01-09","figures":{"gap":600,"layers":{"transit":0,"exchange":0,"fees":0,"dispute":0,"unresolved":600},"digest":"d8daca0fde07dc133964f6d8b0a18b4e9540b6abee0906148a37c6868c8f78f7"}}}}