{"face_to_face_work":{"work":{"seller":{"name":"","ledger":"Ref;Date;Ccy;Amount;Rate;Type;Applies to;Shipped;Arrived;Yen\nA;2026-03-25;USD;1000;150;;;2026-03-22;2026-05-07\n"},"buyer":{"name":"","ledger":"Ref;Date;Ccy;Amount;Rate;Type;Applies to;Shipped;Arrived;Yen\n"},"month_end":"2026-04-30","closing":"2026-04-30","usual_ownership":"on_shipment","choices":{"pairs":{},"kept_apart":[]},"assignments":[[{"item_id":"invoice:a:USD","layer":"transit","yen":300000},"buyer"]],"notes":{},"opening":{"closing":"2026-03-31","agreed":0,"items":[{"lines":[{"side":"seller","number":2,"reference":"A","booked":"2026-03-25","currency":"USD","goods":{"amount":1000.000,"yen":150000},"fees":{},"arrived":"2026-04-20","origin":"this_month"},{"side":"seller","number":3,"reference":"A","booked":"2026-03-25","currency":"USD","goods":{"amount":1000.000,"yen":150000},"fees":{},"shipped":"2026-03-20","arrived":"2026-05-06","origin":"this_month"}],"posted":[],"differs_since":"2026-03-31"}],"pairs":[],"reversals":[{"name":"A","reversed":{"difference":{"item_id":"invoice:a:USD","layer":"transit","yen":300000},"side":"buyer"}}],"correction_rows":[],"credits_have_minus":[]}},"sign_off":{"preparer":"Sato","reviewer":"","date":"2027-01-09","figures":{"gap":300000,"layers":{"transit":300000,"exchange":0,"fees":0,"dispute":0,"unresolved":0},"digest":"3de36d7b39a52a670ffef63cb04714819a9770bc4e9233d6af0d5c52a8640df8"}}}}