{"face_to_face_work":{"work":{"seller":{"name":"","ledger":"Ref;Date;Ccy;Amount;Rate;Type;Applies to;Shipped;Arrived;Yen\nA;2026-03-05;USD;1000;150\nF-1;2026-03-09;USD;25;150;Fee;A\nF-2;2026-03-09;USD;26;150;Fee\n"},"buyer":{"name":"","ledger":"Ref;Date;Ccy;Amount;Rate;Type;Applies to;Shipped;Arrived;Yen\nA;2026-03-05;USD;1000;150\nFR-9;2026-03-09;USD;25.50;150;Fee\n"},"month_end":"2026-03-31","closing":"2026-03-31","usual_ownership":"on_shipment","choices":{"pairs":{},"kept_apart":[]},"assignments":[],"notes":{}},"sign_off":{"preparer":"Sato","reviewer":"","date":"2027-01-09","figures":{"gap":3825,"layers":{"transit":0,"exchange":0,"fees":3825,"dispute":0,"unresolved":0},"digest":"1c8db304226e2bf346f70e1393d0dcc0da26759fdc90a8ca652c2b2df5d3ef06"}}}}