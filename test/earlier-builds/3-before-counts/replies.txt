/editions {"items":[{"id":"06649ce32d0c403c8ca546c07f9a32d1","title":"Released guide","year":2026,"base_year":2025,"method":{"min_employers":5,"max_share_percent":20,"max_margin_percent":24,"max_change_margin_percent":29},"drafted_at":"2027-01-09T06:07:29.320Z","released_at":"2027-01-09T06:07:29.321Z","ranges":2,"basket_jobs":2}],"next":null}
/editions/06649ce32d0c403c8ca546c07f9a32d1 {"id":"06649ce32d0c403c8ca546c07f9a32d1","title":"Released guide","year":2026,"base_year":2025,"method":{"min_employers":5,"max_share_percent":20,"max_margin_percent":24,"max_change_margin_percent":29},"drafted_at":"2027-01-09T06:07:29.320Z","released_at":"2027-01-09T06:07:29.321Z","ranges":2,"basket_jobs":2}
/editions/06649ce32d0c403c8ca546c07f9a32d1/figures {"items":[{"group":{"occupation":{"code":"nurse","name":"Nurses"},"region":{"code":"outback","name":"Outback"}},"scope":{"occupation":{"code":"nurse","name":"Nurses"},"region":{"code":"wa","name":"WA"},"pooled":true,"statement":"Describes Nurses in WA, as Nurses in Outback has too wide a margin."},"range":{"lower":87500,"middle":91500,"upper":95500,"employers":25,"advertisements":32,"cap":3,"weight":32,"margin":3250}},{"group":{"occupation":{"code":"nurse","name":"Nurses"},"region":{"code":"perth","name":"Perth"}},"scope":{"occupation":{"code":"nurse","name":"Nurses"},"region":{"code":"perth","name":"Perth"},"pooled":false,"statement":"Describes Nurses in Perth."},"range":{"lower":87500,"middle":90500,"upper":93500,"employers":25,"advertisements":25,"cap":1,"weight":25,"margin":2500}},{"group":{"occupation":{"code":"nurse","name":"Nurses"},"region":{"code":"pilbara","name":"Pilbara"}},"scope":{"occupation":{"code":"nurse","name":"Nurses"},"region":{"code":"wa","name":"WA"},"pooled":true,"statement":"Describes Nurses in WA, as Nurses in Pilbara has too few employers."},"range":{"lower":87500,"middle":91500,"upper":95500,"employers":25,"advertisements":32,"cap":3,"weight":32,"margin":3250}},{"group":{"occupation":{"code":"nurse","name":"Nurses"},"region":{"code":"wa","name":"WA"}},"scope":{"occupation":{"code":"nurse","name":"Nurses"},"region":{"code":"wa","name":"WA"},"pooled":false,"statement":"Describes Nurses in WA."},"range":{"lower":87500,"middle":91500,"upper":95500,"employers":25,"advertisements":32,"cap":3,"weight":32,"margin":3250}}],"next":null}
/editions/06649ce32d0c403c8ca546c07f9a32d1/basket {"items":[{"job":{"occupation":{"code":"nurse","name":"Nurses"},"region":{"code":"outback","name":"Outback"}},"base":{"lower":100000,"middle":110000,"upper":120000,"employers":5,"advertisements":5,"cap":1,"weight":5,"margin":20000},"current":{"lower":98000,"middle":100000,"upper":115000,"employers":5,"advertisements":5,"cap":1,"weight":5,"margin":25000}},{"job":{"occupation":{"code":"nurse","name":"Nurses"},"region":{"code":"perth","name":"Perth"}},"base":{"lower":83500,"middle":86500,"upper":89500,"employers":25,"advertisements":25,"cap":1,"weight":25,"margin":2500},"current":{"lower":87500,"middle":90500,"upper":93500,"employers":25,"advertisements":25,"cap":1,"weight":25,"margin":2500}}],"next":null}
/editions/06649ce32d0c403c8ca546c07f9a32d1/figures/nurse/outback {"group":{"occupation":{"code":"nurse","name":"Nurses"},"region":{"code":"outback","name":"Outback"}},"scope":{"occupation":{"code":"nurse","name":"Nurses"},"region":{"code":"wa","name":"WA"},"pooled":true,"statement":"Describes Nurses in WA, as Nurses in Outback has too wide a margin."},"range":{"lower":87500,"middle":91500,"upper":95500,"employers":25,"advertisements":32,"cap":3,"weight":32,"margin":3250}}
/editions/06649ce32d0c403c8ca546c07f9a32d1/figures/nurse/perth {"group":{"occupation":{"code":"nurse","name":"Nurses"},"region":{"code":"perth","name":"Perth"}},"scope":{"occupation":{"code":"nurse","name":"Nurses"},"region":{"code":"perth","name":"Perth"},"pooled":false,"statement":"Describes Nurses in Perth."},"range":{"lower":87500,"middle":90500,"upper":93500,"employers":25,"advertisements":25,"cap":1,"weight":25,"margin":2500}}
/editions/06649ce32d0c403c8ca546c07f9a32d1/figures/nurse/pilbara {"group":{"occupation":{"code":"nurse","name":"Nurses"},"region":{"code":"pilbara","name":"Pilbara"}},"scope":{"occupation":{"code":"nurse","name":"Nurses"},"region":{"code":"wa","name":"WA"},"pooled":true,"statement":"Describes Nurses in WA, as Nurses in Pilbara has too few employers."},"range":{"lower":87500,"middle":91500,"upper":95500,"employers":25,"advertisements":32,"cap":3,"weight":32,"margin":3250}}
/editions/06649ce32d0c403c8ca546c07f9a32d1/figures/nurse/wa {"group":{"occupation":{"code":"nurse","name":"Nurses"},"region":{"code":"wa","name":"WA"}},"scope":{"occupation":{"code":"nurse","name":"Nurses"},"region":{"code":"wa","name":"WA"},"pooled":false,"statement":"Describes Nurses in WA."},"range":{"lower":87500,"middle":91500,"upper":95500,"employers":25,"advertisements":32,"cap":3,"weight":32,"margin":3250}}
/editions/06649ce32d0c403c8ca546c07f9a32d1/comparisons/nurse/outback {"group":{"occupation":{"code":"nurse","name":"Nurses"},"region":{"code":"outback","name":"Outback"}},"base_year":2025,"year":2026,"scope":{"occupation":{"code":"nurse","name":"Nurses"},"region":{"code":"wa","name":"WA"},"pooled":true,"statement":"Describes Nurses in WA, as Nurses in Outback has too wide a margin."},"change":{"base_pay":90417,"pay_at_base_mix":92083,"current_pay":92083,"from_pay":{"dollars":1666,"percent":1.84},"from_mix":{"dollars":0,"percent":0.00},"total":{"dollars":1666,"percent":1.84},"margin":{"dollars":6096,"percent":6.74},"direction":"no_clear_change","jobs":2,"advertisements_compared":30,"advertisements_in_scope":32}}
/editions/06649ce32d0c403c8ca546c07f9a32d1/comparisons/nurse/perth {"group":{"occupation":{"code":"nurse","name":"Nurses"},"region":{"code":"perth","name":"Perth"}},"base_year":2025,"year":2026,"scope":{"occupation":{"code":"nurse","name":"Nurses"},"region":{"code":"perth","name":"Perth"},"pooled":false,"statement":"Describes Nurses in Perth."},"change":{"base_pay":86500,"pay_at_base_mix":90500,"current_pay":90500,"from_pay":{"dollars":4000,"percent":4.62},"from_mix":{"dollars":0,"percent":0.00},"total":{"dollars":4000,"percent":4.62},"margin":{"dollars":3536,"percent":4.09},"direction":"rose","jobs":1,"advertisements_compared":25,"advertisements_in_scope":25}}
/editions/06649ce32d0c403c8ca546c07f9a32d1/comparisons/nurse/pilbara {"group":{"occupation":{"code":"nurse","name":"Nurses"},"region":{"code":"pilbara","name":"Pilbara"}},"base_year":2025,"year":2026,"scope":{"occupation":{"code":"nurse","name":"Nurses"},"region":{"code":"wa","name":"WA"},"pooled":true,"statement":"Describes Nurses in WA, as Nurses in Pilbara has no job with enough employers in both years."},"change":{"base_pay":90417,"pay_at_base_mix":92083,"current_pay":92083,"from_pay":{"dollars":1666,"percent":1.84},"from_mix":{"dollars":0,"percent":0.00},"total":{"dollars":1666,"percent":1.84},"margin":{"dollars":6096,"percent":6.74},"direction":"no_clear_change","jobs":2,"advertisements_compared":30,"advertisements_in_scope":32}}
/editions/06649ce32d0c403c8ca546c07f9a32d1/comparisons/nurse/wa {"group":{"occupation":{"code":"nurse","name":"Nurses"},"region":{"code":"wa","name":"WA"}},"base_year":2025,"year":2026,"scope":{"occupation":{"code":"nurse","name":"Nurses"},"region":{"code":"wa","name":"WA"},"pooled":false,"statement":"Describes Nurses in WA."},"change":{"base_pay":90417,"pay_at_base_mix":92083,"current_pay":92083,"from_pay":{"dollars":1666,"percent":1.84},"from_mix":{"dollars":0,"percent":0.00},"total":{"dollars":1666,"percent":1.84},"margin":{"dollars":6096,"percent":6.74},"direction":"no_clear_change","jobs":2,"advertisements_compared":30,"advertisements_in_scope":32}}
