/editions {"items":[{"id":"06649be9704730453823ea8a2c36a256","title":"Released\tguide","year":2026,"base_year":2025,"method":{"min_employers":2,"max_share_percent":100},"drafted_at":"2027-01-09T04:57:39.422Z","released_at":"2027-01-09T04:57:39.423Z","ranges":2,"basket_jobs":1}],"next":null}
/editions/06649be9704730453823ea8a2c36a256 {"id":"06649be9704730453823ea8a2c36a256","title":"Released\tguide","year":2026,"base_year":2025,"method":{"min_employers":2,"max_share_percent":100},"drafted_at":"2027-01-09T04:57:39.422Z","released_at":"2027-01-09T04:57:39.423Z","ranges":2,"basket_jobs":1}
/editions/06649be9704730453823ea8a2c36a256/figures {"items":[{"group":{"occupation":{"code":"nurse","name":"Nurses"},"region":{"code":"outback","name":"Outback"}},"scope":{"occupation":{"code":"nurse","name":"Nurses"},"region":{"code":"wa","name":"Western\nAustralia"},"pooled":true,"statement":"Describes Nurses in Western\nAustralia, as Nurses in Outback has too few employers."},"range":{"lower":45,"middle":85000,"upper":90000,"employers":4,"advertisements":4,"cap":1,"weight":4}},{"group":{"occupation":{"code":"nurse","name":"Nurses"},"region":{"code":"perth","name":"Perth"}},"scope":{"occupation":{"code":"nurse","name":"Nurses"},"region":{"code":"perth","name":"Perth"},"pooled":false,"statement":"Describes Nurses in Perth."},"range":{"lower":45,"middle":85000,"upper":90000,"employers":4,"advertisements":4,"cap":1,"weight":4}},{"group":{"occupation":{"code":"nurse","name":"Nurses"},"region":{"code":"wa","name":"Western\nAustralia"}},"scope":{"occupation":{"code":"nurse","name":"Nurses"},"region":{"code":"wa","name":"Western\nAustralia"},"pooled":false,"statement":"Describes Nurses in Western\nAustralia."},"range":{"lower":45,"middle":85000,"upper":90000,"employers":4,"advertisements":4,"cap":1,"weight":4}}],"next":null}
/editions/06649be9704730453823ea8a2c36a256/figures/nurse/outback {"group":{"occupation":{"code":"nurse","name":"Nurses"},"region":{"code":"outback","name":"Outback"}},"scope":{"occupation":{"code":"nurse","name":"Nurses"},"region":{"code":"wa","name":"Western\nAustralia"},"pooled":true,"statement":"Describes Nurses in Western\nAustralia, as Nurses in Outback has too few employers."},"range":{"lower":45,"middle":85000,"upper":90000,"employers":4,"advertisements":4,"cap":1,"weight":4}}
/editions/06649be9704730453823ea8a2c36a256/comparisons/nurse/outback {"group":{"occupation":{"code":"nurse","name":"Nurses"},"region":{"code":"outback","name":"Outback"}},"base_year":2025,"year":2026,"scope":{"occupation":{"code":"nurse","name":"Nurses"},"region":{"code":"wa","name":"Western\nAustralia"},"pooled":true,"statement":"Describes Nurses in Western\nAustralia, as Nurses in Outback has no job with enough employers in both years."},"change":{"base_pay":78000,"pay_at_base_mix":85000,"current_pay":85000,"from_pay":{"dollars":7000,"percent":8.97},"from_mix":{"dollars":0,"percent":0.00},"total":{"dollars":7000,"percent":8.97},"jobs":1,"advertisements_compared":4,"advertisements_in_scope":4}}
/editions/06649be9704730453823ea8a2c36a256/basket {"items":[{"job":{"occupation":{"code":"nurse","name":"Nurses"},"region":{"code":"perth","name":"Perth"}},"base":{"lower":78000,"middle":78000,"upper":82000,"employers":2,"advertisements":2,"cap":1,"weight":2},"current":{"lower":45,"middle":85000,"upper":90000,"employers":4,"advertisements":4,"cap":1,"weight":4}}],"next":null}
