/editions {"items":[{"id":"06649c85d04698ccb4bebf2bd51a1ec4","title":"Draft guide","year":2026,"base_year":2025,"method":{"min_employers":5,"max_share_percent":20},"drafted_at":"2027-01-09T05:41:22.959Z","released_at":null,"ranges":2,"basket_jobs":1},{"id":"06649c85d042b0efcdea1333b6ae275a","title":"Released guide","year":2026,"base_year":2025,"method":{"min_employers":5,"max_share_percent":20},"drafted_at":"2027-01-09T05:41:22.958Z","released_at":"2027-01-09T05:41:22.960Z","ranges":2,"basket_jobs":1}],"next":null}
/editions/06649c85d042b0efcdea1333b6ae275a {"id":"06649c85d042b0efcdea1333b6ae275a","title":"Released guide","year":2026,"base_year":2025,"method":{"min_employers":5,"max_share_percent":20},"drafted_at":"2027-01-09T05:41:22.958Z","released_at":"2027-01-09T05:41:22.960Z","ranges":2,"basket_jobs":1}
/editions/06649c85d042b0efcdea1333b6ae275a/figures {"items":[{"group":{"occupation":{"code":"nurse","name":"Nurses"},"region":{"code":"outback","name":"Outback"}},"scope":{"occupation":{"code":"nurse","name":"Nurses"},"region":{"code":"wa","name":"WA"},"pooled":true,"statement":"Describes Nurses in WA, as Nurses in Outback has too few employers."},"range":{"lower":94000,"middle":96000,"upper":100000,"employers":5,"advertisements":6,"cap":1,"weight":5}},{"group":{"occupation":{"code":"nurse","name":"Nurses"},"region":{"code":"perth","name":"Perth"}},"scope":{"occupation":{"code":"nurse","name":"Nurses"},"region":{"code":"perth","name":"Perth"},"pooled":false,"statement":"Describes Nurses in Perth."},"range":{"lower":94000,"middle":96000,"upper":98000,"employers":5,"advertisements":5,"cap":1,"weight":5}},{"group":{"occupation":{"code":"nurse","name":"Nurses"},"region":{"code":"wa","name":"WA"}},"scope":{"occupation":{"code":"nurse","name":"Nurses"},"region":{"code":"wa","name":"WA"},"pooled":false,"statement":"Describes Nurses in WA."},"range":{"lower":94000,"middle":96000,"upper":100000,"employers":5,"advertisements":6,"cap":1,"weight":5}}],"next":null}
/editions/06649c85d042b0efcdea1333b6ae275a/basket {"items":[{"job":{"occupation":{"code":"nurse","name":"Nurses"},"region":{"code":"perth","name":"Perth"}},"base":{"lower":88000,"middle":90000,"upper":92000,"employers":5,"advertisements":5,"cap":1,"weight":5},"current":{"lower":94000,"middle":96000,"upper":98000,"employers":5,"advertisements":5,"cap":1,"weight":5}}],"next":null}
/editions/06649c85d042b0efcdea1333b6ae275a/figures/nurse/outback {"group":{"occupation":{"code":"nurse","name":"Nurses"},"region":{"code":"outback","name":"Outback"}},"scope":{"occupation":{"code":"nurse","name":"Nurses"},"region":{"code":"wa","name":"WA"},"pooled":true,"statement":"Describes Nurses in WA, as Nurses in Outback has too few employers."},"range":{"lower":94000,"middle":96000,"upper":100000,"employers":5,"advertisements":6,"cap":1,"weight":5}}
/editions/06649c85d042b0efcdea1333b6ae275a/figures/nurse/perth {"group":{"occupation":{"code":"nurse","name":"Nurses"},"region":{"code":"perth","name":"Perth"}},"scope":{"occupation":{"code":"nurse","name":"Nurses"},"region":{"code":"perth","name":"Perth"},"pooled":false,"statement":"Describes Nurses in Perth."},"range":{"lower":94000,"middle":96000,"upper":98000,"employers":5,"advertisements":5,"cap":1,"weight":5}}
/editions/06649c85d042b0efcdea1333b6ae275a/figures/nurse/wa {"group":{"occupation":{"code":"nurse","name":"Nurses"},"region":{"code":"wa","name":"WA"}},"scope":{"occupation":{"code":"nurse","name":"Nurses"},"region":{"code":"wa","name":"WA"},"pooled":false,"statement":"Describes Nurses in WA."},"range":{"lower":94000,"middle":96000,"upper":100000,"employers":5,"advertisements":6,"cap":1,"weight":5}}
/editions/06649c85d042b0efcdea1333b6ae275a/comparisons/nurse/outback {"group":{"occupation":{"code":"nurse","name":"Nurses"},"region":{"code":"outback","name":"Outback"}},"base_year":2025,"year":2026,"scope":{"occupation":{"code":"nurse","name":"Nurses"},"region":{"code":"wa","name":"WA"},"pooled":true,"statement":"Describes Nurses in WA, as Nurses in Outback has no job with enough employers in both years."},"change":{"base_pay":90000,"pay_at_base_mix":96000,"current_pay":96000,"from_pay":{"dollars":6000,"percent":6.67},"from_mix":{"dollars":0,"percent":0.00},"total":{"dollars":6000,"percent":6.67},"jobs":1,"advertisements_compared":5,"advertisements_in_scope":6}}
/editions/06649c85d042b0efcdea1333b6ae275a/comparisons/nurse/perth {"group":{"occupation":{"code":"nurse","name":"Nurses"},"region":{"code":"perth","name":"Perth"}},"base_year":2025,"year":2026,"scope":{"occupation":{"code":"nurse","name":"Nurses"},"region":{"code":"perth","name":"Perth"},"pooled":false,"statement":"Describes Nurses in Perth."},"change":{"base_pay":90000,"pay_at_base_mix":96000,"current_pay":96000,"from_pay":{"dollars":6000,"percent":6.67},"from_mix":{"dollars":0,"percent":0.00},"total":{"dollars":6000,"percent":6.67},"jobs":1,"advertisements_compared":5,"advertisements_in_scope":5}}
/editions/06649c85d042b0efcdea1333b6ae275a/comparisons/nurse/wa {"group":{"occupation":{"code":"nurse","name":"Nurses"},"region":{"code":"wa","name":"WA"}},"base_year":2025,"year":2026,"scope":{"occupation":{"code":"nurse","name":"Nurses"},"region":{"code":"wa","name":"WA"},"pooled":false,"statement":"Describes Nurses in WA."},"change":{"base_pay":90000,"pay_at_base_mix":96000,"current_pay":96000,"from_pay":{"dollars":6000,"percent":6.67},"from_mix":{"dollars":0,"percent":0.00},"total":{"dollars":6000,"percent":6.67},"jobs":1,"advertisements_compared":5,"advertisements_in_scope":6}}
/editions/06649c85d04698ccb4bebf2bd51a1ec4 {"id":"06649c85d04698ccb4bebf2bd51a1ec4","title":"Draft guide","year":2026,"base_year":2025,"method":{"min_employers":5,"max_share_percent":20},"drafted_at":"2027-01-09T05:41:22.959Z","released_at":null,"ranges":2,"basket_jobs":1}
/editions/06649c85d04698ccb4bebf2bd51a1ec4/figures {"items":[{"group":{"occupation":{"code":"nurse","name":"Nurses"},"region":{"code":"outback","name":"Outback"}},"scope":{"occupation":{"code":"nurse","name":"Nurses"},"region":{"code":"wa","name":"WA"},"pooled":true,"statement":"Describes Nurses in WA, as Nurses in Outback has too few employers."},"range":{"lower":94000,"middle":96000,"upper":100000,"employers":5,"advertisements":6,"cap":1,"weight":5}},{"group":{"occupation":{"code":"nurse","name":"Nurses"},"region":{"code":"perth","name":"Perth"}},"scope":{"occupation":{"code":"nurse","name":"Nurses"},"region":{"code":"perth","name":"Perth"},"pooled":false,"statement":"Describes Nurses in Perth."},"range":{"lower":94000,"middle":96000,"upper":98000,"employers":5,"advertisements":5,"cap":1,"weight":5}},{"group":{"occupation":{"code":"nurse","name":"Nurses"},"region":{"code":"wa","name":"WA"}},"scope":{"occupation":{"code":"nurse","name":"Nurses"},"region":{"code":"wa","name":"WA"},"pooled":false,"statement":"Describes Nurses in WA."},"range":{"lower":94000,"middle":96000,"upper":100000,"employers":5,"advertisements":6,"cap":1,"weight":5}}],"next":null}
/editions/06649c85d04698ccb4bebf2bd51a1ec4/basket {"items":[{"job":{"occupation":{"code":"nurse","name":"Nurses"},"region":{"code":"perth","name":"Perth"}},"base":{"lower":88000,"middle":90000,"upper":92000,"employers":5,"advertisements":5,"cap":1,"weight":5},"current":{"lower":94000,"middle":96000,"upper":98000,"employers":5,"advertisements":5,"cap":1,"weight":5}}],"next":null}
/editions/06649c85d04698ccb4bebf2bd51a1ec4/figures/nurse/outback {"group":{"occupation":{"code":"nurse","name":"Nurses"},"region":{"code":"outback","name":"Outback"}},"scope":{"occupation":{"code":"nurse","name":"Nurses"},"region":{"code":"wa","name":"WA"},"pooled":true,"statement":"Describes Nurses in WA, as Nurses in Outback has too few employers."},"range":{"lower":94000,"middle":96000,"upper":100000,"employers":5,"advertisements":6,"cap":1,"weight":5}}
/editions/06649c85d04698ccb4bebf2bd51a1ec4/figures/nurse/perth {"group":{"occupation":{"code":"nurse","name":"Nurses"},"region":{"code":"perth","name":"Perth"}},"scope":{"occupation":{"code":"nurse","name":"Nurses"},"region":{"code":"perth","name":"Perth"},"pooled":false,"statement":"Describes Nurses in Perth."},"range":{"lower":94000,"middle":96000,"upper":98000,"employers":5,"advertisements":5,"cap":1,"weight":5}}
/editions/06649c85d04698ccb4bebf2bd51a1ec4/figures/nurse/wa {"group":{"occupation":{"code":"nurse","name":"Nurses"},"region":{"code":"wa","name":"WA"}},"scope":{"occupation":{"code":"nurse","name":"Nurses"},"region":{"code":"wa","name":"WA"},"pooled":false,"statement":"Describes Nurses in WA."},"range":{"lower":94000,"middle":96000,"upper":100000,"employers":5,"advertisements":6,"cap":1,"weight":5}}
/editions/06649c85d04698ccb4bebf2bd51a1ec4/comparisons/nurse/outback {"group":{"occupation":{"code":"nurse","name":"Nurses"},"region":{"code":"outback","name":"Outback"}},"base_year":2025,"year":2026,"scope":{"occupation":{"code":"nurse","name":"Nurses"},"region":{"code":"wa","name":"WA"},"pooled":true,"statement":"Describes Nurses in WA, as Nurses in Outback has no job with enough employers in both years."},"change":{"base_pay":90000,"pay_at_base_mix":96000,"current_pay":96000,"from_pay":{"dollars":6000,"percent":6.67},"from_mix":{"dollars":0,"percent":0.00},"total":{"dollars":6000,"percent":6.67},"jobs":1,"advertisements_compared":5,"advertisements_in_scope":6}}
/editions/06649c85d04698ccb4bebf2bd51a1ec4/comparisons/nurse/perth {"group":{"occupation":{"code":"nurse","name":"Nurses"},"region":{"code":"perth","name":"Perth"}},"base_year":2025,"year":2026,"scope":{"occupation":{"code":"nurse","name":"Nurses"},"region":{"code":"perth","name":"Perth"},"pooled":false,"statement":"Describes Nurses in Perth."},"change":{"base_pay":90000,"pay_at_base_mix":96000,"current_pay":96000,"from_pay":{"dollars":6000,"percent":6.67},"from_mix":{"dollars":0,"percent":0.00},"total":{"dollars":6000,"percent":6.67},"jobs":1,"advertisements_compared":5,"advertisements_in_scope":5}}
/editions/06649c85d04698ccb4bebf2bd51a1ec4/comparisons/nurse/wa {"group":{"occupation":{"code":"nurse","name":"Nurses"},"region":{"code":"wa","name":"WA"}},"base_year":2025,"year":2026,"scope":{"occupation":{"code":"nurse","name":"Nurses"},"region":{"code":"wa","name":"WA"},"pooled":false,"statement":"Describes Nurses in WA."},"change":{"base_pay":90000,"pay_at_base_mix":96000,"current_pay":96000,"from_pay":{"dollars":6000,"percent":6.67},"from_mix":{"dollars":0,"percent":0.00},"total":{"dollars":6000,"percent":6.67},"jobs":1,"advertisements_compared":5,"advertisements_in_scope":6}}
