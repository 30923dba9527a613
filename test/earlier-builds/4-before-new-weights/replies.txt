/editions {"items":[{"id":"06649f02642880cbdb8e807825c130a5","title":"Released guide","year":2026,"base_year":2025,"method":{"min_employers":5,"max_share_percent":20},"drafted_at":"2027-01-09T08:39:22.960Z","released_at":"2027-01-09T08:39:22.960Z","ranges":5,"basket_jobs":2},{"id":"06649f026420b0c9193db0252396cba5","title":"Draft guide","year":2026,"base_year":2025,"method":{"min_employers":5,"max_share_percent":20},"drafted_at":"2027-01-09T08:39:22.958Z","released_at":null,"ranges":5,"basket_jobs":2}],"next":null}
/editions/06649f02642880cbdb8e807825c130a5 {"id":"06649f02642880cbdb8e807825c130a5","title":"Released guide","year":2026,"base_year":2025,"method":{"min_employers":5,"max_share_percent":20},"drafted_at":"2027-01-09T08:39:22.960Z","released_at":"2027-01-09T08:39:22.960Z","ranges":5,"basket_jobs":2}
/editions/06649f02642880cbdb8e807825c130a5/figures {"items":[{"group":{"occupation":{"code":"carer","name":"Carers"},"region":{"code":"outback","name":"Outback"}},"scope":{"occupation":{"code":"carer","name":"Carers"},"region":{"code":"wa","name":"WA"},"pooled":true,"statement":"Describes Carers in WA, as Carers in Outback has too few employers. Based on 124 advertisements from 25 employers in 2026."},"range":{"lower":83000,"middle":90000,"upper":98000,"employers":25,"advertisements":124,"cap":6,"weight":30,"margin":6000}},{"group":{"occupation":{"code":"carer","name":"Carers"},"region":{"code":"perth","name":"Perth"}},"scope":{"occupation":{"code":"carer","name":"Carers"},"region":{"code":"perth","name":"Perth"},"pooled":false,"statement":"Describes Carers in Perth. Based on 124 advertisements from 25 employers in 2026."},"range":{"lower":83000,"middle":90000,"upper":98000,"employers":25,"advertisements":124,"cap":6,"weight":30,"margin":6000}},{"group":{"occupation":{"code":"carer","name":"Carers"},"region":{"code":"wa","name":"WA"}},"scope":{"occupation":{"code":"carer","name":"Carers"},"region":{"code":"wa","name":"WA"},"pooled":false,"statement":"Describes Carers in WA. Based on 124 advertisements from 25 employers in 2026."},"range":{"lower":83000,"middle":90000,"upper":98000,"employers":25,"advertisements":124,"cap":6,"weight":30,"margin":6000}},{"group":{"occupation":{"code":"nurse","name":"Nurses"},"region":{"code":"outback","name":"Outback"}},"scope":{"occupation":{"code":"nurse","name":"Nurses"},"region":{"code":"outback","name":"Outback"},"pooled":false,"statement":"Describes Nurses in Outback. Based on 20 advertisements from 5 employers in 2026."},"range":{"lower":90000,"middle":90000,"upper":90000,"employers":5,"advertisements":20,"cap":4,"weight":20,"margin":0}},{"group":{"occupation":{"code":"nurse","name":"Nurses"},"region":{"code":"perth","name":"Perth"}},"scope":{"occupation":{"code":"nurse","name":"Nurses"},"region":{"code":"perth","name":"Perth"},"pooled":false,"statement":"Describes Nurses in Perth. Based on 801 advertisements from 5 employers in 2026."},"range":{"lower":110000,"middle":110000,"upper":110000,"employers":5,"advertisements":801,"cap":1,"weight":5,"margin":0}},{"group":{"occupation":{"code":"nurse","name":"Nurses"},"region":{"code":"wa","name":"WA"}},"scope":{"occupation":{"code":"nurse","name":"Nurses"},"region":{"code":"wa","name":"WA"},"pooled":false,"statement":"Describes Nurses in WA. Based on 821 advertisements from 10 employers in 2026."},"range":{"lower":110000,"middle":110000,"upper":110000,"employers":10,"advertisements":821,"cap":21,"weight":105,"margin":10000}}],"next":null}
/editions/06649f02642880cbdb8e807825c130a5/basket {"items":[{"job":{"occupation":{"code":"nurse","name":"Nurses"},"region":{"code":"outback","name":"Outback"}},"base":{"lower":100000,"middle":100000,"upper":100000,"employers":5,"advertisements":20,"cap":4,"weight":20,"margin":0},"current":{"lower":90000,"middle":90000,"upper":90000,"employers":5,"advertisements":20,"cap":4,"weight":20,"margin":0}},{"job":{"occupation":{"code":"nurse","name":"Nurses"},"region":{"code":"perth","name":"Perth"}},"base":{"lower":100000,"middle":100000,"upper":100000,"employers":5,"advertisements":801,"cap":1,"weight":5,"margin":0},"current":{"lower":110000,"middle":110000,"upper":110000,"employers":5,"advertisements":801,"cap":1,"weight":5,"margin":0}}],"next":null}
/editions/06649f02642880cbdb8e807825c130a5/figures/carer/perth {"group":{"occupation":{"code":"carer","name":"Carers"},"region":{"code":"perth","name":"Perth"}},"scope":{"occupation":{"code":"carer","name":"Carers"},"region":{"code":"perth","name":"Perth"},"pooled":false,"statement":"Describes Carers in Perth. Based on 124 advertisements from 25 employers in 2026."},"range":{"lower":83000,"middle":90000,"upper":98000,"employers":25,"advertisements":124,"cap":6,"weight":30,"margin":6000}}
/editions/06649f02642880cbdb8e807825c130a5/comparisons/nurse/perth {"group":{"occupation":{"code":"nurse","name":"Nurses"},"region":{"code":"perth","name":"Perth"}},"base_year":2025,"year":2026,"scope":{"occupation":{"code":"nurse","name":"Nurses"},"region":{"code":"perth","name":"Perth"},"pooled":false,"statement":"Describes Nurses in Perth. Compares 1 job between 2025 and 2026, covering 801 of the 801 advertisements in 2026."},"change":{"base_pay":100000,"pay_at_base_mix":110000,"current_pay":110000,"from_pay":{"dollars":10000,"percent":10.00},"from_mix":{"dollars":0,"percent":0.00},"total":{"dollars":10000,"percent":10.00},"margin":{"dollars":0,"percent":0.00},"direction":"rose","jobs":1,"advertisements_compared":801,"advertisements_in_scope":801}}
/editions/06649f02642880cbdb8e807825c130a5/comparisons/nurse/outback {"group":{"occupation":{"code":"nurse","name":"Nurses"},"region":{"code":"outback","name":"Outback"}},"base_year":2025,"year":2026,"scope":{"occupation":{"code":"nurse","name":"Nurses"},"region":{"code":"outback","name":"Outback"},"pooled":false,"statement":"Describes Nurses in Outback. Compares 1 job between 2025 and 2026, covering 20 of the 20 advertisements in 2026."},"change":{"base_pay":100000,"pay_at_base_mix":90000,"current_pay":90000,"from_pay":{"dollars":-10000,"percent":-10.00},"from_mix":{"dollars":0,"percent":0.00},"total":{"dollars":-10000,"percent":-10.00},"margin":{"dollars":0,"percent":0.00},"direction":"fell","jobs":1,"advertisements_compared":20,"advertisements_in_scope":20}}
/editions/06649f02642880cbdb8e807825c130a5/comparisons/nurse/wa {"group":{"occupation":{"code":"nurse","name":"Nurses"},"region":{"code":"wa","name":"WA"}},"base_year":2025,"year":2026,"scope":{"occupation":{"code":"nurse","name":"Nurses"},"region":{"code":"wa","name":"WA"},"pooled":false,"statement":"Describes Nurses in WA. Compares 2 jobs between 2025 and 2026, covering 821 of the 821 advertisements in 2026."},"change":{"base_pay":100000,"pay_at_base_mix":94000,"current_pay":94000,"from_pay":{"dollars":-6000,"percent":-6.00},"from_mix":{"dollars":0,"percent":0.00},"total":{"dollars":-6000,"percent":-6.00},"margin":{"dollars":0,"percent":0.00},"direction":"fell","jobs":2,"advertisements_compared":821,"advertisements_in_scope":821}}
/editions/06649f026420b0c9193db0252396cba5 {"id":"06649f026420b0c9193db0252396cba5","title":"Draft guide","year":2026,"base_year":2025,"method":{"min_employers":5,"max_share_percent":20},"drafted_at":"2027-01-09T08:39:22.958Z","released_at":null,"ranges":5,"basket_jobs":2}
/editions/06649f026420b0c9193db0252396cba5/figures {"items":[{"group":{"occupation":{"code":"carer","name":"Carers"},"region":{"code":"outback","name":"Outback"}},"scope":{"occupation":{"code":"carer","name":"Carers"},"region":{"code":"wa","name":"WA"},"pooled":true,"statement":"Describes Carers in WA, as Carers in Outback has too few employers. Based on 124 advertisements from 25 employers in 2026."},"range":{"lower":83000,"middle":90000,"upper":98000,"employers":25,"advertisements":124,"cap":6,"weight":30,"margin":6000}},{"group":{"occupation":{"code":"carer","name":"Carers"},"region":{"code":"perth","name":"Perth"}},"scope":{"occupation":{"code":"carer","name":"Carers"},"region":{"code":"perth","name":"Perth"},"pooled":false,"statement":"Describes Carers in Perth. Based on 124 advertisements from 25 employers in 2026."},"range":{"lower":83000,"middle":90000,"upper":98000,"employers":25,"advertisements":124,"cap":6,"weight":30,"margin":6000}},{"group":{"occupation":{"code":"carer","name":"Carers"},"region":{"code":"wa","name":"WA"}},"scope":{"occupation":{"code":"carer","name":"Carers"},"region":{"code":"wa","name":"WA"},"pooled":false,"statement":"Describes Carers in WA. Based on 124 advertisements from 25 employers in 2026."},"range":{"lower":83000,"middle":90000,"upper":98000,"employers":25,"advertisements":124,"cap":6,"weight":30,"margin":6000}},{"group":{"occupation":{"code":"nurse","name":"Nurses"},"region":{"code":"outback","name":"Outback"}},"scope":{"occupation":{"code":"nurse","name":"Nurses"},"region":{"code":"outback","name":"Outback"},"pooled":false,"statement":"Describes Nurses in Outback. Based on 20 advertisements from 5 employers in 2026."},"range":{"lower":90000,"middle":90000,"upper":90000,"employers":5,"advertisements":20,"cap":4,"weight":20,"margin":0}},{"group":{"occupation":{"code":"nurse","name":"Nurses"},"region":{"code":"perth","name":"Perth"}},"scope":{"occupation":{"code":"nurse","name":"Nurses"},"region":{"code":"perth","name":"Perth"},"pooled":false,"statement":"Describes Nurses in Perth. Based on 801 advertisements from 5 employers in 2026."},"range":{"lower":110000,"middle":110000,"upper":110000,"employers":5,"advertisements":801,"cap":1,"weight":5,"margin":0}},{"group":{"occupation":{"code":"nurse","name":"Nurses"},"region":{"code":"wa","name":"WA"}},"scope":{"occupation":{"code":"nurse","name":"Nurses"},"region":{"code":"wa","name":"WA"},"pooled":false,"statement":"Describes Nurses in WA. Based on 821 advertisements from 10 employers in 2026."},"range":{"lower":110000,"middle":110000,"upper":110000,"employers":10,"advertisements":821,"cap":21,"weight":105,"margin":10000}}],"next":null}
/editions/06649f026420b0c9193db0252396cba5/basket {"items":[{"job":{"occupation":{"code":"nurse","name":"Nurses"},"region":{"code":"outback","name":"Outback"}},"base":{"lower":100000,"middle":100000,"upper":100000,"employers":5,"advertisements":20,"cap":4,"weight":20,"margin":0},"current":{"lower":90000,"middle":90000,"upper":90000,"employers":5,"advertisements":20,"cap":4,"weight":20,"margin":0}},{"job":{"occupation":{"code":"nurse","name":"Nurses"},"region":{"code":"perth","name":"Perth"}},"base":{"lower":100000,"middle":100000,"upper":100000,"employers":5,"advertisements":801,"cap":1,"weight":5,"margin":0},"current":{"lower":110000,"middle":110000,"upper":110000,"employers":5,"advertisements":801,"cap":1,"weight":5,"margin":0}}],"next":null}
/editions/06649f026420b0c9193db0252396cba5/figures/carer/perth {"group":{"occupation":{"code":"carer","name":"Carers"},"region":{"code":"perth","name":"Perth"}},"scope":{"occupation":{"code":"carer","name":"Carers"},"region":{"code":"perth","name":"Perth"},"pooled":false,"statement":"Describes Carers in Perth. Based on 124 advertisements from 25 employers in 2026."},"range":{"lower":83000,"middle":90000,"upper":98000,"employers":25,"advertisements":124,"cap":6,"weight":30,"margin":6000}}
/editions/06649f026420b0c9193db0252396cba5/comparisons/nurse/perth {"group":{"occupation":{"code":"nurse","name":"Nurses"},"region":{"code":"perth","name":"Perth"}},"base_year":2025,"year":2026,"scope":{"occupation":{"code":"nurse","name":"Nurses"},"region":{"code":"perth","name":"Perth"},"pooled":false,"statement":"Describes Nurses in Perth. Compares 1 job between 2025 and 2026, covering 801 of the 801 advertisements in 2026."},"change":{"base_pay":100000,"pay_at_base_mix":110000,"current_pay":110000,"from_pay":{"dollars":10000,"percent":10.00},"from_mix":{"dollars":0,"percent":0.00},"total":{"dollars":10000,"percent":10.00},"margin":{"dollars":0,"percent":0.00},"direction":"rose","jobs":1,"advertisements_compared":801,"advertisements_in_scope":801}}
/editions/06649f026420b0c9193db0252396cba5/comparisons/nurse/outback {"group":{"occupation":{"code":"nurse","name":"Nurses"},"region":{"code":"outback","name":"Outback"}},"base_year":2025,"year":2026,"scope":{"occupation":{"code":"nurse","name":"Nurses"},"region":{"code":"outback","name":"Outback"},"pooled":false,"statement":"Describes Nurses in Outback. Compares 1 job between 2025 and 2026, covering 20 of the 20 advertisements in 2026."},"change":{"base_pay":100000,"pay_at_base_mix":90000,"current_pay":90000,"from_pay":{"dollars":-10000,"percent":-10.00},"from_mix":{"dollars":0,"percent":0.00},"total":{"dollars":-10000,"percent":-10.00},"margin":{"dollars":0,"percent":0.00},"direction":"fell","jobs":1,"advertisements_compared":20,"advertisements_in_scope":20}}
/editions/06649f026420b0c9193db0252396cba5/comparisons/nurse/wa {"group":{"occupation":{"code":"nurse","name":"Nurses"},"region":{"code":"wa","name":"WA"}},"base_year":2025,"year":2026,"scope":{"occupation":{"code":"nurse","name":"Nurses"},"region":{"code":"wa","name":"WA"},"pooled":false,"statement":"Describes Nurses in WA. Compares 2 jobs between 2025 and 2026, covering 821 of the 821 advertisements in 2026."},"change":{"base_pay":100000,"pay_at_base_mix":94000,"current_pay":94000,"from_pay":{"dollars":-6000,"percent":-6.00},"from_mix":{"dollars":0,"percent":0.00},"total":{"dollars":-6000,"percent":-6.00},"margin":{"dollars":0,"percent":0.00},"direction":"fell","jobs":2,"advertisements_compared":821,"advertisements_in_scope":821}}
