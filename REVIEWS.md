# Reviews

## 2027-01-09, at commit 03c694b

**No bug found.**

### What was tried, on the built server
- **Answers.** 450 drafts of 150 random boards, against a model in exact fractions that follows README.md. They had ties, subsidiaries, every pay period, the first and last days of a year, and both limits on margins. 244 were refused, each with the right error. In the other 206, every figure, figure's caption, comparison and basket matched.
- **Input.** The edges of the limits on pay, dates, years, methods, names, depth and paging, with odd text, repeated fields and bad cursors.
- **Callers.** A stranger, a bad token, an analyst who tries to release, and replacing an admin among 123 staff. 150 rounds of each of four races: release against discard, two moves that would make a cycle, a load against deleting its region, and one idempotency key sent four times.
- **Data.** Eight kills during loads kept every acknowledged batch, and no part of one. A released edition kept its bytes through those, and through renames, moves and deletions. A folder reached through a link works. The server refuses to start on a folder that's in use, or a journal that's cut short, altered or missing.
- **Size.** With a million advertisements a year, a draft of 296,000 ranges took 8 s and a restart 3 s. With 250,000 a year and two trees of ten levels, a draft took 4 s. A draft of 490,000 ranges with long codes got 413, and moving an owner of 200,000 employers took 0.2 s.

### For the owner to decide
Each follows README.md and NOTES.md, so none is counted as a bug, but each could mislead a reader of the guide. The worst is first.

1. **Pay "rose" 25%, with a margin of $0, though no employer changed its pay.** For Perth nurses, 50 employers pay $80,000 and 50 pay $100,000, in both years. In 2025 the first 50 advertise three times each and the others once, and in 2026 it's the other way round. `from_pay` is $20,000, `from_mix` is $0 and `direction` is `rose`. The fixed mix holds occupations and regions still, but not the employers within one job. Should rule 6 cover those too, or should the guide say that it doesn't?
2. **A comparison can speak for a group of which it covers 1%.** Five employers pay outback pilots $100,000 and then $100,001. Perth pilots have 400 advertisements a year, from four employers at $250,000 and then from 400 at $200,000. WA's comparison isn't pooled, and says `rose`, by $1 or 0.00%, with a margin of $0. The only warning is the caption's "covering 5 of the 405 advertisements". Should a draft be able to ask for a least coverage?
3. **A limit on margins can swap a figure for a far different one that looks certain.** Five outback employers pay nurses $150,000, $160,000, $170,000, $180,000 and, by a slip, $900,000. A hundred in Perth pay $90,000. With no limit the outback's middle is $170,000. With a `max_margin_percent` of 20 it gets WA's $90,000 and a margin of $0, though nobody there offered under $150,000. The caption does name WA. Should the editor be told when a pooled middle is outside the group's own range?
4. **Older pay that's impossible still reaches new guides, without a warning.** On test/old-data, a new draft with a method of 3 and 50% gives Perth nurses a `lower` of $45. The older draft there, which has that figure too and a method of 2 and 100%, can be released for good. Should a draft or a release say when it rests on data from outside today's limits?
5. **Repeated names can make a caption contradict itself.** With a region "Perth" inside another "Perth", it reads "Describes Nurse in Perth, as Nurse in Perth has too few employers." Should a node be allowed the name of one above it?
