# Reviews

## 2027-01-09, at commit 03c694b

**No bug found.**

### What was tried, on the built server
- **Answers.** 450 drafts of 150 random boards, against a model in exact fractions that follows README.md. They had ties, subsidiaries, every pay period, the first and last days of a year, and both limits on margins. 244 were refused, each with the right error. In the other 206, every figure, figure's caption, comparison and basket matched.
- **Input.** The edges of the limits on pay, dates, years, methods, names, depth and paging, with odd text, repeated fields and bad cursors.
- **Callers.** A stranger, a bad token, an analyst who tries to release, and replacing an admin among 123 staff. 150 rounds of each of four races: release against discard, two moves that would make a cycle, a load against deleting its region, and one idempotency key sent four times.
- **Data.** Eight kills during loads kept every acknowledged batch, and no part of one. A released edition kept its bytes through those, and through renames, moves and deletions. A folder reached through a link works. The server refuses to start on a folder that's in use, or a journal that's cut short, altered or missing.
- **Size.** With a million advertisements a year, a draft of 296,000 ranges took 8 s and a restart 3 s. With 250,000 a year and two trees of ten levels, a draft took 4 s. A draft of 490,000 ranges with long codes got 413, and moving an owner of 200,000 employers took 0.2 s.

### For the owner to decide
Each follows README.md and NOTES.md, so none is counted as a bug, but each could mislead a reader of the guide. The worst is first.

1. **Pay "rose" 25%, with a margin of $0, though no employer changed its pay.** For Perth nurses, 50 employers pay $80,000 and 50 pay $100,000, in both years. In 2025 the first 50 advertise three times each and the others once, and in 2026 it's the other way round. `from_pay` is $20,000, `from_mix` is $0 and `direction` is `rose`. The fixed mix holds occupations and regions still, but not the employers within one job. Should rule 6 cover those too, or should the guide say that it doesn't?
2. **A comparison can speak for a group of which it covers 1%.** Five employers pay outback pilots $100,000 and then $100,001. Perth pilots have 400 advertisements a year, from four employers at $250,000 and then from 400 at $200,000. WA's comparison isn't pooled, and says `rose`, by $1 or 0.00%, with a margin of $0. The only warning is the caption's "covering 5 of the 405 advertisements". Should a draft be able to ask for a least coverage?
3. **A limit on margins can swap a figure for a far different one that looks certain.** Five outback employers pay nurses $150,000, $160,000, $170,000, $180,000 and, by a slip, $900,000. A hundred in Perth pay $90,000. With no limit the outback's middle is $170,000. With a `max_margin_percent` of 20 it gets WA's $90,000 and a margin of $0, though nobody there offered under $150,000. The caption does name WA. Should the editor be told when a pooled middle is outside the group's own range?
4. **Older pay that's impossible still reaches new guides, without a warning.** On test/old-data, a new draft with a method of 3 and 50% gives Perth nurses a `lower` of $45. The older draft there, which has that figure too and a method of 2 and 100%, can be released for good. Should a draft or a release say when it rests on data from outside today's limits?
5. **Repeated names can make a caption contradict itself.** With a region "Perth" inside another "Perth", it reads "Describes Nurse in Perth, as Nurse in Perth has too few employers." Should a node be allowed the name of one above it?

## 2027-01-09, a second review, at commit a0d951b

**One small bug, in a message at startup.** No wrong figure or lost data was found.

### Bug: a restart warns that a working admin isn't one
- **Input.** On an empty folder, run README.md's command, `ADMIN_NAME=boss ADMIN_PASSWORD='a long password' tmp/main`. Stop it, and run it again.
- **The right answer.** No warning about the admin, since `boss` is the only one, and still logs in and lists the staff.
- **What it did.** It logs "WARNING: no working admin has the admin's name. A member has it or once had it, so it isn't added again. To add an admin, give a new name". It does so on every restart, and for a later admin too.
- **Why it matters.** An operator who follows that advice adds a needless admin, who outranks the real one. One who learns to ignore it misses the case where it's true: with an editor's name in `ADMIN_NAME`, the words are the same. It isn't just the library's way of logging, since a scratch copy with one of this program's lines changed restarts without it.

### What was tried, on the built server
This review looked where the first one didn't.
- **Accounts and repeats.** Odd names and passwords, tokens after a logout, a new password or a removal, and an `ADMIN_NAME` that an editor has or had. One idempotency key across people, bodies, a kill and a rehiring. No password or token was in the log or the data. To a stranger, a draft and a missing edition gave the same status, headers and body, for six methods on eight addresses.
- **While a draft runs.** With 600,000 advertisements a year, 1,609 occupations and 18,937 regions, up to eight drafts ran at once, beside readers, a writer and a rewrite of the journal. A released edition kept its bytes, and no read or small write took over 0.6 s. Three drafts under one key made one edition. An analyst who was removed partway got 401 and left no draft, and SIGTERM let a draft finish and kept it.
- **Running out.** A draft with too little memory got 500, and one whose journal couldn't grow got 507. Neither left an edition or stopped the server, and a restart had the released edition unchanged.
- **Upgrades.** One folder went through builds of d59a6f9, 007c026, 597873f and this commit. Each released a draft of its own, and any that the build before had left. Every released reply kept its bytes. The three older builds then refused the folder, and left it usable.
- **Size.** On those hierarchies, 1.5 million advertisements in a year gave 663,000 ranges in 15 s, and 1.75 million got the documented 413. With a `min_employers` of 30, 2.5 million took 21 s and 2 GB. Paging over 6,000 drafts missed and repeated nothing, though each page's last item was discarded, and the public got just the three that were released.

### For the owner to decide
These go on from the five above. None is counted as a bug, but each could mislead a reader or an editor. The worst is first.

6. **Pay "fell" 6%, with a margin of $0, though 801 of 821 advertisements pay 10% more.** In both years, four Perth employers advertise 200 times each and a fifth once, at $100,000 and then $110,000. Five outback employers advertise four times each, at $100,000 and then $90,000. The fifth employer holds Perth's `cap` to 1, so Perth weighs 5 in the mix and the outback 20. WA's caption says "covering 821 of the 821 advertisements". Give that employer nine more advertisements in the base year, at the same pay, and pay "rose" 4.29%, again with a margin of $0. Should a job's share of the mix depend so much on its smallest employer?
7. **Employers with 2% of the weight can take a margin from $40,000 to $0.** Five employers advertise 1,000 times each, at $60,000, $80,000, $100,000, $120,000 and $140,000. The margin is $40,000, and a `max_margin_percent` of 1 gets `too_uncertain`. Add 120 employers who advertise once each, half at $50,000 and half at $150,000. The range is the same, but its margin is $0 and it passes that limit. The middle is still one employer's pay. Should the margin's count of employers allow for how uneven their weights are?
8. **A correction can be listed below the edition that it corrects.** Draft a year, load pay that's ten times too high, draft again and release that. Then release the first draft to put it right. The public's list starts with the wrong edition, whose middle is $820,000, and nothing but `released_at` shows that the one with $82,000 replaces it. Should the list go by release, or mark an edition that has been corrected?
9. **A draft can lack a correction that was saved before its `drafted_at`.** On the large board above, five employers advertise for pilots. A second after a draft was asked for, one was given another as its parent, and that got 200 at 08:04:58. The draft says `drafted_at` 08:05:03, and has a range for pilots from 5 employers, though by then there were 4. The two requests overlapped, so the range is fair, but an editor who goes by that time would take the correction to be in it. Should `drafted_at` be when the data was read?
10. **A job that nobody advertised gets another job's pay.** With nurses and doctors under Health, and advertisements only for nurses, doctors get the nurses' $82,000. The caption names Health, and says that doctors have "too few employers", but not that there were none. Should it say how many of its advertisements are for the group that was asked about?
