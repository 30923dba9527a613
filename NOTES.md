# Notes

## Rules that must always hold
1. Every published range rests on at least the edition's minimum count of independent employers, and none of them carries more than the edition's share of its weight, however much it advertises.
2. A range's lower, middle and upper figures are in order.
3. A caption begins by naming the group that it describes, so a pooled figure always names its wider group. Its counts are those of the figure or comparison that it stands beside.
4. The public sees a guide only once an editor has released it.
5. A released edition never changes, whatever is loaded, corrected or reorganized afterward, and whichever build serves it.
6. A change in which jobs were advertised is never reported as a change in pay. In a new draft, a job's part in a mix depends only on how many independent employers advertised each job.
7. Pay is said to have risen or fallen only when its change at the base year's mix is larger than its margin.
8. No figure or comparison has a margin over its edition's limit. The basket isn't limited, and shows each job's ranges however wide their margins are.
9. In a new draft, a range's margin is never narrower than if its p came from the count of its employers alone.
10. A node's parent changes only when an analyst gives it another, or null.
11. No request stores any of these, though older rows that have them still open and are used:
    - pay with an end that comes to under $10,000 or over $2,000,000 a year
    - a method with fewer than 3 employers, or a share of over 50%
    - a node's name or an edition's title with a character in U+0000–U+001F or U+007F–U+009F
12. Following `next` gives each item of a list once.

## Other rules

### Figures and comparisons
- A year is a calendar year, by the day that an advertisement was posted.
- A draft reads both of its years with the hierarchies and ownership of the moment that it's drafted.
- An advertisement may name an occupation or a region that has others below it. It then counts for that group and the wider ones, and is a job of its own in a comparison.
- A group with no advertisements at all is widened like any other thin group.
- Widening stops at a root. So unrelated occupations are pooled only if analysts give them a parent in common.
- One job is enough for a comparison, and its caption still names the whole group.
- Half a dollar is rounded up, in a salary and in an average. A percentage that's halfway between two hundredths goes to the even one.
- A margin is compared with a limit or a change in whole dollars, and never by its rounded percentage.
- A caption gives the reason of the group that was asked about. So a thin group has "too few employers", even if a wider one was then passed over for its margin.
- Names may repeat, so two groups can have the same caption. Only codes are distinct.

### Editions
- An editor may release a draft of their own, or one that's older than the latest advertisements.
- A released edition can't be withdrawn. A correction is another edition for the same year.
- `released_at` is by the server's clock. So if that's set back between two releases, the public's list can have the later one second.

### Refusals
- A draft in which no group has enough employers gets 409 `too_few_employers`. One that gets `too_uncertain` gets it even if a comparison would pass.
- A refusal names the limits on what may be sent, and never the wider ones that older rows have. A band whose `to` is below its `from` may be told just that, even if an end is also out of range.

### Staff
- To change someone's role, an admin removes them and adds them again. Their drafts stay.
- An admin is added only by starting the server with an `ADMIN_NAME` that's free. A removed analyst's or editor's name is free, so it adds an admin without a warning.
- If `ADMIN_NAME` is an analyst's, an editor's or a removed admin's, the server logs a warning and adds nobody. A working admin's gets no warning.
- An admin can remove the admins who were added before them, but not themselves or a later one.
