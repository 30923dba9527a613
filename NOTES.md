# Notes

## Open questions about the spec
- Should a removed analyst's or editor's name be refused as an `ADMIN_NAME`? The ticket says to keep the warning for "a removed member's" name, but only a removed admin's has ever had it. Any other is free again, and adds a new admin with `ADMIN_PASSWORD`, so a warning would be false. That stays, since it's how someone is made an admin under their own name. Refusing it would mean storing the names of removed staff.

## Rules that must always hold
1. Every published range rests on at least the edition's minimum count of independent employers.
2. A range's lower, middle and upper figures are in order.
3. No employer carries more than the edition's share of a range's weight, however much it advertises.
4. A pooled figure always names the wider group that it describes.
5. A released edition never changes, whatever is loaded, corrected or reorganized afterward. One from before margins replies without them, and one that was released before captions gave counts keeps its captions.
6. A change in which jobs were advertised is never reported as a change in pay.
7. The public sees a guide only once an editor has released it.
8. A node's parent changes only when an analyst gives it another, or null.
9. No request stores pay with an end that comes to under $10,000 or over $2,000,000 a year.
10. No request stores a method with fewer than 3 employers, or a share of over 50%.
11. No request stores a node's name or an edition's title with a character in U+0000–U+001F or U+007F–U+009F.
12. Following `next` gives each item of a list once.
13. Pay is said to have risen or fallen only when its change at the base year's mix is larger than its margin.
14. No figure or comparison has a margin over its edition's limit.
15. A caption's counts are those of the figure or comparison that it stands beside.
16. A caption begins by naming the group that it describes.
17. A job's part in a mix depends only on how many independent employers advertised each job.
18. A range's margin is never narrower than if its p came from the count of its employers alone.

Rules 9 to 11 are about what's sent. Older rows that break them still open and are used, and a new guide copies the names as they are.

Rules 17 and 18 are about new drafts. Older editions, drafts included, keep their numbers.

Rule 14 isn't about the basket, which shows each job's ranges however wide their margins are.

## Other rules
- Employers are independent if they have no owner in common. Analysts record who owns whom, and a parent company and all of its subsidiaries count as one employer.
- A range needs five employers, and none may have over 20% of its weight, unless a draft asks otherwise. An edition states both, and the editor who releases it approves them.
- A thin group is widened by region first, since the job says more about pay than the place does. The occupation is widened only if even the widest region is too thin. A group whose margin is over the limit is widened in the same order.
- A typical range is the lower quartile, the median and the upper quartile.
- A year is a calendar year, by the day that an advertisement was posted.
- The fixed mix has the jobs with enough employers of their own in both years, in the base year's proportions. Thin jobs are left out, because a pooled figure moves when the mix inside its pool does.
- One job is enough for a comparison, and its caption still names the whole group. It says how many advertisements it covers.
- A released edition can't be withdrawn. A correction is another edition for the same year.
- `released_at` is by the server's clock. So if that's set back between two releases, the public's list can have the later one second.
- An older draft may be released, with the figures that it was drafted with, even if the calculation has been corrected since.
- Every draft's captions give counts, even if it was drafted before they did, and it keeps them when it's released.
- An older name with a control character has to be corrected before its node can be sent again, whether to move it or as part of a list that's sent back.
- A refusal names the limits on what may be sent, and never the wider ones that older rows have. A band whose `to` is below its `from` may be told just that, even if an end is also out of range.
- Names may repeat, so two groups can have the same caption. Only codes are distinct.
- A draft reads both of its years with the hierarchies and ownership of the moment that it's drafted.
- Half a dollar is rounded up, in a salary and in an average. A percentage that's halfway between two hundredths goes to the even one.
- A margin is always rounded up. It's compared with a limit or a change in whole dollars, and never by its rounded percentage.
- A draft in which no group has enough employers is refused with 409 `too_few_employers`. If some have, but every range is over the limit on margins, it's refused with 409 `too_uncertain`, even if a comparison would pass.
- A caption gives the reason of the group that was asked about. So a thin group has "too few employers", even if a wider one was then passed over for its margin.
- An advertisement may name an occupation or a region that has others below it. It then counts for that group and the wider ones, and is a job of its own in a comparison.
- A group with no advertisements at all still gets the figure of the first wider group that has enough employers, and a margin within any limit.
- Widening stops at a root. So unrelated occupations are pooled only if analysts give them a parent in common.
- An editor may release a draft of their own, or one that's older than the latest advertisements.
- To change someone's role, an admin removes them and adds them again. Their drafts stay.
- An admin is added only by starting the server with an `ADMIN_NAME` that hasn't been used before. They can remove the admins who were added before them, but not themselves or a later one.
- Starting the server logs a warning, and adds nobody, if `ADMIN_NAME` is an analyst's, an editor's or a removed admin's. A working admin's gets none.
