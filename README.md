# A salary guide with evidence

An HTTP service that drafts and releases a job board's salary guide. Analysts load advertisements and define hierarchies of occupations, regions and employers. The service pools thin groups, limits each employer's weight, works out typical ranges and their margins, and separates changes in pay from changes in the jobs advertised. Editors release the result, which is then public and never changes.

## Running it

    stet build
    ADMIN_NAME=boss ADMIN_PASSWORD='a long password' tmp/main

It listens on `HOST` and `PORT` (127.0.0.1:8080), and keeps its data in the folder `DATA` (data/). In another shell, with curl and python3:

```sh
url=http://127.0.0.1:8080
field() { python3 -c "import json, sys; print(json.load(sys.stdin)['$1'])"; }
token=$(curl -s $url/login --json '{"name":"boss","password":"a long password"}' | field token)
post() { curl -s "$url$1" -H "Authorization: Bearer $token" --json "$2"; echo; }

post /hierarchies/occupations '{"nodes":[{"code":"surveyor","name":"Surveyors"}]}'
post /hierarchies/regions '{"nodes":[{"code":"wa","name":"Western Australia"},
  {"code":"perth","name":"Perth","parent":"wa"}, {"code":"outback","name":"Outback WA","parent":"wa"}]}'
for n in 1 2 3 4 5; do
  post /hierarchies/employers '{"nodes":[{"code":"firm-'$n'","name":"Firm '$n'"}]}'
  for year in 2025 2026; do
    post /advertisements '{"advertisements":[{"id":"'$year-$n'","employer":"firm-'$n'",
      "occupation":"surveyor","region":"perth","posted_on":"'$year'-03-01",
      "pay":{"from":'$((90000 + n * 5000 + (year - 2025) * 4200))',"per":"year"}}]}'
  done
done

id=$(post /editions '{"title":"Salary Guide 2026","year":2026}' | field id)
post /editions/$id/release '{}'
curl -s $url/editions/$id/figures/surveyor/outback
curl -s $url/editions/$id/comparisons/surveyor/wa
```

The figure says that it was pooled, from where, and on what evidence:

```json
{"group": {"occupation": {"code": "surveyor", "name": "Surveyors"}, "region": {"code": "outback", "name": "Outback WA"}},
 "scope": {"occupation": {"code": "surveyor", "name": "Surveyors"}, "region": {"code": "wa", "name": "Western Australia"},
           "pooled": true,
           "statement": "Describes Surveyors in Western Australia, as Surveyors in Outback WA has too few employers. Based on 5 advertisements from 5 employers in 2026."},
 "range": {"lower": 104200, "middle": 109200, "upper": 114200, "employers": 5, "advertisements": 5, "cap": 1, "weight": 5,
           "margin": 10000}}
```

## The method

- **Salary.** An advertisement counts as the middle of its pay band, in whole dollars for a full-time year of 52 weeks, 260 days or 1,976 hours. Superannuation isn't adjusted for, so load base pay.
- **Independence.** An employer's `parent` is its owner. Employers with the same ultimate owner count as one.
- **Pooling.** A group is an occupation in a region, with everything below either. If it has fewer than `min_employers`, each wider region is tried, and then the next wider occupation, starting again from the group's own region. A group whose margin is over the draft's limit is passed over in the same way. If none passes, `scope` and `range` are null.
- **Weight.** No employer counts as more than `cap` advertisements, which is the largest whole number that keeps every employer within `max_share_percent` of the total `weight`. If it has more, they share that weight evenly. When nobody has to be held back, `cap` is the most that any employer has.
- **Range.** `lower`, `middle` and `upper` are the lowest salaries with at least 25%, 50% and 75% of the weight at or below them.
- **Comparison.** A job is an exact occupation and region. The basket is the jobs that have enough employers of their own in both years, and a group with none is widened as above. A job's part in a year's mix is its range's `employers` for that year, however often they advertised. Each pay below is the average of those jobs' middle salaries in one of the mixes, to the nearest dollar, so it isn't the same as the group's `middle`.

| Field | Meaning |
|-|-|
| `base_pay` | The base year's salaries, in the base year's mix |
| `pay_at_base_mix` | This year's salaries, in the base year's mix |
| `current_pay` | This year's salaries, in this year's mix |
| `from_pay`, `from_mix`, `total` | The first step between those three, the second, and both, in dollars and as a percentage of `base_pay` |
| `margin` | How far `from_pay` may be off, in dollars and as a percentage of `base_pay` |
| `direction` | `rose` or `fell` if `from_pay`'s dollars are beyond the margin's on that side, and otherwise `no_clear_change` |
| `advertisements_compared`, `advertisements_in_scope` | How many of this year's advertisements the basket covers, and out of how many |

## Margins

A margin is a rough guide to chance variation within the scope that's named. It can't show how that scope differs from the group that was asked about, or from jobs that were never advertised.

- **A range's `margin`** is how far its middle may be off, in whole dollars. Let S be the total of the squares of its independent employers' weights, after the cap. Then p is the smallest whole number for which (p × `weight`)² is at least 10,000 × S, but never over 50. With equal weights, that's 100 divided by the square root of its `employers`, rounded up, and uneven weights can only raise it. The margin is half the gap, rounded up, between the lowest salaries with at least (50 − p)% and (50 + p)% of the weight at or below them.
- **A comparison's `margin`** comes from those of its jobs. Each year's margin is multiplied by the job's `employers` in the base year, and squared. The square root of their total is divided by the total of the jobs' `employers` in the base year, and only that result is rounded up.
- **A draft may limit either.** `max_margin_percent` limits a figure's margin as a percentage of its `middle`, and `max_change_margin_percent` a comparison's as a percentage of its `base_pay`. Each is a whole number from 1 to 100, or is left out or null for no limit. A margin that's just at the limit passes. If the group that was asked about is passed over for its margin, the caption says that it has "too wide a margin".
- **A limit only decides which scope is shown.** A job with a wide margin stays in the basket, and counts in wider figures and comparisons, and in `advertisements_in_scope`. An edition's `ranges` counts those that pass. If some group has enough employers but no range passes, the draft gets 409 `too_uncertain`. It's accepted even if no comparison passes.
- **Existing editions keep their numbers,** drafts included, even once they're released. Earlier builds took p from the count of `employers` alone, and gave each job its `weight` as its part in a mix. Only a new draft follows the rules above.
- **An edition that was drafted before margins** has no `margin` or `direction`, and can still be released. Once a guide with margins has been drafted, a build from before them refuses the data, so take a backup first.

## Captions

A scope's `statement` is a caption to print beside the numbers. Its first sentence names the group that they describe, and says why if it was pooled. Its second gives that group's counts.

- **For a figure,** they're its range's `advertisements` and `employers`: "Based on 1,000 advertisements from 5 employers in 2026."
- **For a comparison,** they're its `jobs`, `advertisements_compared` and `advertisements_in_scope`: "Compares 2 jobs between 2025 and 2026, covering 30 of the 32 advertisements in 2026." A single job is "1 job".
- **An edition that was released before captions gave counts** keeps just the first sentence, since a released edition never changes. Every draft has both, however old it is, and keeps them when it's released. Once an edition has been released with counts, a build from before them refuses the data, so take a backup first.

## Routes

Staff send `Authorization: Bearer TOKEN`. An editor may do all that an analyst may, and an admin all that an editor may.

| Route | Who | Body, or what it does |
|-|-|-|
| `POST /login` | Anyone | `{name, password}`. The reply has a `token` |
| `POST /logout`, `POST /password` | Staff | The second takes `{old_password, new_password}` |
| `POST /staff` | Admin | `{name, password, role}`, where the role is `analyst` or `editor` |
| `GET /staff`, `DELETE /staff/:id` | Admin | To remove an admin, start the server with a new `ADMIN_NAME`, and log in as that one |
| `POST /hierarchies/:kind` | Analyst | `{nodes: [{code, name, parent?}]}`. The kind is `occupations`, `regions` or `employers` |
| `GET /hierarchies/:kind`, `DELETE /hierarchies/:kind/:code` | Analyst | A node that's in use can't be deleted |
| `POST /advertisements` | Analyst | `{advertisements: [{id, employer, occupation, region, posted_on, pay: {from, to?, per}}]}`. `per` is `hour`, `day`, `week`, `fortnight`, `month` or `year` |
| `GET /advertisements?year=`, `GET` or `DELETE /advertisements/:id` | Analyst | |
| `POST /editions` | Analyst | `{title, year, base_year?, method?: {min_employers, max_share_percent, max_margin_percent?, max_change_margin_percent?}}`. The defaults are the year before, 5, 20 and no limits. A draft is never recalculated, so make another to take in new data |
| `DELETE /editions/:id` | Analyst | Discards a draft |
| `POST /editions/:id/release` | Editor | Makes a draft public, for good |
| `GET /editions`, `GET /editions/:id` | Anyone | Staff get the newest draft first. The public get the latest `released_at` first, and the newest draft on a tie, so the first that's listed for a year is the one that stands. Here and below, only staff see unreleased editions |
| `GET /editions/:id/figures` | Anyone | Every group. Narrow it with `?occupation=` or `?region=` |
| `GET /editions/:id/figures/:occupation/:region` | Anyone | One group's figure |
| `GET /editions/:id/comparisons/:occupation/:region` | Anyone | Its change since the base year |
| `GET /editions/:id/basket` | Anyone | The jobs behind the comparisons, with both years' ranges |
| `GET /healthz` | Anyone | |

A batch is saved whole or not at all, and a code or an id that's sent again replaces what it had, apart from a `parent` that's left out. The node then keeps the parent that it has, or is a root if it's new, and only `"parent": null` detaches it. Cycles and depth are judged on the tree that results. A hierarchy's list gives `"parent": null` for a root, so sending its items back as `nodes` restores what it showed.

A list replies with `{items, next}`, and takes `?limit=` and `?from=NEXT`. An error is `{error, message, field?}`. A write that repeats an `Idempotency-Key` header isn't done twice.

**Limits.** A batch has at most 2,000 items, a page 1,000 and a hierarchy 10 levels. A code is up to 64 lower-case letters, digits or hyphens. `min_employers` is from 3 to 10,000, `max_share_percent` is at most 50, and their product has to reach 100. A draft of over 64 MiB gets 413, which takes about 400,000 ranges if the codes are long. With 250,000 advertisements a year, 1,365 occupations and 111 regions, a draft has 26,000 ranges and takes about a second.

Each end of an advertisement's pay, times its periods in a year and unrounded, must be from $10,000 to $2,000,000 inclusive, or the whole batch gets 400. A slip inside that limit, such as $900,000 for $90,000, can't be told from real pay. A node's name or an edition's title gets 400 if it has a control character, which is one in U+0000–U+001F or U+007F–U+009F.

The limits on pay, methods, names and titles apply only to what's sent. Older data that breaks them still opens: advertisements count until they're replaced or deleted, names stay, and drafts can be released. Such a name is refused if it's sent again, even in a list that's sent back.

## What's proved

**A draft, from the stored advertisements** (`draft` in src/drafting.stet)
- A group has a range worked out exactly when the minimum count of distinct ultimate owners advertised in it that year, counting everything below its occupation and region. `employers` is the count of those owners, and `advertisements` the count of those advertisements.
- Each owner weighs as much as it has advertisements there, up to `cap`. `weight` is their total, and `cap` is within the method's share of it. If any owner is held back, a cap of one more would be over the share.
- The lower, middle and upper figures are in order, and are the quartiles of those advertisements' salaries under exactly those weights, with nothing rounded.
- Each range has a margin, and it's the one that the rule above gives under those weights. It's never narrower than if p came from the count of owners alone. The guide's count of passing ranges is the count of those within the limit.
- The basket has each job that enough owners advertised in both years, once, and no other. Each job's two ranges, one for each year, are worked out as above from just that job's advertisements.
- A group's comparison covers just the basket's jobs that are in it, and each of its three pays is their average to the nearest dollar, with each job counted once for each owner that advertised it in the mix's year. It has a margin, and that's the one that the rule above gives for those jobs.
- Rounding never makes a change look clear. If pay is said to have risen or fallen, the unrounded change at the base year's mix goes that way, and is larger than the comparison's unrounded margin.
- If none of those jobs has a higher middle salary, `from_pay` shows no rise, and likewise for a fall. If each has as many employers in one year as in the other, `from_mix` is zero. The mix is of jobs, and not of employers: if better payers advertise more of one job, that can show as a rise in pay though no employer pays more.
- A salary is the middle of its band times the periods in a year, to the nearest dollar.

**A reply, from its guide**
- A figure or a comparison has the numbers of the first group, in the order of widening, that has numbers of its own within the limit on margins. The group that was asked about is tried first. There are no numbers only if it and every wider group fail that test.
- Its `scope` names a group that has just those numbers. That's the group that was asked about, or a wider one, and it's marked as pooled exactly when it's wider. If several of those groups have the very same range, it's only tested that a figure names the first.
- Its caption is proved word for word, and begins by naming that scope. If it's pooled, the reason is "too wide a margin" exactly when the group that was asked about has numbers of its own.
- The caption's second sentence has the counts of the numbers beside it, with their commas, and the edition's years. It's left out exactly when the edition is stored as having been released without counts.
- No figure or comparison has a margin over its edition's limit.
- A comparison's direction is `rose` exactly when `from_pay`'s dollars are more than its margin's, and `fell` exactly when they're less than minus its margin's. One that was stored without a margin has neither field.
- A comparison gives its edition's two years. Its differences are those between its three pays, and its percentages are to the nearest hundredth. `advertisements_in_scope` is the count in its scope's range.
- Each item in the basket's reply names a job in the basket, and has that job's range for each year.
- Every range that a guide holds states at least the guide's minimum count of employers.

**A released edition**
- No route edits or removes it or its guide. The store also checks that on every write.
- Once the caller is known, its own route and those for its figures, comparisons and basket can reach the store only through `read_edition` in src/access.stet. The lookup there returns just the stored edition and its guide.
- Its item in the list of editions is made from just those two.

**A batch of nodes** (`save_nodes` in src/hierarchy_routes.stet)
- A node's parent changes only if the batch gives it a parent or null, and it then becomes the one that was given. A new node that's given neither is a root.

**What any route can store** (`rules` in src/state.stet, which the store also checks on every write)
- An advertisement that's added, or whose pay is changed, has both ends of its pay within the limit. So its salary is within it too.
- A new guide's method has at least 3 employers and a share of at most 50%. So no owner has over half of a range's weight. That a draft's guide has the method that was asked for is checked on every call.
- A node's name or an edition's title that's added or changed has no control characters.

**A draft is hidden**
- The lookup behind an edition's routes answers someone who isn't signed in just as it would if the draft didn't exist, refusals included. It always opens a released edition.
- The list of editions gives them only released ones.

**Where the proofs stop**
- They cover calls that return, so they don't rule out a panic. They take the store's and the big integers' libraries at their word.
- They end at the records that a route replies with, before those are written as JSON.
- A guide is never recalculated, so one that an earlier build drafted keeps that build's figures. Builds before 2027-01-09 rounded each employer's weight up to a millionth, which could give too low a figure when the weight fell just short of a quartile.
- Nothing hides that drafts have been made, as far as timing can show it, or a released edition's id. That starts with the time of its draft, and counts up if ids are made in the same millisecond or the clock goes back.

**Checked on every write:** only an editor or an admin releases an edition, and every code that's referred to is defined.

**Only tested**
- That advertisements and names are stored as they were sent, and that an advertisement whose id is sent again is replaced and not counted twice.
- That a draft's route uses the years that were asked for and saves that guide, and that the other routes pass on the caller, the edition and the group that were asked for.
- That `read_edition` calls the proved lookup, and passes on its answer and nothing else. Hiding drafts depends on that, and so does keeping new data out of a released edition's replies.
- That a null `parent` is told from a missing one as JSON is read, and that sending a list back restores it.
- The number of each period in a year.
- That an edition's own reply shows its limits and its count of passing ranges, and that a draft gets `too_uncertain` when none passes.
- That a new release is stored as having counts in its captions, and that one from before captions gave counts is read as having none.
- The order of the list of editions, and paging, including that no item is left out and that cursors don't give a draft away.
- Just where the limits on pay and on characters fall, since the routes and the store's rules share those two tests. Also that input outside the limits gets 400 with its `field`, that its message names the real limits, and that input inside them is accepted.
- That a released edition's replies stay the same as time passes and after a restart, that data from before the limits still works, and that editions which earlier builds released reply with the same bytes. So does a draft from before margins, apart from the counts in its captions.
- Roles, who may remove an admin, when a start warns about `ADMIN_NAME`, the refusal of cycles, and surviving crashes and races.

Ranges, margins, pooling, whole drafts and batches of nodes are also compared with plain models, and test/run.stet runs the built server on half a million advertisements.
