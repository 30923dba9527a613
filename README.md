# A salary guide with evidence

This is an HTTP service that drafts and releases a job board's salary guide. A board may have thousands of salaries for city nurses and only a handful for outback surveyors, so each figure in the guide says which group it describes and how much evidence it rests on.

Analysts load advertisements, define hierarchies of occupations, regions and employers, and ask for a draft. The service pools thin groups, limits each employer's weight, and works out typical ranges and their margins. It also compares the year with an earlier one, and separates changes in pay from changes in the jobs advertised. An editor then releases the draft, which becomes a public edition and never changes.

## Making a first guide

Build the server, and start it with a name and a password for its first admin:

    stet build
    ADMIN_NAME=boss ADMIN_PASSWORD='a long password' tmp/main

It listens on `HOST` and `PORT`, which are 127.0.0.1 and 8080 by default. It keeps its data in the folder that `DATA` names, which is data/ by default.

Run the script below in another shell. It needs curl 7.82 or later, and python3. It loads two years of advertisements for surveyors from five Perth firms, each of which raises its pay by $4,200. Then it drafts and releases a guide, and reads a figure and a comparison as the public would.

```sh
url=http://127.0.0.1:8080
field() { python3 -c "import json, sys; print(json.load(sys.stdin)['$1'])"; }
token=$(curl -s $url/login --json '{"name":"boss","password":"a long password"}' | field token)
post() { curl -s "$url$1" -H "Authorization: Bearer $token" --json "$2"; echo; }

post /hierarchies/occupations '{"nodes":[{"code":"surveyor","name":"Surveyors"}]}'
post /hierarchies/regions '{"nodes":[{"code":"wa","name":"Western Australia"},
  {"code":"perth","name":"Perth","parent":"wa"}, {"code":"outback","name":"Outback WA","parent":"wa"}]}'
for n in 1 2 3 4 5; do
  post /hierarchies/employers '{"nodes":[{"code":"firm-'$n'","name":"Firm '$n'"}]}'
  for year in 2025 2026; do
    post /advertisements '{"advertisements":[{"id":"'$year-$n'","employer":"firm-'$n'",
      "occupation":"surveyor","region":"perth","posted_on":"'$year'-03-01",
      "pay":{"from":'$((90000 + n * 5000 + (year - 2025) * 4200))',"per":"year"}}]}'
  done
done

id=$(post /editions '{"title":"Salary Guide 2026","year":2026}' | field id)
post /editions/$id/release '{}'
curl -s $url/editions/$id/figures/surveyor/outback; echo
curl -s $url/editions/$id/comparisons/surveyor/wa; echo
```

The last two lines that it prints are shown here with line breaks added. Nobody advertised in the outback, so its figure says that it was pooled, from where, and on what evidence:

```json
{"group": {"occupation": {"code": "surveyor", "name": "Surveyors"}, "region": {"code": "outback", "name": "Outback WA"}},
 "scope": {"occupation": {"code": "surveyor", "name": "Surveyors"}, "region": {"code": "wa", "name": "Western Australia"},
           "pooled": true,
           "statement": "Describes Surveyors in Western Australia, as Surveyors in Outback WA has too few employers. Based on 5 advertisements from 5 employers in 2026."},
 "range": {"lower": 104200, "middle": 109200, "upper": 114200, "employers": 5, "advertisements": 5, "cap": 1, "weight": 5,
           "margin": 10000}}
```

The comparison puts the whole rise of $4,200 down to pay, and none of it down to the mix of jobs. But five employers are too few to be sure of a rise that small. It's within the margin, so the direction is `no_clear_change`:

```json
{"group": {"occupation": {"code": "surveyor", "name": "Surveyors"}, "region": {"code": "wa", "name": "Western Australia"}},
 "base_year": 2025, "year": 2026,
 "scope": {"occupation": {"code": "surveyor", "name": "Surveyors"}, "region": {"code": "wa", "name": "Western Australia"},
           "pooled": false,
           "statement": "Describes Surveyors in Western Australia. Compares 1 job between 2025 and 2026, covering 5 of the 5 advertisements in 2026."},
 "change": {"base_pay": 105000, "pay_at_base_mix": 109200, "current_pay": 109200,
            "from_pay": {"dollars": 4200, "percent": 4.00}, "from_mix": {"dollars": 0, "percent": 0.00},
            "total": {"dollars": 4200, "percent": 4.00}, "margin": {"dollars": 14143, "percent": 13.47},
            "direction": "no_clear_change", "jobs": 1, "advertisements_compared": 5, "advertisements_in_scope": 5}}
```

## The method

- **Salary.** An advertisement counts as the middle of its pay band, in whole dollars for a full-time year of 52 weeks, 260 days or 1,976 hours. Superannuation isn't adjusted for, so load base pay.
- **Independence.** An employer's `parent` is its owner. Employers with the same ultimate owner count as one, along with that owner.
- **Pooling.** A group is an occupation in a region, with everything below either. If it has fewer than `min_employers`, each wider region is tried, and then the next wider occupation, starting again from the group's own region. A group whose margin is over the draft's limit is passed over in the same way. If none passes, `scope` and `range` are null.
- **Weight.** No employer counts as more than `cap` advertisements, which is the largest whole number that keeps every employer within `max_share_percent` of the total `weight`. If it has more, they share that weight evenly. When nobody has to be held back, `cap` is the most that any employer has.
- **Range.** `lower`, `middle` and `upper` are the lowest salaries with at least 25%, 50% and 75% of the weight at or below them.
- **Comparison.** A job is an exact occupation and region. The basket is the jobs that have enough employers of their own in both years, and a group with none is widened as above. A job's part in a year's mix is its range's `employers` for that year, however often they advertised. Each pay below is the average of those jobs' middle salaries in one of the mixes, to the nearest dollar, so it isn't the same as the group's `middle`.

| Field | Meaning |
|-|-|
| `base_pay` | The base year's salaries, in the base year's mix |
| `pay_at_base_mix` | This year's salaries, in the base year's mix |
| `current_pay` | This year's salaries, in this year's mix |
| `from_pay`, `from_mix`, `total` | The first step between those three, the second, and both, in dollars and as a percentage of `base_pay` |
| `margin` | How far `from_pay` may be off, in dollars and as a percentage of `base_pay` |
| `direction` | `rose` or `fell` if `from_pay`'s dollars are beyond the margin's on that side, and otherwise `no_clear_change` |
| `advertisements_compared`, `advertisements_in_scope` | How many of this year's advertisements the basket covers, and out of how many |

### Margins

A margin is a rough guide to chance variation within the scope that's named. It can't show how that scope differs from the group that was asked about, or from jobs that were never advertised.

- **A range's `margin`** is how far its middle may be off, in whole dollars. Let S be the total of the squares of its independent employers' weights, after the cap. Then p is the smallest whole number for which (p × `weight`)² is at least 10,000 × S, but never over 50. With equal weights, that's 100 divided by the square root of its `employers`, rounded up, and uneven weights can only raise it. The margin is half the gap, rounded up, between the lowest salaries with at least (50 − p)% and (50 + p)% of the weight at or below them.
- **A comparison's `margin`** comes from those of its jobs. Each year's margin is multiplied by the job's `employers` in the base year, and squared. The square root of their total is divided by the total of the jobs' `employers` in the base year, and only that result is rounded up.
- **A draft may limit either.** `max_margin_percent` limits a figure's margin as a percentage of its `middle`, and `max_change_margin_percent` a comparison's as a percentage of its `base_pay`. Each is a whole number from 1 to 100, or is left out or null for no limit. A margin that's just at the limit passes. If the group that was asked about is passed over for its margin, the caption says that it has "too wide a margin".
- **A limit only decides which scope is shown.** A job with a wide margin stays in the basket, and counts in wider figures and comparisons, and in `advertisements_in_scope`. An edition's `ranges` counts those that pass. If some group has enough employers but no range passes, the draft gets 409 `too_uncertain`. It's accepted even if no comparison passes.

### Captions

A scope's `statement` is a caption to print beside the numbers. Its first sentence names the group that they describe, and says why if it was pooled. Its second gives that group's counts.

- **For a figure,** they're its range's `advertisements` and `employers`: "Based on 1,000 advertisements from 5 employers in 2026."
- **For a comparison,** they're its `jobs`, `advertisements_compared` and `advertisements_in_scope`: "Compares 2 jobs between 2025 and 2026, covering 30 of the 32 advertisements in 2026." A single job is "1 job".

## Routes

Staff send `Authorization: Bearer TOKEN`. An editor may do all that an analyst may, and an admin all that an editor may.

| Route | Who may call it | What it does |
|-|-|-|
| `POST /login` | Anyone | It takes `{name, password}`, and replies with a `token`. |
| `POST /logout` | Staff | It ends the session of the token that's sent. |
| `POST /password` | Staff | It takes `{old_password, new_password}`. |
| `POST /staff` | Admin | It takes `{name, password, role}`, where the role is `analyst` or `editor`. |
| `GET /staff`, `DELETE /staff/:id` | Admin | They list and remove staff. To remove an admin, start the server with a new `ADMIN_NAME`, and log in as that one. |
| `POST /hierarchies/:kind` | Analyst | It takes `{nodes: [{code, name, parent?}]}`. The kind is `occupations`, `regions` or `employers`. |
| `GET /hierarchies/:kind`, `DELETE /hierarchies/:kind/:code` | Analyst | They list and delete nodes. A node that's in use can't be deleted. |
| `POST /advertisements` | Analyst | It takes `{advertisements: [{id, employer, occupation, region, posted_on, pay: {from, to?, per}}]}`. `per` is `hour`, `day`, `week`, `fortnight`, `month` or `year`. |
| `GET /advertisements?year=`, `GET` or `DELETE /advertisements/:id` | Analyst | They list a year's advertisements, and show or delete one. |
| `POST /editions` | Analyst | It makes a draft from `{title, year, base_year?, method?: {min_employers?, max_share_percent?, max_margin_percent?, max_change_margin_percent?}}`. The defaults are the year before, 5 employers, a share of 20% and no limits on margins. A draft is never recalculated, so make another to take in new data. |
| `DELETE /editions/:id` | Analyst | It discards a draft. |
| `POST /editions/:id/release` | Editor | It makes a draft public, for good. |
| `GET /editions`, `GET /editions/:id` | Anyone | They list and show editions, each with its years and its method. Staff get the newest draft first. The public get the latest `released_at` first, and the newest draft on a tie, so the first that's listed for a year is the one that stands. Here and below, only staff see unreleased editions. |
| `GET /editions/:id/figures` | Anyone | It lists every group's figure. Narrow it with `?occupation=` or `?region=`. |
| `GET /editions/:id/figures/:occupation/:region` | Anyone | It gives one group's figure. |
| `GET /editions/:id/comparisons/:occupation/:region` | Anyone | It gives one group's change since the base year. |
| `GET /editions/:id/basket` | Anyone | It lists the jobs behind the comparisons, with both years' ranges. |
| `GET /healthz` | Anyone | It says whether the server is up. |

A batch is saved whole or not at all, and a code or an id that's sent again replaces what it had, apart from a `parent` that's left out. The node then keeps the parent that it has, or is a root if it's new, and only `"parent": null` detaches it. Cycles and depth are judged on the tree that results. A hierarchy's list gives `"parent": null` for a root, so sending its items back as `nodes` restores what it showed.

A list replies with `{items, next}`, and takes `?limit=` and `?from=NEXT`. An error is `{error, message, field?}`. A write that repeats an `Idempotency-Key` header isn't done twice.

## Limits

A batch has at most 2,000 items, a page 1,000 and a hierarchy 10 levels. A code is up to 64 lower-case letters, digits or hyphens, and a name or a title is up to 200 bytes. `min_employers` is from 3 to 10,000, `max_share_percent` is at most 50, and their product has to reach 100. A draft of over 64 MiB gets 413, which takes about 400,000 ranges if the codes are long. With 250,000 advertisements a year, 1,365 occupations and 111 regions, a draft has 26,000 ranges and takes about a second.

Each end of an advertisement's pay, times its periods in a year and unrounded, must be from $10,000 to $2,000,000 inclusive, or the whole batch gets 400. A slip inside that limit, such as $900,000 for $90,000, can't be told from real pay. A node's name or an edition's title gets 400 if it has a control character, which is one in U+0000–U+001F or U+007F–U+009F.

## Data from earlier builds

This build opens the data of every earlier one. A guide is never recalculated, so an older edition keeps the numbers that it was drafted with. An older draft can still be released, and keeps its numbers too. Only a new draft follows all of the method above.

- **The limits on pay, methods, names and titles apply only to what's sent.** Older advertisements that break them count until they're replaced or deleted. Older names stay, and a new guide copies them as they are. Such a name is refused if it's sent again, even to move its node or in a list that's sent back.
- **The first builds rounded each employer's weight up to a millionth.** That could give too low a figure when the weight fell just short of a quartile.
- **An edition that was drafted before margins** has no `margin` or `direction`.
- **An edition that was released before captions gave counts** keeps just their first sentence. Every draft has both sentences, however old it is, and keeps them when it's released.
- **Earlier builds weighed margins and mixes differently.** They took p from the count of `employers` alone, and gave each job its `weight` as its part in a mix.

Take a backup before you upgrade, since you may not be able to go back. A build from before margins refuses the data once a guide with margins has been drafted. A build from before counts refuses it once an edition has been released with them.

Tests start the server on data from four earlier builds. They check that data from before the limits still works, and that the editions which those builds released reply with the same bytes. So do two of their drafts, apart from the counts that one's captions have gained. None of that is proved.

## What's proved

`stet prove --thorough` checks the proofs. They hold for every input, as far as "Where the proofs stop" below allows.

**A draft, from the stored advertisements** (`draft` in src/drafting.stet)
- A group has a range worked out exactly when the minimum count of distinct ultimate owners advertised in it that year, counting everything below its occupation and region. `employers` is the count of those owners, and `advertisements` the count of those advertisements.
- Each owner weighs as much as it has advertisements there, up to `cap`. `weight` is their total, and `cap` is within the method's share of it. If any owner is held back, a cap of one more would be over the share.
- The lower, middle and upper figures are in order, and are the quartiles of those advertisements' salaries under exactly those weights, with nothing rounded.
- Each range has a margin, and it's the one that the rule above gives under those weights. It's never narrower than if p came from the count of owners alone. The guide's count of passing ranges is the count of those within the limit.
- The basket has each job that enough owners advertised in both years, once, and no other. Each job's two ranges, one for each year, are worked out as above from just that job's advertisements.
- A group's comparison covers just the basket's jobs that are in it, and each of its three pays is their average to the nearest dollar, with each job counted once for each owner that advertised it in the mix's year. It has a margin, and that's the one that the rule above gives for those jobs.
- Rounding never makes a change look clear. If pay is said to have risen or fallen, the unrounded change at the base year's mix goes that way, and is larger than the comparison's unrounded margin.
- If none of those jobs has a higher middle salary, `from_pay` shows no rise, and likewise for a fall. If each has as many employers in one year as in the other, `from_mix` is zero. The mix is of jobs, and not of employers: if better payers advertise more of one job, that can show as a rise in pay though no employer pays more.
- A salary is the middle of its band times the periods in a year, to the nearest dollar.

**A reply, from its guide**
- A figure or a comparison has the numbers of the first group, in the order of widening, that has numbers of its own within the limit on margins. The group that was asked about is tried first. There are no numbers only if it and every wider group fail that test.
- Its `scope` names a group that has just those numbers. That's the group that was asked about, or a wider one, and it's marked as pooled exactly when it's wider. If several of those groups have the very same range, it's only tested that a figure names the first.
- Its caption is proved word for word, and begins by naming that scope. If it's pooled, the reason is "too wide a margin" exactly when the group that was asked about has numbers of its own.
- The caption's second sentence has the counts of the numbers beside it, with their commas, and the edition's years. It's left out exactly when the edition is stored as having been released without counts.
- No figure or comparison has a margin over its edition's limit.
- A comparison's direction is `rose` exactly when `from_pay`'s dollars are more than its margin's, and `fell` exactly when they're less than minus its margin's. One that was stored without a margin has neither field.
- A comparison gives its edition's two years. Its differences are those between its three pays, and its percentages are to the nearest hundredth. `advertisements_in_scope` is the count in its scope's range.
- Each item in the basket's reply names a job in the basket, and has that job's range for each year.
- Every range that a guide holds states at least the guide's minimum count of employers.

**A released edition**
- No route edits or removes it or its guide. The store also checks that on every write.
- Once the caller is known, its own route and those for its figures, comparisons and basket can reach the store only through `read_edition` in src/access.stet. The lookup there returns just the stored edition and its guide.
- Its item in the list of editions is made from just those two.

**A batch of nodes** (`save_nodes` in src/hierarchy_routes.stet)
- A node's parent changes only if the batch gives it a parent or null, and it then becomes the one that was given. A new node that's given neither is a root.

**What any route can store** (`rules` in src/state.stet, which the store also checks on every write)
- An advertisement that's added, or whose pay is changed, has both ends of its pay within the limit. So its salary is within it too.
- A new guide's method has at least 3 employers and a share of at most 50%. So no owner has over half of a range's weight. That a draft's guide has the method that was asked for is checked on every call.
- A node's name or an edition's title that's added or changed has no control characters.

**A draft is hidden**
- The lookup behind an edition's routes answers someone who isn't signed in just as it would if the draft didn't exist, refusals included. It always opens a released edition.
- The list of editions gives them only released ones.

**Where the proofs stop**
- They cover calls that return, so they don't rule out a panic. They take the store's and the big integers' libraries at their word.
- They end at the records that a route replies with, before those are written as JSON.
- What they say of a draft holds for the drafts that this build makes.
- Nothing hides that drafts have been made, as far as timing can show it, or a released edition's id. That starts with the time of its draft, and counts up if ids are made in the same millisecond or the clock goes back.

Two more rules aren't proved, but the store checks them on every write. Only an editor or an admin releases an edition, and every code that's referred to is defined.

## What's only tested

These statements have tests, and no proofs. `stet test --thorough --scripts` runs the tests.

- Advertisements and names are stored as they were sent, and an advertisement whose id is sent again is replaced and not counted twice.
- A draft's route uses the years that were asked for and saves that guide. The other routes pass on the caller, the edition and the group that were asked for.
- `read_edition` calls the proved lookup, and passes on its answer and nothing else. Hiding drafts depends on that, and so does keeping new data out of a released edition's replies.
- A null `parent` is told from a missing one as JSON is read, and sending a list back restores it.
- Each period of pay has the right number in a year.
- An edition's own reply shows its limits and its count of passing ranges, and a draft gets `too_uncertain` when none passes.
- A new release is stored as having counts in its captions.
- Editions are listed in the right order. Paging leaves no item out, and cursors don't give a draft away.
- The limits on pay and on characters fall just where this page says. The proofs can't show that, since the routes and the store's rules share those two checks.
- Input outside the limits gets 400, with its `field` and a message that names the real limits. Input inside them is accepted.
- A released edition's replies stay the same as time passes and after a restart.
- Each route refuses the roles that may not use it, only a later admin can remove an admin, and a start warns about an `ADMIN_NAME` that it can't use.
- A hierarchy with a cycle is refused.
- What the server has acknowledged survives a crash, and requests that race leave the data sound.

The tests also compare ranges, margins, pooling, whole drafts and batches of nodes with plain models, and test/run.stet runs the built server on half a million advertisements.
