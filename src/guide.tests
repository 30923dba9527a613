import random
import ./hierarchy { Hierarchy, Node }
import ./methods { Percent }

fn tree(nodes: [(Str, Str?)]) -> Hierarchy {
  var found = Map<Text, Node>()
  for (code, parent) in nodes { found[code] = Node { name: code, parent } }
  Hierarchy { nodes: found }
}

fn board() -> Classification {
  Classification {
    occupations: tree([
      ("health", none),
      ("nurse", "health"),
      ("carer", "health"),
      ("surveyor", none),
    ]),
    regions: tree([
      ("au", none),
      ("wa", "au"),
      ("perth", "wa"),
      ("outback", "wa"),
      ("sydney", "au"),
    ]),
  }
}

type Occupation = health | nurse | carer | surveyor
type Region = au | wa | perth | outback | sydney
type Employer = Int where 0 <= it <= 5
type Thousands = Int where 50 <= it <= 60
data Ad { occupation: Occupation, region: Region, employer: Employer, thousands: Thousands = 50 }

fn group(occupation: Occupation, region: Region) -> Group {
  Group { occupation: occupation.name, region: region.name }
}

fn Ad.offer(self) -> Offer { Offer { employer: @employer, salary: @thousands * 1_000 } }

fn jobs_of(ads: [Ad]) -> Jobs {
  var jobs = Map<Group, List<Offer>>()
  for ad in ads {
    jobs.get_or_insert(group(ad.occupation, ad.region), []).push(ad.offer())
  }

  jobs
}

const three = Method { min_employers: 3, max_share_percent: 40 }

fn guide_of(ads: [Ad]) -> Guide { draft(three, board(), Map(), jobs_of(ads)) }

fn from_each(occupation: Occupation, region: Region, employers: [Employer]) -> List<Ad> {
  employers.map(employer => Ad { occupation, region, employer })
}

test "a thin group is widened only as far as it has to be" {
  ads = from_each(:surveyor, :outback, [0]) + from_each(:surveyor, :perth, [1, 2, 3])
  guide = guide_of(ads + from_each(:surveyor, :sydney, [4]))
  expect guide.figure(group(:surveyor, :perth))?.scope == group(:surveyor, :perth)
  expect guide.figure(group(:surveyor, :outback))?.scope == group(:surveyor, :wa)
  expect guide.figure(group(:surveyor, :sydney))?.scope == group(:surveyor, :au)
  expect guide.figure(group(:nurse, :perth)) is none
}

test "the region is widened before the occupation" {
  ads = from_each(:nurse, :sydney, [0, 1, 2]) + from_each(:health, :perth, [3, 4, 5])
  expect guide_of(ads).figure(group(:nurse, :perth))?.scope == group(:nurse, :au)
  expect guide_of(ads).figure(group(:carer, :perth))?.scope == group(:health, :perth)
}

test "an employer that advertises in several regions counts once in their pool" {
  ads = from_each(:nurse, :perth, [0, 1]) + from_each(:nurse, :sydney, [0, 1])
  expect guide_of(ads).figure(group(:nurse, :au)) is none
}

// The same trees as `board` has, written out by hand.
table occupations_above(occupation: Occupation) -> List<Occupation> {
  :health   => [:health]
  :nurse    => [:nurse, :health]
  :carer    => [:carer, :health]
  :surveyor => [:surveyor]
}

table regions_above(region: Region) -> List<Region> {
  :au      => [:au]
  :wa      => [:wa, :au]
  :perth   => [:perth, :wa, :au]
  :outback => [:outback, :wa, :au]
  :sydney  => [:sydney, :au]
}

fn Ad.is_in(self, occupation: Occupation, region: Region) -> Bool {
  occupations_above(@occupation).has(occupation) and regions_above(@region).has(region)
}

// The quartiles themselves have a model in ranges.tests. This one is of what goes into them.
fn model_figure(ads: [Ad], occupation: Occupation, region: Region, limit: Percent?) -> Figure? {
  for wider_occupation in occupations_above(occupation) {
    for wider_region in regions_above(region) {
      inside = ads.filter(ad => ad.is_in(wider_occupation, wider_region))
      if Set.of(inside.map(ad => ad.employer)).size < 3 { continue }
      range = ranges.range_of(inside.map(ad => ad.offer()), three) else panic("there are enough")
      margin = range.margin else panic("it's new")
      if limit is some(percent) and margin > range.middle * percent / 100 { continue }
      return Figure { scope: group(wider_occupation, wider_region), range }
    }
  }

  none
}

test "every figure agrees with a plain model" (ads: List<Ad>) {
  limit: Percent? = each(none, 2, 6, 10)
  guide = draft(Method { ..three, max_margin_percent: limit }, board(), Map(), jobs_of(ads))
  var own_figures = 0
  for occupation in Occupation.all {
    for region in Region.all {
      expected = model_figure(ads, occupation, region, limit)
      expect guide.figure(group(occupation, region)) == expected
      if expected?.scope == group(occupation, region) { own_figures += 1 }
    }
  }

  expect guide.passing_ranges() == own_figures
}

fn compared(base_ads: [Ad], ads: [Ad], asked: Group) -> Comparison? {
  draft(three, board(), jobs_of(base_ads), jobs_of(ads)).comparison(asked)
}

fn paying(thousands: Thousands, ads: [Ad]) -> List<Ad> { ads.map(ad => Ad { ..ad, thousands }) }

test "a job that's thin in either year is left out of the mix" {
  perth = from_each(:nurse, :perth, [0, 1, 2])
  (thin, thick) = (from_each(:nurse, :outback, [3, 4]), from_each(:nurse, :outback, [3, 4, 5]))
  (before, after) = each((thin, thick), (thick, thin), (List<Ad>(), thick), (thick, List<Ad>()))
  found = compared(perth + before, paying(51, perth) + paying(60, after), group(:nurse, :outback))
  expect found?.scope == group(:nurse, :wa)
  expect found?.change.jobs == 1 and found?.change.from_pay() == 1_000
}

// A released edition is widened as it's read, so another order would change its replies.
test "a comparison is of the first wider group that has a job in the basket" (
  jobs: List<(Occupation, Region)>,
) {
  ads = jobs.flat_map(((occupation, region)) => from_each(occupation, region, [0, 1, 2]))
  guide = draft(three, board(), jobs_of(ads), jobs_of(ads))
  for occupation in Occupation.all {
    for region in Region.all {
      scopes = occupations_above(occupation)
        .flat_map(wider => regions_above(region).map(place => (wider, place)))
      first = scopes.first_where(((wider, place)) => ads.any(ad => ad.is_in(wider, place)))
      expect guide.comparison(group(occupation, region))?.scope
        == first.map(((wider, place)) => group(wider, place))
    }
  }
}

test "one employer's flood of a job doesn't move the mix" {
  ads = from_each(:nurse, :perth, [0, 1, 2]) + paying(60, from_each(:nurse, :sydney, [0, 1, 2]))
  flood = List.filled(500, ads[0])
  (before, after) = each((ads + flood, ads), (ads, ads + flood))
  found = compared(before, after, group(:nurse, :au))
  expect found?.change.base_pay == 55_000 and found?.change.current_pay == 55_000
}

// Every job is advertised by each employer in `team`, so that a short list fills a basket.
type Team = Int where 2 <= it <= 5

fn at_fixed_pay(jobs: [(Occupation, Region, Team)], rise: Int) -> List<Ad> {
  jobs.flat_map(((occupation, region, team)) => {
    ads = from_each(occupation, region, List.filled_by(team, at => Employer(at)))
    paying(50 + Int(occupation) + Int(region) + rise, ads)
  })
}

test "whichever jobs are advertised, the change in pay is the rise that they all got" (
  before: List<(Occupation, Region, Team)>,
  after: List<(Occupation, Region, Team)>,
) {
  rise = each(0, 2)
  (base_ads, ads) = (at_fixed_pay(before, 0), at_fixed_pay(after, rise))
  for _, change in draft(three, board(), jobs_of(base_ads), jobs_of(ads)).changes {
    expect change.from_pay() == rise * 1_000
  }
}

test "how often employers advertise never moves the mix" (seed: u64) {
  var rng = random.new(seed)
  years = List.filled_by(2, _ => Region.all.flat_map(region => {
    team = List.filled_by(3 + rng.below(4), at => Employer(at))
    paying(50 + rng.below(11), from_each(:nurse, region, team))
  }))

  busier = years.map(ads => ads.flat_map(ad => List.filled(1 + rng.below(20), ad)))
  for region in Region.all {
    pays = [years, busier].map(ads => {
      found = compared(ads[0], ads[1], group(:nurse, region)) else panic("each job has a team")
      (found.change.base_pay, found.change.pay_at_base_mix, found.change.current_pay)
    })

    expect pays[0] == pays[1]
  }
}

test "a comparison is of the first wider group whose margin is within the limit" (seed: u64) {
  var rng = random.new(seed)
  ads = List.filled_by(160, _ => Ad {
    occupation: Occupation.all[rng.below(4)],
    region: Region.all[rng.below(5)],
    employer: rng.below(6),
    thousands: 50 + rng.below(11),
  })

  (base_jobs, jobs, limit) = (jobs_of(ads[..80]), jobs_of(ads[80..]), 3 + rng.below(8))
  changes = draft(three, board(), base_jobs, jobs).changes
  guide = draft(Method { ..three, max_change_margin_percent: limit }, board(), base_jobs, jobs)
  for occupation in Occupation.all {
    for region in Region.all {
      scopes = occupations_above(occupation)
        .flat_map(wider => regions_above(region).map(place => group(wider, place)))
      passing = scopes.filter_map(scope => {
        change = try changes.get(scope)
        if (try change.margin) > change.base_pay * limit / 100 { return none }
        Comparison { scope, change }
      })

      expect guide.comparison(group(occupation, region)) == passing.first()
    }
  }
}
