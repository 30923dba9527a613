// Compares a whole draft with a plain model, from the stored advertisements onward.
import random
import time
import ./hierarchy { Node }
import ./mix { BasketJob }
import ./pay { Pay }
import ./ranges { Range }
import ./state { Advertisement }

type Occupation = health | nurse
type Region = au | perth | sydney
type Year = Int where 2024 <= it <= 2027
type Employer = Int where 0 <= it <= 5

// Employer n may be owned by one with a lower number, so that there are chains and no cycles.
type Parents = [Employer?; 6]

fn parent_of(parents: Parents, employer: Int) -> Int? {
  parent = try parents[employer]
  if parent < employer { parent } else { none }
}

fn owner_of(parents: Parents, employer: Int) -> Int {
  owner_of(parents, parent_of(parents, employer) else return employer)
}

data Ad { occupation: Occupation, region: Region, year: Year, employer: Employer, dollars: u8 }

fn Ad.salary(self) -> Int { 60_001 + Int(@dollars) }

fn stored(parents: Parents, ads: [Ad]) -> State {
  var state = State {}
  state.nodes.insert(("occupations", "health"), Node { name: "Health" })
  state.nodes.insert(("occupations", "nurse"), Node { name: "Nurses", parent: "health" })
  state.nodes.insert(("regions", "au"), Node { name: "Australia" })
  for city in ["perth", "sydney"] {
    state.nodes.insert(("regions", city), Node { name: city, parent: "au" })
  }

  for employer in 0..6 {
    parent = parent_of(parents, employer).map(number => "{number}")
    state.nodes.insert(("employers", "{employer}"), Node { name: "Firm", parent })
  }

  for at, ad in ads {
    (month, day) = if at % 2 == 0 { (1, 1) } else { (12, 31) }
    state.advertisements.insert("{at}", Advertisement {
      employer: "{ad.employer}",
      occupation: ad.occupation.name,
      region: ad.region.name,
      posted_on: time.Date { year: ad.year, month, day },
      pay: Pay { from: pay.Dollars.units(ad.salary() * 100), per: :year },
    })
  }

  state
}

// The quartiles themselves have a model in ranges.tests.
fn model_range(parents: Parents, ads: [Ad], year: Int, method: Method) -> Range? {
  offers = ads
    .filter(ad => ad.year == year)
    .map(ad => Offer { employer: owner_of(parents, ad.employer), salary: ad.salary() })
  ranges.range_of(offers, method)
}

fn is_in(job: Group, group: Group) -> Bool {
  (group.occupation == "health" or job.occupation == group.occupation)
    and (group.region == "au" or job.region == group.region)
}

fn Ad.job(self) -> Group { Group { occupation: @occupation.name, region: @region.name } }

// Each pair is a salary and its weight.
fn model_average(pairs: [(Int, Int)]) -> Int? {
  (F64(pairs.sum(pair => pair.0 * pair.1)) / F64(pairs.sum(pair => pair.1))).round().to_int()
}

// These margins are small enough for a float to round them the right way.
fn model_margin(jobs: [BasketJob]) -> Int? {
  var squares = 0.0
  for job in jobs {
    for range in [job.base, job.current] {
      squares += F64((try range.margin) * job.base.employers).powi(2)
    }
  }

  (squares.sqrt() / F64(jobs.sum(job => job.base.employers))).ceil().to_int()
}

fn expect_model(parents: Parents, ads: [Ad], base_year: Int, method: Method) {
  guide = draft(stored(parents, ads), base_year, 2026, method)
  groups = Occupation.all.flat_map(occupation => {
    Region.all.map(region => Group { occupation: occupation.name, region: region.name })
  })

  basket = groups.filter_map(job => {
    own = ads.filter(ad => ad.job() == job)
    base = try model_range(parents, own, base_year, method)
    BasketJob { job, base, current: try model_range(parents, own, 2026, method) }
  })

  expect guide.basket == basket
  for group in groups {
    inside = ads.filter(ad => is_in(ad.job(), group))
    expect guide.ranges.get(group) == model_range(parents, inside, 2026, method)

    jobs = basket.filter(entry => is_in(entry.job, group))
    expect guide.changes.has(group) == not jobs.is_empty()
    change = guide.changes.get(group) else continue
    expect change.jobs == jobs.size
    expect change.advertisements == jobs.sum(job => job.current.advertisements)
    expect change.base_pay == model_average(jobs.map(job => (job.base.middle, job.base.employers)))
    expect change.pay_at_base_mix
      == model_average(jobs.map(job => (job.current.middle, job.base.employers)))
    expect change.current_pay
      == model_average(jobs.map(job => (job.current.middle, job.current.employers)))
    expect change.margin is some(margin) and margin == model_margin(jobs)
  }
}

// Many advertisements are drawn, since it takes several in each of two years to fill a basket.
test "a draft agrees with a plain model" (parents: Parents, seed: u64, count: u8) {
  var rng = random.new(seed)
  ads = List.filled_by(Int(count), _ => Ad {
    occupation: Occupation.all[rng.below(2)],
    region: Region.all[rng.below(3)],
    year: 2024 + rng.below(4),
    employer: rng.below(6),
    dollars: u8(rng.below(256)),
  })

  (base_year, min_employers, max_share_percent) = each((2025, 2, 50), (2024, 3, 40))
  expect_model(parents, ads, base_year, Method { min_employers, max_share_percent })
}
