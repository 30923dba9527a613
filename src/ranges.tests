import random

// Each inner list is one employer's salaries.
fn offers_of(employers: [List<Salary>]) -> List<Offer> {
  var offers = List<Offer>()
  for employer, salaries in employers {
    for salary in salaries { offers.push(Offer { employer, salary }) }
  }

  offers
}

fn figures(employers: [List<Salary>], method: Method = Method {}) -> (Int, Int, Int)? {
  range = try range_of(offers_of(employers), method)
  (range.lower, range.middle, range.upper)
}

test "a range needs enough employers, however many advertisements there are" {
  expect figures([]) is none
  expect figures([List.filled(1_000, 50), [60], [70], [80]]) is none
  expect figures([[90], [50], [70], [60], [80]]) == (60, 70, 80)
}

test "a thousand advertisements from one employer count as one among five" {
  range = range_of(offers_of([List.filled(1_000, 10), [60], [70], [80], [90]]), Method {})
  expect range == Range {
    lower: 60,
    middle: 70,
    upper: 80,
    employers: 5,
    advertisements: 1_004,
    cap: 1,
    weight: 5,
    margin: 40,
  }
}

test "capping the largest employer can put the next one over the limit" {
  counts = [100, 10, 2, 2, 2, 2, 1]
  range = range_of(offers_of(counts.map(count => List.filled(count, Salary(50)))), Method {})
  expect range?.cap == 3 and range?.weight == 15
}

test "thirds that add up to exactly a quartile reach it" {
  method = Method { min_employers: 4, max_share_percent: 25 }
  expect figures([[1, 9, 9], [2, 9, 9], [3, 9, 9], [9]], method) == (3, 9, 9)
}

// Each pair is how many of an employer's advertisements pay 60,000, and how many it has in all.
fn low_and_high(counts: [(Int, Int)]) -> List<List<Salary>> {
  counts.map(
    ((low, all)) => List.filled_by(all, at => Salary(if at < low { 60_000 } else { 120_000 }))
  )
}

test "weights that are within a millionth of a quartile fall on the right side of it" {
  // The first two add up to 1 - 1/1,022,117, and then to 1 + 1/1,022,117.
  others = [(1, 2), (1, 1), (0, 1)]
  expect figures(low_and_high([(252, 1_009), (760, 1_013)] + others)) == (60_000, 120_000, 120_000)
  expect figures(low_and_high([(757, 1_009), (253, 1_013)] + others)) == (60_000, 60_000, 120_000)
}

test "fractions are exact when their common denominator needs more than 128 bits" {
  // Each two employers have one whole weight at the low salary, so exactly half of it is there.
  primes =
    List.filled_by(150, at => 101 + at).filter(n => [2, 3, 5, 7, 11, 13].all(d => n % d != 0))
  var counts = primes.flat_map(prime => [(1, prime), (prime - 1, prime)]) + [(1, 1), (0, 1)]
  counts.append(List.filled(100 - counts.size, (1, 2)))
  method = Method { min_employers: 100, max_share_percent: 1 }
  expect figures(low_and_high(counts), method)?.1 == 60_000
  counts[0] = (1, 102)
  expect figures(low_and_high(counts), method)?.1 == 120_000
}

test "the smallest and largest salaries" {
  top = 20_000_000_000
  expect figures([[1], [1], [1], [top], [top]]) == (1, 1, top)
  expect range_of(offers_of([[1], [1], [1], [top], [top]]), Method {})?.margin == top / 2
}

test "a margin takes in less of the weight as there are more employers" {
  counts = [2, 4, 5, 17, 24, 25, 99, 100, 2_499, 2_500, 9_999, 10_000, 1_000_000]
  expect counts.map(count => Int(spread_for(count, i128(count))))
    == [50, 50, 45, 25, 21, 20, 11, 10, 3, 2, 2, 1, 1]
}

test "a margin takes in more of the weight as that's less even" {
  expect spread_for(30, 60) == 26 and spread_for(5_120, 5_000_120) == 44

  // 25 equal weights, whose squares are too large for an Int, and then the least unevenness.
  (weight, squares) = (25 << 40, i128(25) << 80)
  expect spread_for(weight, squares) == 20 and spread_for(weight, squares + 2) == 21
}

type Small = Int where 1 <= it <= 12
type Advertiser = List<Small> where 1 <= it.size <= 8
type Advertisers = List<Advertiser> where it.size <= 30

fn as_salaries(advertisers: [Advertiser]) -> List<List<Salary>> {
  advertisers.map(salaries => salaries.map(salary => Salary(salary)))
}

// Tries each cap in turn, and then lines up copies of each salary in proportion to its weight.
// Every count up to 8 divides 840, so nothing is rounded.
fn model(employers: [List<Salary>], share: Int) -> (Int, Int, Int, Int, Int?) {
  var cap = 8
  loop {
    weights = employers.map(salaries => min(salaries.size, cap))
    if weights.has(cap) and weights.all(weight => weight * 100 <= share * weights.sum()) { break }
    cap -= 1
  }

  var line = List<Int>()
  for salaries in employers {
    for salary in salaries {
      line.grow_by(min(salaries.size, cap) * 840 / salaries.size, salary)
    }
  }

  line.sort()
  weights = employers.map(salaries => min(salaries.size, cap))
  var p = 1
  while p < 50 and (p * weights.sum()).pow(2) < 10_000 * weights.sum(weight => weight.pow(2)) {
    p += 1
  }

  gap = first_with(line, 50 + p) - first_with(line, 50 - p)
  margin = gap / 2 + gap % 2
  (line[line.size / 4 - 1], line[line.size / 2 - 1], line[line.size * 3 / 4 - 1], cap, margin)
}

// The first salary that has at least this much of the line up to and including it.
fn first_with(line: [Int], percent: Int) -> Int {
  var count = 1
  while count * 100 < percent * line.size { count += 1 }
  line[count - 1]
}

fn expect_model(employers: [List<Salary>], min_employers: Int, share: Int) {
  found = range_of(offers_of(employers), Method { min_employers, max_share_percent: share })
  if employers.size < min_employers {
    expect found is none
  } else {
    expect found.map(it => (it.lower, it.middle, it.upper, it.cap, it.margin.map(m => Int(m))))
      == model(employers, share)
  }
}

test "a range agrees with a plain model" (advertisers: Advertisers) {
  (min_employers, share) = each((2, 100), (2, 50), (3, 40), (4, 25), (5, 20))
  expect_model(as_salaries(advertisers), min_employers, share)
}

// The lists above are mostly too short, and their salaries too alike, for p to matter much.
test "so does a range with a few large employers among many small ones" (seed: u64) {
  var rng = random.new(seed)
  employers = List.filled_by(5 + rng.below(60), _ => {
    count = if rng.below(6) == 0 { 8 } else { 1 + rng.below(2) }
    List.filled_by(count, _ => Salary(1 + rng.below(1_000)))
  })

  expect_model(employers, 5, 20)
}

test "one employer can't drag a figure outside of what the others offer" (
  advertisers: Advertisers,
  flood: u8,
) {
  others = as_salaries(advertisers).map(salaries => salaries.map(salary => Salary(salary + 100)))
  outlier = List.filled(Int(flood) + 1, Salary(each(1, 1_000_000)))
  (lower, _, upper) = figures(others + [outlier]) else return
  expect 101 <= lower and upper <= 112
}

test "a margin is compared with its limit to the dollar" {
  expect is_within_limit(25_000, 100_000, 25) and not is_within_limit(25_001, 100_000, 25)
  expect not is_within_limit(25_000, 99_999, 25)
  expect is_within_limit(0, 1, 1) and is_within_limit(995_000, 10_000, none)
}
