// Works out the typical range of one group's salaries, limiting each employer's weight.
import json { Json }
import ./fractions { Fraction, in_parts, parts }
import ./pay { Salary }

pub type EmployerCount = Int where 2 <= it <= 10_000
pub type Percent = Int where 1 <= it <= 100

// Without the `where`, a group could have enough employers and yet no way to share out its weight.
pub data Method is Json { min_employers: EmployerCount = 5, max_share_percent: Percent = 20 }
  where min_employers * max_share_percent >= 100,
    "needs min_employers times max_share_percent to be at least 100"

// One advertisement. Employers that have an owner in common have the same number.
pub data Offer { employer: Int, salary: Salary }

pub data Range is Json {
  lower: Salary,
  middle: Salary,
  upper: Salary,
  employers: Int,
  advertisements: Int,

  // No employer counts as more than this many advertisements. If it has more, each counts for less.
  cap: Int,

  // How many advertisements the employers count as together.
  weight: Int,
} where lower <= middle <= upper, weight >= 1

// Returns none if the offers come from too few employers.
pub fn range_of(offers: [Offer], method: Method) -> Range? {
  claim (result is not none) == (employer_count(offers) >= method.min_employers)
  claim if result is some(range) {
    range.employers == employer_count(offers)
      and range.advertisements == offers.size
      and range.lower <= range.middle <= range.upper
  }

  // No employer weighs more than the cap, and that's within the share.
  claim if result is some(range) {
    range.weight == exact_weight(by_employer(offers), range.cap)
      and 100 <= range.cap * 100 <= method.max_share_percent * range.weight
  }

  // The figures are the quartiles under those weights.
  claim if result is some(range) {
    is_percentile(by_employer(offers), range.cap, 25, range.lower)
      and is_percentile(by_employer(offers), range.cap, 50, range.middle)
      and is_percentile(by_employer(offers), range.cap, 75, range.upper)
  }

  employers = by_employer(offers)
  if employers.size < method.min_employers { return none }

  cap = largest_cap(employers, method.max_share_percent)
  lowest = offers.min_by(offer => offer.salary)?.salary else panic("there are offers")
  highest = offers.max_by(offer => offer.salary)?.salary else panic("there are offers")
  proof nothing_below(employers, cap, lowest)
  proof nothing_above(employers, cap, highest)
  lower = percentile(employers, cap, 25, lowest, highest)
  middle = percentile(employers, cap, 50, lower, highest)
  upper = percentile(employers, cap, 75, middle, highest)
  Range {
    lower,
    middle,
    upper,
    employers: employers.size,
    advertisements: offers.size,
    cap,
    weight: total_weight(employers, cap),
  }
}

fn by_employer(offers: [Offer]) -> List<List<Offer>> {
  claim result.size == employer_count(offers)
  claim result.all_distinct(own => own.first()?.employer)
  claim every own in result {
    own.size >= 1 and own == offers.filter(offer => offer.employer == own[0].employer)
  }

  groups = offers.group_by(offer => offer.employer)
  spec distinct = Set.of(offers.map(offer => offer.employer)).keys()
  proof pigeonhole(groups.keys(), employer => employer, distinct)
  proof pigeonhole(distinct, employer => employer, groups.keys())
  groups.values()
}

fn total_weight(employers: [List<Offer>], cap: Int) -> Int {
  claim result == exact_weight(employers, cap)

  employers.sum(offers => min(offers.size, cap))
}

// Capping one employer shrinks the total, and so raises the others' shares. So this searches for
// the cap, starting from 1, at which all of the employers weigh the same.
fn largest_cap(employers: [List<Offer>], share: Percent) -> Int {
  proved require employers.size * share >= 100
  proved require every offers in employers { offers.size >= 1 }
  claim result >= 1 and result * 100 <= share * exact_weight(employers, result)

  var low = 1, high = employers.map(offers => offers.size).max() else panic("there are employers")
  while low < high {
    // `low` is always a cap that keeps within the share.
    invariant low >= 1 and low * 100 <= share * exact_weight(employers, low)

    cap = high - (high - low) / 2
    if cap * 100 <= share * total_weight(employers, cap) { low = cap } else { high = cap - 1 }
  }

  low
}

// Whether the offers that pay at most `salary` have `needed` hundredths of weight. Those of a
// capped employer each weigh a fraction. The fractions are added exactly, since their sum can be as
// close as you like to a quartile, on either side.
fn has_weight_up_to(employers: [List<Offer>], cap: Int, salary: Int, needed: Int) -> Bool {
  proved require cap >= 1
  claim result == (parts_up_to(employers, cap, salary) * 100 >= needed * parts())

  var whole = 0, fraction = Fraction.zero()
  for at, offers in employers {
    invariant whole * parts() + fraction.in_parts() == parts_up_to(employers[..at], cap, salary)

    count = offers.count(offer => offer.salary <= salary)
    if offers.size <= cap { whole += count } else { fraction.add(cap * count, offers.size) }
  }

  fraction.is_at_least(needed - whole * 100)
}

// The lowest salary that has at least `percent` of the weight at or below it.
fn percentile(
  employers: [List<Offer>],
  cap: Int,
  percent: Percent,
  from: Salary,
  to: Salary,
) -> Salary {
  proved require cap >= 1 and from <= to
  proved require not reaches(employers, cap, percent, from - 1)
    and reaches(employers, cap, percent, to)
  claim from <= result <= to and is_percentile(employers, cap, percent, result)

  needed = total_weight(employers, cap) * percent
  var low = from, high = to
  while low < high {
    invariant from <= low <= high <= to
    invariant not reaches(employers, cap, percent, low - 1)
      and reaches(employers, cap, percent, high)

    salary = low + (high - low) / 2
    if has_weight_up_to(employers, cap, salary, needed) { high = salary } else { low = salary + 1 }
  }

  low
}

// The terms that the claims use.

spec fn employer_count(offers: [Offer]) -> Int { Set.of(offers.map(offer => offer.employer)).size }

spec fn exact_weight(employers: [List<Offer>], cap: Int) -> Int {
  employers.sum(offers => min(offers.size, cap))
}

// An employer's weight is spread evenly over its offers.
spec fn own_parts_up_to(offers: [Offer], cap: Int, salary: Int) -> Int {
  in_parts(min(offers.size, cap) * offers.count(offer => offer.salary <= salary), offers.size)
}

spec fn parts_up_to(employers: [List<Offer>], cap: Int, salary: Int) -> Int {
  employers.sum(offers => own_parts_up_to(offers, cap, salary))
}

spec fn reaches(employers: [List<Offer>], cap: Int, percent: Int, salary: Int) -> Bool {
  parts_up_to(employers, cap, salary) * 100 >= exact_weight(employers, cap) * percent * parts()
}

spec fn is_percentile(employers: [List<Offer>], cap: Int, percent: Int, salary: Int) -> Bool {
  reaches(employers, cap, percent, salary) and not reaches(employers, cap, percent, salary - 1)
}

proof fn nothing_below(employers: [List<Offer>], cap: Int, lowest: Int) {
  require every offers in employers {
    every offer in offers { offer.salary >= lowest }
  }

  claim employers.sum(offers => own_parts_up_to(offers, cap, lowest - 1)) == 0

  sum_bounds(employers, offers => own_parts_up_to(offers, cap, lowest - 1), 0, 0)
}

proof fn nothing_above(employers: [List<Offer>], cap: Int, highest: Int) {
  require cap >= 1
  require every offers in employers {
    every offer in offers { offer.salary <= highest }
  }

  claim employers.sum(offers => own_parts_up_to(offers, cap, highest))
    == exact_weight(employers, cap) * parts()

  sum_scaled(
    employers,
    parts(),
    offers => min(offers.size, cap),
    offers => own_parts_up_to(offers, cap, highest),
  )
}
