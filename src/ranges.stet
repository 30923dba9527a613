// Works out the typical range of one group's salaries, limiting each employer's weight.
// specs/ranges.stet says what the result has to be.
part specs/ranges, proofs/ranges

import json { Json }
import ./counting { distinct, distinct_ignores_order, has_each_once }
import ./fractions { Fraction, in_parts, parts }
import ./limits
import ./methods { Method, Percent, Share }
import ./pay { Salary }

// How far an amount may be off by chance, in whole dollars.
pub type Margin = Int where it >= 0

// One advertisement. Employers that have an owner in common have the same number.
pub data Offer { employer: Int, salary: Salary }

pub data Range is Json {
  lower: Salary,
  middle: Salary,
  upper: Salary,
  employers: Int,
  advertisements: Int,

  // No employer counts as more than this many advertisements. If it has more, each counts for less.
  cap: Int,

  // How many advertisements the employers count as together.
  weight: Int,

  // How far the middle may be off. Only a range that was drafted before margins has none.
  margin: Margin? = none,
} where lower <= middle <= upper, weight >= 1

// Whether it may be given as a figure. A job stays in the basket either way.
pub fn Range.passes(self, method: Method) -> Bool {
  claim result == match method.max_margin_percent {
    some(limit) => @margin is some(margin) and margin * 100 <= limit * @middle
    none => true
  }

  is_within_limit(@margin, @middle, method.max_margin_percent)
}

// Whether there's no limit, or the margin is at most that percentage of the pay.
pub fn is_within_limit(margin: Margin?, pay: Salary, limit: Percent?) -> Bool {
  percent = limit else return true
  margin is some(dollars) and i128(dollars) * 100 <= percent * pay
}

// Returns none if the offers come from too few employers.
pub fn range_of(offers: [Offer], method: Method) -> Range? {
  claim (result is not none) == (employers_in(offers).size >= method.min_employers)
  claim if result is some(range) {
    range.describes(offers, method) and range.lower <= range.middle <= range.upper
  }

  employers = by_employer(offers)
  if employers.size < method.min_employers { return none }

  cap = largest_cap(employers, method.max_share_percent)
  lowest = offers.min_by(offer => offer.salary)?.salary else panic("there are offers")
  highest = offers.max_by(offer => offer.salary)?.salary else panic("there are offers")
  proof nothing_below(employers, cap, lowest)
  proof nothing_above(employers, cap, highest)
  lower = percentile(employers, cap, 25, lowest, highest)
  middle = percentile(employers, cap, 50, lower, highest)
  upper = percentile(employers, cap, 75, middle, highest)

  weight = total_weight(employers, cap)
  spread = spread_for(weight, total_squares(employers, cap))

  // Even the lowest salary has at least 0% of the weight at or below it.
  low = if spread == 50 { lowest } else { percentile(employers, cap, 50 - spread, lowest, middle) }
  high = percentile(employers, cap, 50 + spread, middle, highest)

  // What was found from the employers' lists holds of the offers as a whole.
  proof same_weight(offers, employers, cap)
  proof same_weight(offers, employers, cap + 1)
  proof same_counts(offers, employers, cap)
  proof same_percentile(offers, employers, cap, 25, lower)   // The lower quartile.
  proof same_percentile(offers, employers, cap, 50, middle)  // The median.
  proof same_percentile(offers, employers, cap, 75, upper)   // The upper quartile.
  proof same_margin(offers, employers, cap, spread, low, high)

  Range {
    lower,
    middle,
    upper,
    employers: employers.size,
    advertisements: offers.size,
    cap,
    weight,
    margin: (high - low).ceil_div(2),
  }
}

type Spread = Int where 1 <= it <= 50

// How many percent of the weight a margin takes in, on each side of the middle. `squares` is the
// total of the squares of the employers' weights, so it's larger when a few have most of the
// weight. Comparing squares keeps this exact.
fn spread_for(weight: Int, squares: i128) -> Spread {
  require squares >= 1
  claim is_spread(result, weight, squares)

  for spread in 1..50 {
    taken = i128(spread) * weight
    if taken * taken >= 100 * 100 * squares { return spread }
  }

  50
}

fn by_employer(offers: [Offer]) -> List<List<Offer>> {
  claim result.size == employers_in(offers).size
  claim is_split(offers, result)

  groups = offers.group_by(offer => offer.employer)
  proof has_each_once(groups.keys(), offers.map(offer => offer.employer))
  prove groups.values().map(own => employer_of(own)) == groups.keys()
  groups.values()
}

fn total_weight(employers: [List<Offer>], cap: Int) -> Int {
  claim result == exact_weight(employers, cap)

  employers.sum(offers => min(offers.size, cap))
}

fn total_squares(employers: [List<Offer>], cap: Int) -> i128 {
  claim result == exact_squares(employers, cap)

  employers.sum(offers => {
    weight = i128(min(offers.size, cap))
    weight * weight
  })
}

// Capping one employer shrinks the total, and so raises the others' shares. So this searches for
// the cap, starting from 1, at which all of the employers weigh the same.
fn largest_cap(employers: [List<Offer>], share: Share) -> Int {
  proved require employers.size * share >= 100
  proved require every offers in employers { offers.size >= 1 }
  claim result >= 1 and result * 100 <= share * exact_weight(employers, result)
  claim employers.all(offers => offers.size <= result)
    or (result + 1) * 100 > share * exact_weight(employers, result + 1)

  var low = 1, high = employers.map(offers => offers.size).max() else panic("there are employers")
  while low < high {
    // `low` is always a cap that keeps within the share.
    invariant low >= 1 and low * 100 <= share * exact_weight(employers, low)
    invariant employers.all(offers => offers.size <= high)
      or (high + 1) * 100 > share * exact_weight(employers, high + 1)

    cap = high - (high - low) / 2
    if cap * 100 <= share * total_weight(employers, cap) { low = cap } else { high = cap - 1 }
  }

  low
}

// Whether the offers that pay at most `salary` have `needed` hundredths of weight. Those of a
// capped employer each weigh a fraction. The fractions are added exactly, since their sum can be as
// close as you like to a quartile, on either side.
fn has_weight_up_to(employers: [List<Offer>], cap: Int, salary: Int, needed: Int) -> Bool {
  proved require cap >= 1
  claim result == (parts_up_to(employers, cap, salary) * 100 >= needed * parts())

  var whole = 0, fraction = Fraction.zero()
  for at, offers in employers {
    invariant whole * parts() + fraction.in_parts() == parts_up_to(employers[..at], cap, salary)

    count = offers.count(offer => offer.salary <= salary)
    if offers.size <= cap { whole += count } else { fraction.add(cap * count, offers.size) }
  }

  fraction.is_at_least(needed - whole * 100)
}

// The lowest salary that has at least `percent` of the weight at or below it.
fn percentile(
  employers: [List<Offer>],
  cap: Int,
  percent: Percent,
  from: Salary,
  to: Salary,
) -> Salary {
  proved require cap >= 1 and from <= to
  proved require not reaches(employers, cap, percent, from - 1)
    and reaches(employers, cap, percent, to)
  claim from <= result <= to and is_percentile(employers, cap, percent, result)

  needed = total_weight(employers, cap) * percent
  var low = from, high = to
  while low < high {
    invariant from <= low <= high <= to
    invariant not reaches(employers, cap, percent, low - 1)
      and reaches(employers, cap, percent, high)

    salary = low + (high - low) / 2
    if has_weight_up_to(employers, cap, salary, needed) { high = salary } else { low = salary + 1 }
  }

  low
}
