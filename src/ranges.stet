// Works out the typical range of one group's salaries, limiting each employer's weight.
import json { Json }
import ./pay { Salary }

pub type EmployerCount = Int where 2 <= it <= 10_000
pub type Percent = Int where 1 <= it <= 100

// Without the `where`, a group could have enough employers and yet no way to share out its weight.
pub data Method is Json { min_employers: EmployerCount = 5, max_share_percent: Percent = 20 }
  where min_employers * max_share_percent >= 100,
    "needs min_employers times max_share_percent to be at least 100"

// One advertisement. Employers that have an owner in common have the same number.
pub data Offer { employer: Int, salary: Salary }

pub data Range is Json {
  lower: Salary,
  middle: Salary,
  upper: Salary,
  employers: Int,
  advertisements: Int,

  // No employer counts as more than this many advertisements. If it has more, each counts for less.
  cap: Int,

  // How many advertisements the employers count as together.
  weight: Int,
}

// Returns none if the offers come from too few employers.
pub fn range_of(offers: [Offer], method: Method) -> Range? {
  employers = offers.group_by(offer => offer.employer).values()
  if employers.size < method.min_employers { return none }

  cap = largest_cap(employers, method.max_share_percent)
  lowest = offers.min_by(offer => offer.salary)?.salary else panic("there are offers")
  highest = offers.max_by(offer => offer.salary)?.salary else panic("there are offers")
  lower = percentile(employers, cap, 25, lowest, highest)
  middle = percentile(employers, cap, 50, lower, highest)
  upper = percentile(employers, cap, 75, middle, highest)
  Range {
    lower,
    middle,
    upper,
    employers: employers.size,
    advertisements: offers.size,
    cap,
    weight: total_weight(employers, cap),
  }
}

fn total_weight(employers: [List<Offer>], cap: Int) -> Int {
  employers.sum(offers => min(offers.size, cap))
}

// Capping one employer shrinks the total, and so raises the others' shares. So this searches for
// the cap, starting from 1, at which all of the employers weigh the same.
fn largest_cap(employers: [List<Offer>], share: Percent) -> Int {
  var low = 1, high = employers.map(offers => offers.size).max() else panic("there are employers")
  while low < high {
    cap = high - (high - low) / 2
    if cap * 100 <= share * total_weight(employers, cap) { low = cap } else { high = cap - 1 }
  }

  low
}

// A capped employer's advertisements each weigh a fraction, which is counted in millionths.
const parts = 1_000_000

// The weight of the offers that pay at most `salary`, in parts. A fraction is rounded up, so that
// weights which add up to exactly a quartile, such as a third and two thirds, still reach it.
fn weight_up_to(employers: [List<Offer>], cap: Int, salary: Int) -> Int {
  employers.sum(offers => {
    count = offers.count(offer => offer.salary <= salary)
    if offers.size <= cap {
      count * parts
    } else {
      Int((i128(cap * parts) * count + offers.size - 1) / offers.size)
    }
  })
}

// The lowest salary that has at least `percent` of the weight at or below it.
fn percentile(
  employers: [List<Offer>],
  cap: Int,
  percent: Percent,
  from: Salary,
  to: Salary,
) -> Salary {
  needed = total_weight(employers, cap) * parts * percent
  var low = from, high = to
  while low < high {
    salary = low + (high - low) / 2
    if weight_up_to(employers, cap, salary) * 100 >= needed {
      high = salary
    } else {
      low = salary + 1
    }
  }

  low
}
