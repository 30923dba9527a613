// Compares two years' pay over a fixed mix of jobs, as a price index does over a fixed basket.
part proofs/mix

import ./groups { Group }
import ./methods { Method }
import ./pay { Salary, is_nearest }
import ./ranges { Margin, Range, is_within_limit }

// A job that has enough employers of its own in both years. A pooled range won't do here, because
// it moves when the mix of jobs inside its pool does.
pub data BasketJob { job: Group, base: Range, current: Range }

fn BasketJob.has_employers(self) -> Bool { @base.employers >= 1 and @current.employers >= 1 }

// Each pay is an average of the jobs' middle salaries.
pub data Change {
  jobs: Int,
  advertisements: Int,      // This year's advertisements for those jobs.
  base_pay: Salary,         // The base year's salaries, in the base year's mix.
  pay_at_base_mix: Salary,  // This year's salaries, in the base year's mix.
  current_pay: Salary,      // This year's salaries, in this year's mix.

  // How far `from_pay` may be off. Only a change that was drafted before margins has none.
  margin: Margin? = none,
}

// What the same jobs pay now, less what they paid then.
pub fn Change.from_pay(self) -> Int { @pay_at_base_mix - @base_pay }

// What comes of different jobs being advertised.
pub fn Change.from_mix(self) -> Int { @current_pay - @pay_at_base_mix }

pub fn Change.total(self) -> Int { @current_pay - @base_pay }

// Whether it may be given as a comparison.
pub fn Change.passes(self, method: Method) -> Bool {
  claim result == match method.max_change_margin_percent {
    some(limit) => @margin is some(margin) and margin * 100 <= limit * @base_pay
    none => true
  }

  is_within_limit(@margin, @base_pay, method.max_change_margin_percent)
}

pub type Direction = rose | fell | no_clear_change

// Returns none if there's no margin to judge the change by.
pub fn Change.direction(self) -> Direction? {
  margin = try @margin
  if @from_pay() > margin { return :rose }
  if @from_pay() < -margin { return :fell }
  :no_clear_change
}

// Whether each pay is these jobs' average, to the nearest dollar, with each job counted once for
// each of its employers.
pub spec fn Change.sums_up(self, basket: [BasketJob]) -> Bool {
  opaque

  base_employers = basket.sum(job => job.base.employers)
  @jobs == basket.size
    and @advertisements == basket.sum(job => job.current.advertisements)
    and is_nearest(
      @base_pay,
      basket.sum(job => job.base.employers * job.base.middle),
      base_employers,
    )
    and is_nearest(
      @pay_at_base_mix,
      basket.sum(job => job.base.employers * job.current.middle),
      base_employers,
    )
    and is_nearest(
      @current_pay,
      basket.sum(job => job.current.employers * job.current.middle),
      basket.sum(job => job.current.employers),
    )
}

// Whether it's the margin that these jobs' margins come to.
pub spec fn is_combined_margin(basket: [BasketJob], found: Margin?) -> Bool {
  opaque

  basket.all(job => has_margins(job))
    and found is some(margin)
    and is_root_over(
      margin,
      basket.sum(job => squared_margins(job)),
      basket.sum(job => job.base.employers),
    )
}

spec fn has_margins(job: BasketJob) -> Bool {
  job.base.margin is not none and job.current.margin is not none
}

// The squares of both years' margins, each of which is first multiplied by the base year's count of
// employers.
spec fn squared_margins(job: BasketJob) -> Int {
  opaque

  claim result >= 0

  square((job.base.margin else 0) * job.base.employers)
    + square((job.current.margin else 0) * job.base.employers)
}

spec fn square(n: Int) -> Int { n * n }

// Whether it's the square root of `squares`, divided by `employers` and then rounded up.
spec fn is_root_over(margin: Int, squares: Int, employers: Int) -> Bool {
  opaque

  square(margin * employers) >= squares
    and (margin == 0 or square((margin - 1) * employers) < squares)
}

// A job's part in a mix is its count of independent employers, so no employer can move the mix by
// advertising more or less. A range's `weight` won't do, since its cap can hang on one employer.
pub fn compare(basket: [BasketJob]) -> Change {
  require not basket.is_empty(), basket.all(job => job.has_employers())
  claim result.sums_up(basket)
  claim is_combined_margin(basket, result.margin)

  // However the mix has moved, pay changes only if some job's pay does, and in that direction.
  claim if basket.all(job => job.current.middle >= job.base.middle) { result.from_pay() >= 0 }
  claim if basket.all(job => job.current.middle <= job.base.middle) { result.from_pay() <= 0 }

  // However pay has moved, none of it is put down to a mix that stayed the same.
  claim if basket.all(job => job.current.employers == job.base.employers) { result.from_mix() == 0 }

  base_employers = basket.sum(job => job.base.employers)
  current_employers = basket.sum(job => job.current.employers)
  Change {
    jobs: basket.size,
    advertisements: basket.sum(job => job.current.advertisements),
    base_pay: average(basket.sum(job => job.base.employers * job.base.middle), base_employers),
    pay_at_base_mix: average(
      basket.sum(job => job.base.employers * job.current.middle),
      base_employers,
    ),
    current_pay: average(
      basket.sum(job => job.current.employers * job.current.middle),
      current_employers,
    ),
    margin: combined_margin(basket),
  }
}

// Both years' margins count in the base year's mix, as their salaries do in `from_pay`.
fn combined_margin(basket: [BasketJob]) -> Margin {
  claim is_combined_margin(basket, result)

  var squares: i128 = 0  // These can be too large for an Int.
  for at, job in basket {
    invariant squares == basket[..at].sum(done => squared_margins(done))

    base = i128(job.base.employers) * (job.base.margin else panic("a new range has a margin"))
    current = i128(job.base.employers) * (job.current.margin else panic("a new range has a margin"))
    squares += base * base + current * current
  }

  root_over(squares, basket.sum(job => job.base.employers))
}

// The square root of `squares`, divided by `employers` and rounded up. It searches among whole
// numbers, so nothing is rounded along the way.
fn root_over(squares: i128, employers: Int) -> Margin {
  claim is_root_over(result, squares, employers)

  var low = 0, high = 1
  while not is_enough(high, squares, employers) { high *= 2 }
  while low < high {
    invariant 0 <= low <= high and square(high * employers) >= squares
    invariant low == 0 or square((low - 1) * employers) < squares

    margin = low + (high - low) / 2
    if is_enough(margin, squares, employers) { high = margin } else { low = margin + 1 }
  }

  low
}

fn is_enough(margin: Int, squares: i128, employers: Int) -> Bool {
  root = i128(margin) * employers
  root * root >= squares
}

// To the nearest dollar.
fn average(total: Int, employers: Int) -> Salary { (total + employers / 2) / employers }
