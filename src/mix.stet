// Compares two years' pay over a fixed mix of jobs, as a price index does over a fixed basket.
import ./groups { Group }
import ./pay { Salary, is_nearest }
import ./ranges { Margin, Method, Range, is_within_limit }

// A job that has enough employers of its own in both years. A pooled range won't do here, because
// it moves when the mix of jobs inside its pool does.
pub data BasketJob { job: Group, base: Range, current: Range }

// Each pay is an average of the jobs' middle salaries.
pub data Change {
  jobs: Int,
  advertisements: Int,      // This year's advertisements for those jobs.
  base_pay: Salary,         // The base year's salaries, in the base year's mix.
  pay_at_base_mix: Salary,  // This year's salaries, in the base year's mix.
  current_pay: Salary,      // This year's salaries, in this year's mix.

  // How far `from_pay` may be off. Only a change that was drafted before margins has none.
  margin: Margin? = none,
}

// What the same jobs pay now, less what they paid then.
pub fn Change.from_pay(self) -> Int { @pay_at_base_mix - @base_pay }

// What comes of different jobs being advertised.
pub fn Change.from_mix(self) -> Int { @current_pay - @pay_at_base_mix }

pub fn Change.total(self) -> Int { @current_pay - @base_pay }

// Whether it may be given as a comparison.
pub fn Change.passes(self, method: Method) -> Bool {
  is_within_limit(@margin, @base_pay, method.max_change_margin_percent)
}

pub type Direction = rose | fell | no_clear_change

// Returns none if there's no margin to judge the change by.
pub fn Change.direction(self) -> Direction? {
  margin = try @margin
  if @from_pay() > margin { return :rose }
  if @from_pay() < -margin { return :fell }
  :no_clear_change
}

// Whether each pay is these jobs' weighted average, to the nearest dollar.
pub spec fn Change.sums_up(self, basket: [BasketJob]) -> Bool {
  opaque

  base_weight = basket.sum(job => job.base.weight)
  @jobs == basket.size
    and @advertisements == basket.sum(job => job.current.advertisements)
    and is_nearest(@base_pay, basket.sum(job => job.base.weight * job.base.middle), base_weight)
    and is_nearest(
      @pay_at_base_mix,
      basket.sum(job => job.base.weight * job.current.middle),
      base_weight,
    )
    and is_nearest(
      @current_pay,
      basket.sum(job => job.current.weight * job.current.middle),
      basket.sum(job => job.current.weight),
    )
}

// A job's part in a mix is its weight after the cap, so that an employer who floods the board with
// one job can't take over the mix.
pub fn compare(basket: [BasketJob]) -> Change {
  require not basket.is_empty()
  claim result.sums_up(basket)

  // However the mix has moved, pay changes only if some job's pay does, and in that direction.
  claim if basket.all(job => job.current.middle >= job.base.middle) { result.from_pay() >= 0 }
  claim if basket.all(job => job.current.middle <= job.base.middle) { result.from_pay() <= 0 }

  // However pay has moved, none of it is put down to a mix that stayed the same.
  claim if basket.all(job => job.current.weight == job.base.weight) { result.from_mix() == 0 }

  base_weight = basket.sum(job => job.base.weight)
  current_weight = basket.sum(job => job.current.weight)
  Change {
    jobs: basket.size,
    advertisements: basket.sum(job => job.current.advertisements),
    base_pay: average(basket.sum(job => job.base.weight * job.base.middle), base_weight),
    pay_at_base_mix: average(basket.sum(job => job.base.weight * job.current.middle), base_weight),
    current_pay: average(
      basket.sum(job => job.current.weight * job.current.middle),
      current_weight,
    ),
    margin: root_over(basket.sum(job => job.squared_margins()), base_weight),
  }
}

// Both years' margins count at the base year's weight, as their salaries do in `from_pay`. The
// squares can be too large for an Int.
fn BasketJob.squared_margins(self) -> i128 {
  base = i128(@base.weight) * (@base.margin else panic("a new range has a margin"))
  current = i128(@base.weight) * (@current.margin else panic("a new range has a margin"))
  base * base + current * current
}

// The square root of `squares`, divided by `weight` and rounded up. It searches among whole
// numbers, so nothing is rounded along the way.
fn root_over(squares: i128, weight: Int) -> Margin {
  var low = 0, high = 1
  while not is_enough(high, squares, weight) { high *= 2 }
  while low < high {
    margin = low + (high - low) / 2
    if is_enough(margin, squares, weight) { high = margin } else { low = margin + 1 }
  }

  low
}

fn is_enough(margin: Int, squares: i128, weight: Int) -> Bool {
  root = i128(margin) * weight
  root * root >= squares
}

// To the nearest dollar.
fn average(total: Int, weight: Int) -> Salary { (total + weight / 2) / weight }

// Whatever a guide holds that sums up some jobs, it never passes off a change of mix as one of pay,
// or the other way round.
pub proof fn pay_and_mix_are_apart(change: Change, basket: [BasketJob]) {
  require not basket.is_empty(), change.sums_up(basket)
  claim if basket.all(job => job.current.middle >= job.base.middle) { change.from_pay() >= 0 }
  claim if basket.all(job => job.current.middle <= job.base.middle) { change.from_pay() <= 0 }
  claim if basket.all(job => job.current.weight == job.base.weight) { change.from_mix() == 0 }
}
