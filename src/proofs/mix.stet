// Lemmas about what a change that sums up a basket can and can't say.
part of mix

// Whatever a guide holds that sums up some jobs, it never passes off a change of mix as one of pay,
// or the other way round.
pub proof fn pay_and_mix_are_apart(change: Change, basket: [BasketJob]) {
  require not basket.is_empty(), basket.all(job => job.has_employers()), change.sums_up(basket)
  claim if basket.all(job => job.current.middle >= job.base.middle) { change.from_pay() >= 0 }
  claim if basket.all(job => job.current.middle <= job.base.middle) { change.from_pay() <= 0 }
  claim if basket.all(job => job.current.employers == job.base.employers) { change.from_mix() == 0 }

  // With the same mix, both pays round the same average. Without this the proof is slow.
  if basket.all(job => job.current.employers == job.base.employers) {
    sum_same(basket, job => job.current.employers, job => job.base.employers)
    sum_same(
      basket,
      job => job.current.employers * job.current.middle,
      job => job.base.employers * job.current.middle,
    )
    one_is_nearest(
      change.current_pay,
      change.pay_at_base_mix,
      basket.sum(job => job.base.employers * job.current.middle),
      basket.sum(job => job.base.employers),
    )
  }
}

proof fn one_is_nearest(a: Int, b: Int, total: Int, employers: Int) {
  require is_nearest(a, total, employers), is_nearest(b, total, employers)
  claim a == b
}

// Rounding never makes a change look clear. If pay is said to have risen or fallen, then the jobs'
// unrounded change at the base year's mix goes that way, and is larger than the unrounded margin.
pub proof fn clear_changes_are_real(change: Change, basket: [BasketJob]) {
  require not basket.is_empty(), change.sums_up(basket), is_combined_margin(basket, change.margin)

  spec rise = basket.sum(job => job.base.employers * job.current.middle)
    - basket.sum(job => job.base.employers * job.base.middle)
  spec squares = basket.sum(job => squared_margins(job))
  claim if change.direction() == :rose { rise > 0 and square(rise) > squares }
  claim if change.direction() == :fell { rise < 0 and square(rise) > squares }

  margin = change.margin else return
  employers = basket.sum(job => job.base.employers)
  prove squares <= square(margin * employers)
  stays_past_margin(rise, change.from_pay(), margin, employers)
}

proof fn stays_past_margin(rise: Int, rounded: Int, margin: Int, employers: Int) {
  require employers >= 1, margin >= 0, -employers < rise - rounded * employers < employers
  claim if rounded > margin { rise > 0 and square(rise) > square(margin * employers) }
  claim if rounded < -margin { rise < 0 and square(rise) > square(margin * employers) }

  // Rounding moves a change by under a dollar, and a clear one is a dollar or more past its margin.
  prove if rounded > margin { rise > margin * employers }
  prove if rounded < -margin { -rise > margin * employers }
}
