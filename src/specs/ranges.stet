// What a range has to be, in terms of the offers that it stands for. It shares no code with the
// calculation in ranges.stet, so that one slip can't change both.
part of ranges

// All that's promised of a range, given the offers that it stands for.
pub spec fn Range.describes(self, offers: [Offer], method: Method) -> Bool {
  opaque

  @employers == employers_in(offers).size
    and @employers >= method.min_employers
    and @advertisements == offers.size
    // No employer weighs more than the cap, and that's within the share.
    and @weight == weight_of(offers, @cap)
    and 100 <= @cap * 100 <= method.max_share_percent * @weight
    // Nobody is held back unless a cap of one more would be over the share.
    and (employers_in(offers).all(employer => count_from(offers, employer) <= @cap)
      or (@cap + 1) * 100 > method.max_share_percent * weight_of(offers, @cap + 1))
    // The figures are the quartiles under those weights.
    and is_quantile(offers, @cap, 25, @lower)
    and is_quantile(offers, @cap, 50, @middle)
    and is_quantile(offers, @cap, 75, @upper)
    and @margin is some(margin)
    and is_margin_of(offers, @cap, margin)
}

// Whether there's a range exactly if the offers come from enough employers, and it describes them.
pub spec fn is_range_of(found: Range?, offers: [Offer], method: Method) -> Bool {
  match found {
    some(range) => range.describes(offers, method)
    none => employers_in(offers).size < method.min_employers
  }
}

pub spec fn employers_in(offers: [Offer]) -> [Int] { distinct(offers.map(offer => offer.employer)) }

spec fn count_from(offers: [Offer], employer: Int) -> Int {
  offers.count(offer => offer.employer == employer)
}

spec fn weight_of(offers: [Offer], cap: Int) -> Int {
  employers_in(offers).sum(employer => min(count_from(offers, employer), cap))
}

spec fn squared_weights(offers: [Offer], cap: Int) -> Int {
  employers_in(offers).sum(employer => square(min(count_from(offers, employer), cap)))
}

// The weight of one employer's offers that pay at most `salary`. Its own is spread evenly over all
// of its offers, and nothing is rounded.
spec fn parts_from(offers: [Offer], employer: Int, cap: Int, salary: Int) -> Int {
  count = count_from(offers, employer)
  paying = offers.count(offer => offer.employer == employer and offer.salary <= salary)
  in_parts(min(count, cap) * paying, count)
}

spec fn parts_paying(offers: [Offer], cap: Int, salary: Int) -> Int {
  employers_in(offers).sum(employer => parts_from(offers, employer, cap, salary))
}

// Whether it's the lowest salary that has at least `percent` of the weight at or below it.
spec fn is_quantile(offers: [Offer], cap: Int, percent: Int, salary: Int) -> Bool {
  needed = weight_of(offers, cap) * percent * parts()
  parts_paying(offers, cap, salary - 1) * 100 < needed <= parts_paying(offers, cap, salary) * 100
}

// Whether it's half the gap, rounded up, between the salaries that are `spread` percent of the
// weight below and above the middle.
spec fn is_margin_of(offers: [Offer], cap: Int, margin: Int) -> Bool {
  opaque

  any spread: Int, low: Int, high: Int {
    are_margin_ends(offers, cap, spread, low, high) and 0 <= 2 * margin - (high - low) <= 1
  }
}

spec fn are_margin_ends(offers: [Offer], cap: Int, spread: Int, low: Int, high: Int) -> Bool {
  opaque

  is_spread(spread, weight_of(offers, cap), squared_weights(offers, cap))
    and are_ends(offers, cap, spread, low, high)
}

spec fn are_ends(offers: [Offer], cap: Int, spread: Int, low: Int, high: Int) -> Bool {
  is_quantile(offers, cap, 50 + spread, high)
    and if spread == 50 {
      is_lowest(offers, low)
    } else {
      is_quantile(offers, cap, 50 - spread, low)
    }
}

// Whether it's 100 times the square root of `squares` over `weight`, rounded up, or 50 if that's
// less.
spec fn is_spread(spread: Int, weight: Int, squares: Int) -> Bool {
  1 <= spread <= 50
    and square((spread - 1) * weight) < 10_000 * squares
    and (spread == 50 or square(spread * weight) >= 10_000 * squares)
}

// The spread if all of the employers weighed the same, which is 100 over the square root of their
// count, rounded up, or 50 if that's less.
spec fn is_even_spread(spread: Int, count: Int) -> Bool {
  1 <= spread <= 50
    and (spread - 1) * (spread - 1) * count < 10_000
    and (spread == 50 or spread * spread * count >= 10_000)
}

spec fn square(n: Int) -> Int { n * n }

spec fn is_lowest(offers: [Offer], salary: Int) -> Bool {
  offers.any(offer => offer.salary == salary) and offers.all(offer => offer.salary >= salary)
}
