// Lemmas about `Range.describes`. The first two say what follows from it.
part of ranges

// In a new draft, no employer outweighs the others together, and there are at least two others.
pub proof fn nobody_has_a_majority(range: Range, offers: [Offer], method: Method) {
  require limits.limits_weight(method), range.describes(offers, method)
  claim employers_in(offers).size >= 3
  claim every employer in employers_in(offers) {
    2 * min(count_from(offers, employer), range.cap) <= weight_of(offers, range.cap)
  }
}

// Allowing for uneven weights never narrows a margin. It's at least half the gap between the ends
// that the count of employers alone would give.
pub proof fn margin_is_never_narrower(
  range: Range,
  offers: [Offer],
  method: Method,
  spread: Int,
  low: Int,
  high: Int,
) {
  require range.describes(offers, method)
  require is_even_spread(spread, range.employers), are_ends(offers, range.cap, spread, low, high)
  claim range.margin is some(margin) and 2 * margin >= high - low

  prove every wider: Int, below: Int, above: Int {
    if are_margin_ends(offers, range.cap, wider, below, above) { below <= low and high <= above }
  } by {
    even_spread_is_least(offers, range.cap, spread, wider)
    ends_move_apart(offers, range.cap, spread, low, high, wider, below, above)
  }
}

// The code works on a list of offers for each employer. These are the terms of its claims, and the
// lemmas that tie them to `Range.describes`.

spec fn exact_weight(employers: [List<Offer>], cap: Int) -> Int {
  employers.sum(offers => min(offers.size, cap))
}

spec fn exact_squares(employers: [List<Offer>], cap: Int) -> Int {
  employers.sum(offers => square(min(offers.size, cap)))
}

// An employer's weight is spread evenly over its offers.
spec fn own_parts_up_to(offers: [Offer], cap: Int, salary: Int) -> Int {
  in_parts(min(offers.size, cap) * offers.count(offer => offer.salary <= salary), offers.size)
}

spec fn parts_up_to(employers: [List<Offer>], cap: Int, salary: Int) -> Int {
  employers.sum(offers => own_parts_up_to(offers, cap, salary))
}

spec fn reaches(employers: [List<Offer>], cap: Int, percent: Int, salary: Int) -> Bool {
  parts_up_to(employers, cap, salary) * 100 >= exact_weight(employers, cap) * percent * parts()
}

spec fn is_percentile(employers: [List<Offer>], cap: Int, percent: Int, salary: Int) -> Bool {
  reaches(employers, cap, percent, salary) and not reaches(employers, cap, percent, salary - 1)
}

proof fn nothing_below(employers: [List<Offer>], cap: Int, lowest: Int) {
  require every offers in employers {
    every offer in offers { offer.salary >= lowest }
  }

  claim employers.sum(offers => own_parts_up_to(offers, cap, lowest - 1)) == 0
}

proof fn nothing_above(employers: [List<Offer>], cap: Int, highest: Int) {
  require cap >= 1
  require every offers in employers {
    every offer in offers { offer.salary <= highest }
  }

  claim employers.sum(offers => own_parts_up_to(offers, cap, highest))
    == exact_weight(employers, cap) * parts()

  sum_scaled(
    employers,
    parts(),
    offers => min(offers.size, cap),
    offers => own_parts_up_to(offers, cap, highest),
  )
}

spec fn employer_of(own: [Offer]) -> Int { own.first()?.employer else 0 }

// Whether there's one list for each employer, with just that employer's offers.
spec fn is_split(offers: [Offer], employers: [List<Offer>]) -> Bool {
  is_permutation(employers.map(own => employer_of(own)), employers_in(offers))
    and every own in employers {
      own.size >= 1 and own == offers.filter(offer => offer.employer == employer_of(own))
    }
}

proof fn same_weight(offers: [Offer], employers: [List<Offer>], cap: Int) {
  require is_split(offers, employers)
  claim exact_weight(employers, cap) == weight_of(offers, cap)

  numbers = employers.map(own => employer_of(own))
  permutation_sum(numbers, employers_in(offers), employer => min(count_from(offers, employer), cap))
  sum_same(
    employers,
    own => min(own.size, cap),
    own => min(count_from(offers, employer_of(own)), cap),
  )
}

proof fn same_squares(offers: [Offer], employers: [List<Offer>], cap: Int) {
  require is_split(offers, employers)
  claim exact_squares(employers, cap) == squared_weights(offers, cap)

  permutation_sum(
    employers.map(own => employer_of(own)),
    employers_in(offers),
    employer => square(min(count_from(offers, employer), cap)),
  )
  sum_same(
    employers,
    own => square(min(own.size, cap)),
    own => square(min(count_from(offers, employer_of(own)), cap)),
  )
}

proof fn same_counts(offers: [Offer], employers: [List<Offer>], cap: Int) {
  require is_split(offers, employers)
  claim if employers.all(own => own.size <= cap) {
    employers_in(offers).all(employer => count_from(offers, employer) <= cap)
  }
}

proof fn same_parts(offers: [Offer], employers: [List<Offer>], cap: Int, salary: Int) {
  require is_split(offers, employers)
  claim parts_up_to(employers, cap, salary) == parts_paying(offers, cap, salary)

  numbers = employers.map(own => employer_of(own))
  permutation_sum(
    numbers,
    employers_in(offers),
    employer => parts_from(offers, employer, cap, salary),
  )
  prove every own in employers {
    own_parts_up_to(own, cap, salary) == parts_from(offers, employer_of(own), cap, salary)
  } by {
    same_own_parts(offers, employer_of(own), cap, salary)
  }
}

proof fn same_own_parts(offers: [Offer], employer: Int, cap: Int, salary: Int) {
  claim own_parts_up_to(offers.filter(offer => offer.employer == employer), cap, salary)
    == parts_from(offers, employer, cap, salary)
}

proof fn same_percentile(
  offers: [Offer],
  employers: [List<Offer>],
  cap: Int,
  percent: Int,
  salary: Int,
) {
  require is_split(offers, employers), is_percentile(employers, cap, percent, salary)
  claim is_quantile(offers, cap, percent, salary)

  same_weight(offers, employers, cap)
  same_parts(offers, employers, cap, salary)
}

proof fn same_margin(
  offers: [Offer],
  employers: [List<Offer>],
  cap: Int,
  spread: Int,
  low: Salary,
  high: Salary,
) {
  require is_split(offers, employers)
  require is_spread(spread, exact_weight(employers, cap), exact_squares(employers, cap))
  require is_percentile(employers, cap, 50 + spread, high)
  require if spread == 50 {
    is_lowest(offers, low)
  } else {
    is_percentile(employers, cap, 50 - spread, low)
  }

  claim is_margin_of(offers, cap, (high - low).ceil_div(2))

  same_weight(offers, employers, cap)
  same_squares(offers, employers, cap)

  // Each end is a percentile, except that the one at 0% is just the lowest salary.
  same_percentile(offers, employers, cap, 50 + spread, high)
  if spread < 50 { same_percentile(offers, employers, cap, 50 - spread, low) }
  prove are_margin_ends(offers, cap, spread, low, high)
}

// The order of the offers makes no difference to a range.
pub proof fn order_is_ignored(a: [Offer], b: [Offer], range: Range, method: Method) {
  require is_permutation(a, b)
  claim range.describes(a, method) == range.describes(b, method)

  same_employers(a, b)
  same_totals(a, b, range.cap + 1, range.lower)
  same_totals(a, b, range.cap, range.lower)
  same_totals(a, b, range.cap, range.lower - 1)
  same_totals(a, b, range.cap, range.middle)
  same_totals(a, b, range.cap, range.middle - 1)
  same_totals(a, b, range.cap, range.upper)
  same_totals(a, b, range.cap, range.upper - 1)
  if range.margin is some(margin) { margin_ignores_order(a, b, range.cap, margin) }
}

proof fn margin_ignores_order(a: [Offer], b: [Offer], cap: Int, margin: Int) {
  require is_permutation(a, b)
  claim is_margin_of(a, cap, margin) == is_margin_of(b, cap, margin)

  prove every spread: Int, low: Int, high: Int {
    are_margin_ends(a, cap, spread, low, high) == are_margin_ends(b, cap, spread, low, high)
  } by {
    squares_ignore_order(a, b, cap)
    same_totals(a, b, cap, low)
    same_totals(a, b, cap, low - 1)
    same_totals(a, b, cap, high)
    same_totals(a, b, cap, high - 1)
  }
}

proof fn squares_ignore_order(a: [Offer], b: [Offer], cap: Int) {
  require is_permutation(a, b)
  claim squared_weights(a, cap) == squared_weights(b, cap)

  same_employers(a, b)
  prove every employer in employers_in(a) { count_from(a, employer) == count_from(b, employer) }
  permutation_sum(
    employers_in(a),
    employers_in(b),
    employer => square(min(count_from(b, employer), cap)),
  )
}

pub proof fn same_employers(a: [Offer], b: [Offer]) {
  require is_permutation(a, b)
  claim is_permutation(employers_in(a), employers_in(b))
  claim employers_in(a).size == employers_in(b).size

  distinct_ignores_order(a.map(offer => offer.employer), b.map(offer => offer.employer))
}

proof fn same_totals(a: [Offer], b: [Offer], cap: Int, salary: Int) {
  require is_permutation(a, b)
  claim weight_of(a, cap) == weight_of(b, cap)
  claim parts_paying(a, cap, salary) == parts_paying(b, cap, salary)

  same_employers(a, b)
  prove every employer in employers_in(a) {
    count_from(a, employer) == count_from(b, employer)
      and parts_from(a, employer, cap, salary) == parts_from(b, employer, cap, salary)
  }

  permutation_sum(employers_in(a), employers_in(b), employer => min(count_from(b, employer), cap))
  permutation_sum(
    employers_in(a),
    employers_in(b),
    employer => parts_from(b, employer, cap, salary),
  )
}

pub proof fn weight_is_capped(range: Range, offers: [Offer], method: Method) {
  require range.describes(offers, method)
  claim range.weight == counting.capped_size(offers.map(offer => offer.employer), range.cap)

  numbers = offers.map(offer => offer.employer)
  prove every employer in employers_in(offers) {
    count_from(offers, employer) == numbers.count_of(employer)
  }
}

// Of all the ways to share out a weight, equal shares have the least total of squares.
proof fn even_squares_are_least(items: [Int], weight: fn(Int) -> Int) {
  claim square(items.sum(weight)) <= items.size * items.sum(item => square(weight(item)))

  last = items.last() else return
  earlier = items[..items.size - 1]
  even_squares_are_least(earlier, weight)
  products_are_under_squares(earlier, weight, weight(last))
}

proof fn products_are_under_squares(items: [Int], weight: fn(Int) -> Int, other: Int) {
  claim 2 * other * items.sum(weight)
    <= items.sum(item => square(weight(item))) + items.size * square(other)

  last = items.last() else return
  products_are_under_squares(items[..items.size - 1], weight, other)
  prove square(weight(last) - other) >= 0
}

proof fn even_spread_is_least(offers: [Offer], cap: Int, even: Int, spread: Int) {
  require is_even_spread(even, employers_in(offers).size)
  claim if is_spread(spread, weight_of(offers, cap), squared_weights(offers, cap)) {
    even <= spread
  }

  even_squares_are_least(employers_in(offers), employer => min(count_from(offers, employer), cap))
  spreads_are_in_order(
    even,
    spread,
    employers_in(offers).size,
    weight_of(offers, cap),
    squared_weights(offers, cap),
  )
}

proof fn spreads_are_in_order(even: Int, spread: Int, count: Int, weight: Int, squares: Int) {
  require count >= 0, square(weight) <= count * squares, is_even_spread(even, count)
  claim if is_spread(spread, weight, squares) { even <= spread }

  if is_spread(spread, weight, squares) and spread < even { prove spread * spread * count < 10_000 }
}

proof fn higher_has_more(offers: [Offer], cap: Int, low: Int, high: Int) {
  require cap >= 1
  claim if low <= high {
    parts_paying(offers, cap, low) <= parts_paying(offers, cap, high)
  }

  if low <= high {
    sum_le(
      employers_in(offers),
      employer => parts_from(offers, employer, cap, low),
      employer => parts_from(offers, employer, cap, high),
    )
  }
}

proof fn ends_move_apart(
  offers: [Offer],
  cap: Int,
  spread: Int,
  low: Int,
  high: Int,
  wider: Int,
  below: Int,
  above: Int,
) {
  require cap >= 1, weight_of(offers, cap) >= 1, are_ends(offers, cap, spread, low, high)
  claim if spread <= wider <= 50 and are_ends(offers, cap, wider, below, above) {
    below <= low and high <= above
  }

  higher_has_more(offers, cap, above, high - 1)
  higher_has_more(offers, cap, low, below - 1)
  if is_lowest(offers, below) { prove parts_paying(offers, cap, below - 1) == 0 }
}
