type Employers = Int where 5 <= it <= 5_000

// Each pair is a middle salary and a count of employers.
fn basket_job(base: (Salary, Employers), current: (Salary, Employers)) -> BasketJob {
  job = Group { occupation: "nurse", region: "perth" }
  BasketJob { job, base: flat_range(base.0, base.1), current: flat_range(current.0, current.1) }
}

fn flat_range(pay: Salary, employers: Employers) -> Range {
  Range {
    lower: pay,
    middle: pay,
    upper: pay,
    employers,
    advertisements: 5_000,
    cap: 1_000,
    weight: 5_000,
    margin: 0,
  }
}

test "every job can get a rise while the average falls" {
  nurses = basket_job((100_000, 30), (104_000, 10))
  carers = basket_job((60_000, 10), (62_000, 30))
  change = compare([nurses, carers])
  expect (change.base_pay, change.pay_at_base_mix, change.current_pay) == (90_000, 93_500, 72_500)
  expect (change.from_pay(), change.from_mix(), change.total()) == (3_500, -21_000, -17_500)
}

test "a change of mix alone is no change in pay" (jobs: List<(Salary, Employers, Employers)>) {
  if jobs.is_empty() { return }
  change = compare(jobs.map(((pay, before, after)) => basket_job((pay, before), (pay, after))))
  expect change.from_pay() == 0 and change.from_mix() == change.total()
}

test "a change of pay alone is no change in mix" (jobs: List<(Salary, Salary, Employers)>) {
  if jobs.is_empty() { return }
  change =
    compare(jobs.map(((before, after, count)) => basket_job((before, count), (after, count))))
  expect change.from_mix() == 0 and change.from_pay() == change.total()
}

test "each average is to the nearest dollar, and a half goes up" {
  (count, extra) = each((5, 1), (6, 0), (9, 0))
  low = basket_job((60_000, count), (70_000, 5))
  change = compare([low, basket_job((60_001, 5), (70_001, 10))])
  expect change.base_pay == 60_000 + extra and change.pay_at_base_mix == 70_000 + extra
  expect change.current_pay == 70_001
}

fn with_margins(job: BasketJob, base: Margin, current: Margin) -> BasketJob {
  BasketJob {
    ..job,
    base: Range { ..job.base, margin: base },
    current: Range { ..job.current, margin: current },
  }
}

test "both years' margins count in the base year's mix" {
  nurses = with_margins(basket_job((100_000, 30), (104_000, 10)), 1_000, 2_000)
  carers = with_margins(basket_job((60_000, 10), (62_000, 500)), 2_000, 0)

  // The squares of 30,000, 60,000 and 20,000 add up to that of 70,000.
  expect compare([nurses, carers]).margin == 70_000 / 40
}

test "a margin that's barely over a whole dollar is rounded up" {
  // The largest margin that older pay allows. A float would lose the square of 1 beside its square.
  (top, job) = (10_000_000_000, basket_job((60_000, 5_000), (60_000, 5_000)))
  expect compare([with_margins(job, top, 0)]).margin == top
  expect compare([with_margins(job, top, 1)]).margin == top + 1
  expect compare([with_margins(job, 0, 0)]).margin == 0
}

test "a change is clear only if it's larger than its margin" {
  directions = [-501, -500, 0, 500, 501].map(rise => {
    job = basket_job((60_000, 5), (60_000 + rise, 5))
    compare([with_margins(job, 300, 400)]).direction()?.name else "none"
  })

  expect directions == ["fell", "no_clear_change", "no_clear_change", "no_clear_change", "rose"]
}
