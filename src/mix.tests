type Weight = Int where 5 <= it <= 5_000

// Each pair is a middle salary and a weight.
fn basket_job(base: (Salary, Weight), current: (Salary, Weight)) -> BasketJob {
  job = Group { occupation: "nurse", region: "perth" }
  BasketJob { job, base: flat_range(base.0, base.1), current: flat_range(current.0, current.1) }
}

fn flat_range(pay: Salary, weight: Weight) -> Range {
  Range {
    lower: pay,
    middle: pay,
    upper: pay,
    employers: 5,
    advertisements: weight,
    cap: weight / 5,
    weight,
  }
}

test "every job can get a rise while the average falls" {
  nurses = basket_job((100_000, 30), (104_000, 10))
  carers = basket_job((60_000, 10), (62_000, 30))
  change = compare([nurses, carers])
  expect (change.base_pay, change.pay_at_base_mix, change.current_pay) == (90_000, 93_500, 72_500)
  expect (change.from_pay(), change.from_mix(), change.total()) == (3_500, -21_000, -17_500)
}

test "a change of mix alone is no change in pay" (jobs: List<(Salary, Weight, Weight)>) {
  if jobs.is_empty() { return }
  change = compare(jobs.map(((pay, before, after)) => basket_job((pay, before), (pay, after))))
  expect change.from_pay() == 0 and change.from_mix() == change.total()
}

test "a change of pay alone is no change in mix" (jobs: List<(Salary, Salary, Weight)>) {
  if jobs.is_empty() { return }
  change =
    compare(jobs.map(((before, after, weight)) => basket_job((before, weight), (after, weight))))
  expect change.from_mix() == 0 and change.from_pay() == change.total()
}

test "each average is to the nearest dollar, and a half goes up" {
  (weight, extra) = each((5, 1), (6, 0), (9, 0))
  low = basket_job((60_000, weight), (70_000, 5))
  change = compare([low, basket_job((60_001, 5), (70_001, 10))])
  expect change.base_pay == 60_000 + extra and change.pay_at_base_mix == 70_000 + extra
  expect change.current_pay == 70_001
}
