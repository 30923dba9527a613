// Turns advertised pay into a salary that can be compared with others.
import json { Json }

// A full-time year is 52 weeks, each of five days and 38 hours.
pub table Period | in_year: Int {
  hour           | 1_976
  day            | 260
  week           | 52
  fortnight      | 26
  month          | 12
  year           | 1
}

pub type Dollars = Decimal(2)

// What a row can hold, which takes in older advertisements. limits.stet says what may be sent.
pub type Amount = Dollars where 1 <= it <= 10_000_000

// One amount, or a band from `from` to `to`.
pub data Pay is Json { from: Amount, to: Amount? = none, per: Period } where from <= (to else from)

// Whole dollars for a full-time year. The limit leaves room for the largest Amount, paid hourly.
pub type Salary = Int where 1 <= it <= 20_000_000_000

// Whether `dollars` is the whole number nearest to `total / count`. A half goes up.
pub spec fn is_nearest(dollars: Int, total: Int, count: Int) -> Bool {
  -count <= 2 * (total - dollars * count) < count
}

// The middle of the band, to the nearest dollar.
pub fn Pay.salary(self) -> Salary {
  claim is_nearest(result, (@from.units + (@to else @from).units) * @per.in_year, 2 * 100)

  half_cents = (@from.units + (@to else @from).units) * @per.in_year
  (half_cents + 100) / 200
}

expect Pay { from: 90_000, per: :year }.salary() == 90_000
expect Pay { from: 90_000, to: 100_001, per: :year }.salary() == 95_001
expect Pay { from: 45.10, per: :hour }.salary() == 89_118
expect Pay { from: 600, to: 700, per: :day }.salary() == 169_000
expect Pay { from: 1_500, per: :week }.salary() == 78_000
expect Pay { from: 3_000, per: :fortnight }.salary() == 78_000
expect Pay { from: 6_500, per: :month }.salary() == 78_000
expect Pay { from: 10_000_000, per: :hour }.salary() == 19_760_000_000
