// Adds up fractions with nothing rounded.
import big { Integer }

spec fn factorial(n: Int) -> Int {
  claim result >= 1

  if n <= 1 { 1 } else { n * factorial(n - 1) }
}

// Claims have only whole numbers, so they count a fraction in parts. One whole has so many that
// every Size divides it. No code works this number out.
pub spec fn parts() -> Int {
  opaque

  claim result >= 1

  factorial(1 << 56)
}

// `top / bottom`, in parts.
pub spec fn in_parts(top: Int, bottom: Int) -> Int {
  opaque

  claim if 1 <= bottom <= 1 << 56 { result * bottom == top * parts() }

  proof divides_factorial(bottom, 1 << 56)

  if bottom < 1 { 0 } else { top * (parts() / bottom) }
}

proof fn divides_factorial(divisor: Int, n: Int) {
  claim if 1 <= divisor <= n { factorial(n) / divisor * divisor == factorial(n) }

  if 1 <= divisor < n { divides_factorial(divisor, n - 1) }
}

spec data Parts { count: Int }

pub type Fraction { top: Integer, bottom: Integer, exact: ProofOnly<Parts> }
  claim @bottom.value() >= 1 and @exact.count * @bottom.value() == @top.value() * parts()

pub spec fn Fraction.in_parts(self) -> Int { @exact.count }

pub fn Fraction.zero() -> Fraction {
  claim result.in_parts() == 0

  Fraction {
    top: Integer.from_int(0),
    bottom: Integer.from_int(1),
    exact: proof_only(Parts { count: 0 }),
  }
}

pub fn Fraction.add(edit self, top: Int, bottom: Size) {
  require bottom >= 1
  claim @in_parts() == old @in_parts() + in_parts(top, bottom)

  @top = @top.mul_int(bottom).add(@bottom.mul_int(top))
  @bottom = @bottom.mul_int(bottom)
  @exact = proof_only(Parts { count: @exact.count + in_parts(top, bottom) })
}

pub fn Fraction.is_at_least(self, hundredths: Int) -> Bool {
  claim result == (@in_parts() * 100 >= hundredths * parts())

  proof same_side(@top.value(), @bottom.value(), @exact.count, parts(), hundredths)
  if @top.is_zero() { return hundredths <= 0 }
  @top.mul_int(100).compare(@bottom.mul_int(hundredths)) >= 0
}

// Two ways to write one fraction are on the same side of any number of hundredths.
proof fn same_side(top: Int, bottom: Int, other_top: Int, other_bottom: Int, hundredths: Int) {
  require bottom >= 1, other_bottom >= 1, other_top * bottom == top * other_bottom
  claim (top * 100 >= bottom * hundredths) == (other_top * 100 >= other_bottom * hundredths)
}
