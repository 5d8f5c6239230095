// Exact arithmetic on whole numbers of any size, for what `big` doesn't have.
import big { Integer }

pub const zero = Integer.from_int(0)

pub type Positive = Integer where it.compare(zero) > 0
pub type Natural = Integer where it.compare(zero) >= 0

pub fn at_least(a: Integer, b: Integer) -> Bool {
  claim result == (a.value() >= b.value())

  a.compare(b) >= 0
}

pub fn larger(a: Integer, b: Integer) -> Integer {
  claim result.value() == max(a.value(), b.value())

  if at_least(a, b) { a } else { b }
}

pub fn smaller(a: Integer, b: Integer) -> Integer {
  claim result.value() == min(a.value(), b.value())

  if at_least(a, b) { b } else { a }
}

pub fn divide(dividend: Integer, divisor: Positive, rounding: Round) -> Integer {
  claim big.is_rounded_quotient(result.value(), dividend.value(), divisor.value(), rounding)

  dividend.div_rounded(divisor, rounding) else never
}

// The polynomial cubed·t³ + squared·t² + linear·t, which rises with t.
pub data Cubic { cubed: Natural = zero, squared: Natural = zero, linear: Natural = zero }
  where not (cubed.is_zero() and squared.is_zero() and linear.is_zero())

pub spec fn Cubic.spec_at(self, t: Int) -> Int {
  @cubed.value() * t * t * t + @squared.value() * t * t + @linear.value() * t
}

fn Cubic.at(self, t: Integer) -> Integer {
  claim result.value() == @spec_at(t.value())

  @cubed.mul(t).add(@squared).mul(t).add(@linear).mul(t)
}

// Solves for the t at which the polynomial equals `target`, and rounds it up.
pub fn Cubic.solve(self, target: Positive) -> Positive {
  claim @spec_at(result.value() - 1) < target.value() <= @spec_at(result.value())

  var low = zero, high: Integer = target
  while at_least(high, low.add_int(2)) {
    invariant 0 <= low.value() < high.value()
    invariant @spec_at(low.value()) < target.value() <= @spec_at(high.value())
    decreases high.value() - low.value()

    middle = low.add(high).shr(1)
    if at_least(@at(middle), target) { high = middle } else { low = middle }
  }

  high
}

pub proof fn cancel(x: Int, y: Int, factor: Int) {
  require factor > 0, x * factor <= y * factor
  claim x <= y
}

pub proof fn squares_keep_order(x: Int, y: Int) {
  require x >= 0, y >= 0
  claim (x < y) == (x * x < y * y), (x <= y) == (x * x <= y * y)
}

pub proof fn scaling_keeps_order(x: Int, y: Int, factor: Int) {
  require factor > 0
  claim (x < y) == (x * factor < y * factor)
}
