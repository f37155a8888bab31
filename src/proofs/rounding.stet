// Why a stroke has the machine's width, though it's worked out in floats and then rounded. These
// lemmas turn each fact into one about whole numbers, which is all that the other proofs use.

part of swath

spec fn is_a_way(x: Int, y: Int) -> Bool {
  x.abs() <= 200_000_000_000 and y.abs() <= 200_000_000_000 and (x != 0 or y != 0)
}

// Whether (p, q) is (a, b) to the nearest millimetre, and both are within the widest machine.
spec fn is_rounded(a: F64, b: F64, p: Int, q: Int) -> Bool {
  a.abs() <= 500_001.0
    and b.abs() <= 500_001.0
    and -600_000 <= p <= 600_000
    and -600_000 <= q <= 600_000
    and (F64(p) - a).abs() <= 0.501
    and (F64(q) - b).abs() <= 0.501
}

// Before it's rounded, the way to the tip is half the width, and square to the way ahead.
proof fn exact_tip(x: Int, y: Int, width: Length) {
  require is_a_way(x, y)

  spec length = (F64(x) * F64(x) + F64(y) * F64(y)).sqrt()
  spec scale = F64(width) / (2.0 * length)
  spec (a, b) = (F64(-y) * scale, F64(x) * scale)
  claim a.abs() <= 500_001.0 and b.abs() <= 500_001.0
  claim ((a * a + b * b) * 4.0 - F64(width) * F64(width)).abs() <= 0.01
  claim a.abs() + b.abs() <= 0.71 * F64(width)
  claim (a * F64(x) + b * F64(y)).abs() <= 0.003 * (F64(x.abs()) + F64(y.abs()))

  prove F64(x) * F64(x) + F64(y) * F64(y) >= 1.0
  prove length >= 0.99
  prove (a * F64(x) + b * F64(y)).abs() <= 0.001 * length
  prove ((a * a + b * b) * 4.0 - F64(width) * F64(width)).abs() <= 0.01
  prove a.abs() <= 500_001.0 and b.abs() <= 500_001.0
  prove a.abs() + b.abs() <= 0.71 * F64(width)
  length_is_bounded(x, y)
}

proof fn length_is_bounded(x: Int, y: Int) {
  require is_a_way(x, y)
  claim (F64(x) * F64(x) + F64(y) * F64(y)).sqrt() <= 2.0 * (F64(x.abs()) + F64(y.abs()))

  prove F64(x) * F64(x) + F64(y) * F64(y) >= 1.0
}

proof fn rounding_keeps_the_width(a: F64, b: F64, p: Int, q: Int, width: Length) {
  require is_rounded(a, b, p, q), a.abs() + b.abs() <= 0.71 * F64(width)
  require ((a * a + b * b) * 4.0 - F64(width) * F64(width)).abs() <= 0.01
  claim (4 * (p * p + q * q) - width * width).abs() <= 3 * width + 3

  square_is_close(a, F64(p))
  square_is_close(b, F64(q))
  is_not_positive(4 * (p * p + q * q) - width * width - 3 * width - 3)
  is_not_positive(width * width - 4 * (p * p + q * q) - 3 * width - 3)
}

proof fn square_is_close(a: F64, p: F64) {
  require a.abs() <= 500_001.0, p.abs() <= 600_000.0, (p - a).abs() <= 0.501
  claim (p * p - a * a).abs() <= 1.01 * a.abs() + 0.26
}

proof fn rounding_keeps_it_square(a: F64, b: F64, p: Int, q: Int, x: Int, y: Int) {
  require is_rounded(a, b, p, q), is_a_way(x, y)
  require (a * F64(x) + b * F64(y)).abs() <= 0.003 * (F64(x.abs()) + F64(y.abs()))
  claim 5 * (p * x + q * y).abs() <= 3 * (x.abs() + y.abs())

  product_is_close(a, p, x)
  product_is_close(b, q, y)
  sum_is_small(p * x, q * y, x.abs(), y.abs(), a * F64(x), b * F64(y))
}

proof fn product_is_close(a: F64, p: Int, x: Int) {
  require a.abs() <= 500_001.0, -600_000 <= p <= 600_000, (F64(p) - a).abs() <= 0.501
  require -200_000_000_000 <= x <= 200_000_000_000
  claim (F64(p * x) - a * F64(x)).abs() <= 0.502 * F64(x.abs()) + 0.001
  claim (a * F64(x)).abs() <= 600_000.0 * F64(x.abs()) + 0.001
}

proof fn sum_is_small(m: Int, n: Int, x: Int, y: Int, u: F64, v: F64) {
  require 0 <= x <= 200_000_000_000, 0 <= y <= 200_000_000_000
  require m.abs() <= 600_000 * x, n.abs() <= 600_000 * y
  require u.abs() <= 600_000.0 * F64(x) + 0.001, v.abs() <= 600_000.0 * F64(y) + 0.001
  require (F64(m) - u).abs() <= 0.502 * F64(x) + 0.001, (F64(n) - v).abs() <= 0.502 * F64(y) + 0.001
  require (u + v).abs() <= 0.003 * (F64(x) + F64(y))
  claim 5 * (m + n).abs() <= 3 * (x + y)

  is_not_positive(5 * (m + n) - 3 * (x + y))
  is_not_positive(-5 * (m + n) - 3 * (x + y))
}

proof fn is_not_positive(n: Int) {
  require -1_000_000_000_000_000_000 <= n <= 1_000_000_000_000_000_000, F64(n) < 0.5
  claim n <= 0
}
