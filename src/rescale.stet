// Maps 0..=from onto 0..=to, rounding to the nearest and a half up.
pub fn rescale(n: Int, from: Int, to: Size) -> Size {
  require 0 < from and 0 <= n <= from
  claim result <= to
  claim if n == 0 { result == 0 }
  claim if n == from { result == to }

  Int((i128(n) * i128(to) + i128(from / 2)) / i128(from))
}

// Maps 0..=from onto 0..=to, rounding up.
pub fn rescale_up(n: Int, from: Int, to: i128) -> i128 {
  require 0 < from and 0 <= n <= from and 0 <= to
  claim 0 <= result <= to and n * to <= result * from < n * to + from

  to.mul_div(n, from, :ceiling) else never
}
