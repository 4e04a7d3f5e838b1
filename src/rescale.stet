// Maps 0..=from onto 0..=to, rounding to the nearest and a half up.
pub fn rescale(n: Int, from: Int, to: Size) -> Size {
  require 0 < from and 0 <= n <= from
  claim result <= to
  claim if n == 0 { result == 0 }
  claim if n == from { result == to }

  Int((i128(n) * i128(to) + i128(from / 2)) / i128(from))
}

pub fn divide_up(n: i128, by: Int) -> i128 {
  require n >= 0 and by > 0
  claim 0 <= result and n <= result * by < n + by

  if n == 0 { 0 } else { (n - 1) / by + 1 }
}
