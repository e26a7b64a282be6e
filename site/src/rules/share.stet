// A share is kept as a fraction until it's written. As a float, 23 of 40 falls just short of 57.5%,
// and would round down.

pub data Share { part: Int, whole: Int } where part >= 0 and whole > 0

// The nearest whole number of `steps`, as 100 gives a percentage. An exact half goes up.
pub fn Share.rounded(self, steps: Size) -> Int {
  claim (2 * result - 1) * @whole <= 2 * @part * steps < (2 * result + 1) * @whole

  (2 * @part * steps + @whole) / (2 * @whole)
}

// This is for statistics and drawing, and not for writing.
pub fn Share.to_float(self) -> F64 {
  claim (result * F64(@whole) - F64(@part)).abs() <= F64(@part) * 1e-12 + 1e-12

  F64(@part) / F64(@whole)
}
