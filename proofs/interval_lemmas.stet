part of outward

spec fn is_in_range(x: F32) -> Bool {
  -65_504.0 <= x <= 65_504.0 or x == F32.infinity() or x == -F32.infinity()
}

proof fn sums_keep_order(a: F32, b: F32, c: F32, d: F32) {
  require is_in_range(a), is_in_range(b), is_in_range(c), is_in_range(d), a <= b, c <= d
  claim not (a + c > b + d)
  claim not (a - d > b - c)
}

proof fn roots_keep_order(a: F32, b: F32) {
  require 0.0 <= a <= b
  claim a.sqrt() <= b.sqrt()
}
