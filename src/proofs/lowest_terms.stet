// Why each rational number has just one Ratio.

part of ratio

proof fn gcd_scales(a: Int, b: Int, k: Int) {
  require b >= 0, k > 0
  decreases b
  claim gcd(k * a, k * b) == k * gcd(a, b)

  if b > 0 { gcd_scales(b, a.floor_mod(b), k) }
}

proof fn gcd_divides(a: Int, b: Int) {
  require b > 0
  decreases b
  claim gcd(a, b) > 0
  claim a == a / gcd(a, b) * gcd(a, b) and b == b / gcd(a, b) * gcd(a, b)

  rest = a.floor_mod(b)
  if rest > 0 { gcd_divides(b, rest) }
}

proof fn gcd_cancels(a: Int, b: Int) {
  require b > 0
  claim gcd(a, b) > 0 and b / gcd(a, b) > 0
  claim (a / gcd(a, b)).sign() == a.sign() and (a != 0 or b / gcd(a, b) == 1)
  claim gcd(a / gcd(a, b), b / gcd(a, b)) == 1

  gcd_divides(a, b)
  gcd_scales(a / gcd(a, b), b / gcd(a, b), gcd(a, b))
}

pub proof fn keeps_value(top: Int, bottom: Int) {
  require bottom > 0
  claim Ratio(top, bottom).top * bottom == top * Ratio(top, bottom).bottom

  gcd_divides(top, bottom)
}

proof fn has_one_form(a: Ratio, b: Ratio) {
  require a.top * b.bottom == b.top * a.bottom
  claim a == b

  gcd_scales(a.top, a.bottom, b.bottom)
  gcd_scales(b.top, b.bottom, a.bottom)
}
