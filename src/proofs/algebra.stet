// The laws of arithmetic, for Ratios.

part of ratio

pub proof fn equal_by_crossing(a: Int, b: Int, c: Int, d: Int) {
  require b > 0, d > 0
  claim (Ratio(a, b) == Ratio(c, d)) == (a * d == c * b)

  keeps_value(a, b)
  keeps_value(c, d)
  x = Ratio(a, b)
  y = Ratio(c, d)
  if a * d == c * b { has_one_form(x, y) }
}

pub proof fn sum_of_quotients(a: Int, b: Int, c: Int, d: Int) {
  require b > 0, d > 0
  claim Ratio(a, b).plus(Ratio(c, d)) == Ratio(a * d + c * b, b * d)

  keeps_value(a, b)
  keeps_value(c, d)
  x = Ratio(a, b)
  y = Ratio(c, d)
  equal_by_crossing(x.top * y.bottom + y.top * x.bottom, x.bottom * y.bottom, a * d + c * b, b * d)
}

pub proof fn product_of_quotients(a: Int, b: Int, c: Int, d: Int) {
  require b > 0, d > 0
  claim Ratio(a, b).times(Ratio(c, d)) == Ratio(a * c, b * d)

  keeps_value(a, b)
  keeps_value(c, d)
  x = Ratio(a, b)
  y = Ratio(c, d)
  equal_by_crossing(x.top * y.top, x.bottom * y.bottom, a * c, b * d)
}

pub proof fn tops_add(a: Int, b: Int, bottom: Int) {
  require bottom > 0
  claim Ratio(a, bottom).plus(Ratio(b, bottom)) == Ratio(a + b, bottom)

  sum_of_quotients(a, bottom, b, bottom)
  equal_by_crossing(a * bottom + b * bottom, bottom * bottom, a + b, bottom)
}

pub proof fn identities(a: Ratio) {
  claim a.plus(of(0)) == a and of(0).plus(a) == a
  claim a.times(of(1)) == a and of(1).times(a) == a
  claim a.times(of(0)) == of(0) and of(0).times(a) == of(0)

  is_its_own_quotient(a)
  sum_of_quotients(a.top, a.bottom, 0, 1)
  sum_of_quotients(0, 1, a.top, a.bottom)
  product_of_quotients(a.top, a.bottom, 1, 1)
  product_of_quotients(1, 1, a.top, a.bottom)
  product_of_quotients(a.top, a.bottom, 0, 1)
  product_of_quotients(0, 1, a.top, a.bottom)
}

pub proof fn times_regroups(a: Ratio, b: Ratio, c: Ratio) {
  claim a.times(b).times(c) == a.times(b.times(c))

  is_its_own_quotient(a)
  is_its_own_quotient(c)
  product_of_quotients(a.top * b.top, a.bottom * b.bottom, c.top, c.bottom)
  product_of_quotients(a.top, a.bottom, b.top * c.top, b.bottom * c.bottom)
}

proof fn is_its_own_quotient(a: Ratio) { claim Ratio(a.top, a.bottom) == a }

pub proof fn sign_of_sum(a: Ratio, b: Ratio) {
  about a.plus(b)
  claim if a.top == 0 { a.plus(b) == b }
  claim if b.top == 0 { a.plus(b) == a }
  claim if a.top > 0 and b.top > 0 { a.plus(b).top > 0 }

  identities(a)
  identities(b)
}
