// The laws of arithmetic, for Ratios.

part of ratio

pub proof fn equal_by_crossing(a: Int, b: Int, c: Int, d: Int) {
  require b > 0, d > 0
  claim (Ratio(a, b) == Ratio(c, d)) == (a * d == c * b)

  keeps_value(a, b)
  x = Ratio(a, b)
  y = Ratio(c, d)
  if a * d == c * b { has_one_form(x, y) }
}

pub proof fn sum_of_quotients(a: Int, b: Int, c: Int, d: Int) {
  require b > 0, d > 0
  claim Ratio(a, b).plus(Ratio(c, d)) == Ratio(a * d + c * b, b * d)

  keeps_value(a, b)
  x = Ratio(a, b)
  y = Ratio(c, d)
  equal_by_crossing(x.top * y.bottom + y.top * x.bottom, x.bottom * y.bottom, a * d + c * b, b * d)
}

pub proof fn product_of_quotients(a: Int, b: Int, c: Int, d: Int) {
  require b > 0, d > 0
  claim Ratio(a, b).times(Ratio(c, d)) == Ratio(a * c, b * d)

  keeps_value(a, b)
  x = Ratio(a, b)
  y = Ratio(c, d)
  equal_by_crossing(x.top * y.top, x.bottom * y.bottom, a * c, b * d)
}

pub proof fn tops_add(a: Int, b: Int, bottom: Int) {
  require bottom > 0
  claim Ratio(a, bottom).plus(Ratio(b, bottom)) == Ratio(a + b, bottom)

  sum_of_quotients(a, bottom, b, bottom)
  equal_by_crossing(a * bottom + b * bottom, bottom * bottom, a + b, bottom)
}

pub proof fn identities(a: Ratio) {
  claim a.plus(of(0)) == a and of(0).plus(a) == a
  claim a.times(of(1)) == a and of(1).times(a) == a
  claim a.times(of(0)) == of(0) and of(0).times(a) == of(0)
}

pub proof fn times_regroups(a: Ratio, b: Ratio, c: Ratio) {
  claim a.times(b).times(c) == a.times(b.times(c))

  is_its_own_quotient(a)
  product_of_quotients(a.top * b.top, a.bottom * b.bottom, c.top, c.bottom)
  product_of_quotients(a.top, a.bottom, b.top * c.top, b.bottom * c.bottom)
}

pub proof fn is_its_own_quotient(a: Ratio) { claim Ratio(a.top, a.bottom) == a }

pub proof fn sign_of_sum(a: Ratio, b: Ratio) {
  about a.plus(b)
  claim if a.top == 0 { a.plus(b) == b }
  claim if b.top == 0 { a.plus(b) == a }
  claim if a.top > 0 and b.top > 0 { a.plus(b).top > 0 }
}

pub proof fn sign_of_product(a: Ratio, b: Ratio) {
  about a.times(b)
  claim if a.top == 0 or b.top == 0 { a.times(b) == of(0) }
  claim if a.top > 0 { a.times(b).top.sign() == b.top.sign() }
  claim if b.top > 0 { a.times(b).top.sign() == a.top.sign() }
}

pub proof fn commutes(a: Ratio, b: Ratio) {
  claim a.plus(b) == b.plus(a) and a.times(b) == b.times(a)
}

pub proof fn plus_regroups(a: Ratio, b: Ratio, c: Ratio) {
  claim a.plus(b).plus(c) == a.plus(b.plus(c))

  is_its_own_quotient(c)
  sum_of_quotients(a.top * b.bottom + b.top * a.bottom, a.bottom * b.bottom, c.top, c.bottom)
  sum_of_quotients(a.top, a.bottom, b.top * c.bottom + c.top * b.bottom, b.bottom * c.bottom)
}

pub proof fn pairs_regroup(a: Ratio, b: Ratio, c: Ratio, d: Ratio) {
  claim a.plus(b).plus(c.plus(d)) == a.plus(c).plus(b.plus(d))

  plus_regroups(b, c, d)
  plus_regroups(c, b, d)
}

pub proof fn distributes(a: Ratio, b: Ratio, c: Ratio) {
  claim a.times(b.plus(c)) == a.times(b).plus(a.times(c))
  claim b.plus(c).times(a) == b.times(a).plus(c.times(a))

  is_its_own_quotient(a)
  spec top = b.top * c.bottom + c.top * b.bottom
  product_of_quotients(a.top, a.bottom, top, b.bottom * c.bottom)
  sum_of_quotients(a.top * b.top, a.bottom * b.bottom, a.top * c.top, a.bottom * c.bottom)
  equal_by_crossing(
    a.top * top,
    a.bottom * (b.bottom * c.bottom),
    a.top * b.top * (a.bottom * c.bottom) + a.top * c.top * (a.bottom * b.bottom),
    a.bottom * b.bottom * (a.bottom * c.bottom),
  )
}

pub proof fn negation_cancels(a: Ratio) {
  claim a.minus(a) == of(0) and a.negated().top.sign() == -a.top.sign()

  is_its_own_quotient(a)
  product_of_quotients(a.top, a.bottom, -1, 1)
  tops_add(a.top, -a.top, a.bottom)
}

pub proof fn plus_cancels(a: Ratio, b: Ratio, c: Ratio) {
  claim if a.plus(b) == a.plus(c) { b == c }

  plus_regroups(b, a, a.negated())
  plus_regroups(c, a, a.negated())
  negation_cancels(a)
}

pub proof fn factors_swap(a: Ratio, b: Ratio, c: Ratio) {
  claim a.times(b).times(c) == a.times(c).times(b)

  times_regroups(a, b, c)
  times_regroups(a, c, b)
}

pub proof fn times_cancels(a: Ratio, b: Ratio, factor: Ratio) {
  require factor.top > 0
  claim if a.times(factor) == b.times(factor) { a == b }

  spec inverse = Ratio(factor.bottom, factor.top)
  is_its_own_quotient(factor)
  product_of_quotients(factor.top, factor.bottom, factor.bottom, factor.top)
  equal_by_crossing(factor.top * factor.bottom, factor.bottom * factor.top, 1, 1)
  times_regroups(a, factor, inverse)
  times_regroups(b, factor, inverse)
  identities(a)
  identities(b)
}

pub proof fn difference_undoes(a: Ratio, b: Ratio) {
  claim a.minus(b).plus(b) == a and (a.minus(b).top == 0) == (a == b)

  plus_regroups(a, b.negated(), b)
  negation_cancels(b)
}

pub proof fn order_is_total(a: Ratio, b: Ratio, c: Ratio) {
  claim a.minus(b).plus(b.minus(c)) == a.minus(c)
  claim a.minus(b).top.sign() == -b.minus(a).top.sign()

  plus_regroups(a.minus(b), b, c.negated())
  plus_regroups(a.minus(b), b, a.negated())
  difference_undoes(a, b)
  negation_cancels(a)
  plus_cancels(a.minus(b), b.minus(a), a.minus(b).negated())
}

// The least of zero and the items' values.
pub spec fn floor_of(names: [Text], f: fn(Text) -> Ratio) -> Ratio {
  last = names.last() else return of(0)
  before = floor_of(names[..names.size - 1], f)
  if f(last).minus(before).top < 0 { f(last) } else { before }
}

pub proof fn floor_is_least(names: [Text], f: fn(Text) -> Ratio) {
  claim floor_of(names, f).top == 0
    or (floor_of(names, f).top < 0 and any name in names { f(name) == floor_of(names, f) })
  claim every name in names { f(name).minus(floor_of(names, f)).top >= 0 }

  if names.last() is some(last) {
    spec earlier = names[..names.size - 1]
    spec before = floor_of(earlier, f)
    floor_is_least(earlier, f)
    order_is_total(before, f(last), before)
    prove every name in earlier {
      f(name).minus(before).plus(before.minus(f(last))) == f(name).minus(f(last))
    } by {
      order_is_total(f(name), before, f(last))
    }
  }
}
