import ./account { Account }

fn numbers(text: Str) -> List<Fraction> {
  text.words().map(word => Fraction.parse(word) else panic("{word} is a number"))
}

// The two sides of a row: where an amount went, and where it came from.
data Sides { went: List<Fraction>, came: List<Fraction> }

// Gives every figure the same turn.
fn Sides.rounded_alike(self, step: Fraction) -> Sides {
  require step.sign() > 0

  var figures = @went.map(amount => Figure { slot: :delivered(""), amount, turn: :received })
    + @came.map(amount => Figure { slot: :opening(""), amount, turn: :received })
  round_together(edit figures, step)
  amounts = figures.map(figure => figure.amount)
  Sides { went: amounts[..@went.size], came: amounts[@went.size..] }
}

// Rounds a row that's written as "where it went = where it came from".
fn round(row: Str, step: Str = "1") -> Text {
  (went, came) = row.cut('=')
  size = numbers(step)[0]
  if size.sign() <= 0 { panic("a step is positive") }
  found = Sides { went: numbers(went), came: numbers(came else "") }.rounded_alike(size)
  [found.went, found.came].map(side => side.map(figure => "{figure}").join(" ")).join(" = ")
}

test "each figure goes to its nearest multiple if those add up, and a tie to the even one" {
  expect round("7.3 3.1 = 10.4") == "7 3 = 10"
  expect round("0.5 1.5 -2.5 -3.5 = -4") == "0 2 -2 -4 = -4"
  expect round("0.5 0.1 = 0.6", "1/3") == "2/3 0 = 2/3"
  expect round("=") == " = "
}

test "otherwise the figures that were nearest to halfway move" {
  expect round("1.3 1.4 1.3 = 4") == "1 2 1 = 4"
  expect round("1.7 1.6 1.7 = 5") == "2 1 2 = 5"
  expect round("0.35 0.4 0.45 0.38 0.42 = 2") == "0 0 1 0 1 = 2"
  expect round("0.4 0.4 = 0.8") == "1 0 = 1"
  expect round("0.3 0.3 = 0.6") == "0 0 = 0"
}

test "of figures that were equally near, the first moves" {
  expect round("100/3 100/3 100/3 = 100", "0.01") == "33.34 33.33 33.33 = 100"
  expect round("-100/3 -100/3 -100/3 = -100", "0.01") == "-33.34 -33.33 -33.33 = -100"
  expect round("0.5 0.5 = 1") == "1 0 = 1"
  expect round("1.5 = 1 0.5") == "1 = 1 0"
}

test "the slightest difference decides which moves" {
  hair = "0".repeat(40)
  nines = "9".repeat(40)
  expect round("0.4 0.4{hair}1 0.1{nines}9 = 1") == "0 1 0 = 1"
  expect round("0.4{hair}1 0.4{hair}3 0.1{nines}6 = 1") == "0 1 0 = 1"
}

test "of recipients that are only a hair from a multiple, the furthest moves" {
  hairs = numbers(each("1e-30 2e-30 3e-31", "1e-400 1.{"0".repeat(40)}1e-400 1e-400"))
  stock = Fraction(1, 3).sub(sum(hairs))
  all = hairs + [stock, Fraction(1, 3), Fraction(1, 3)] + numbers("0 0 0 1")
  expect account_of(all, 3, 3, 3).rounded(Fraction(1, 1))
    == account_of(numbers("0 1 0 0 0 0 0 0 0 1"), 3, 3, 3)
}

test "sides that no moves can bring together stay at their nearest multiples" {
  expect round("1.2 1.2 = 9") == "1 1 = 9"
  expect round("1.2 = 1e20") == "1 = 100000000000000000000"
}

// Small denominators make ties common. A hair is too small to show in a Move's nearness.
type Bottom = Int where 1 <= it <= 12
data Drawn { top: i8, bottom: Bottom, hairs: i8, has_hairs: Bool }
type DrawnList = List<Drawn> where it.size <= 4

fn Drawn.exact(self) -> Fraction {
  hairs = Fraction.parse("{if @has_hairs { @hairs } else { 0 }}e-30") else panic("a number")
  Fraction(@top, @bottom).add(hairs)
}

fn sum(figures: [Fraction]) -> Fraction {
  var total = Fraction.zero()
  for figure in figures { total.increase(figure) }

  total
}

fn distance(a: Fraction, b: Fraction) -> Fraction {
  if a.compare(b) < 0 { b.sub(a) } else { a.sub(b) }
}

fn Sides.all(self) -> List<Fraction> { @went + @came }

fn Sides.distance_from(self, other: Sides) -> Fraction {
  sum(List.filled_by(@all().size, at => distance(@all()[at], other.all()[at])))
}

// The multiples that are less than a step from a figure, with the even one first.
fn neighbors(figure: Fraction, step: Fraction) -> List<Fraction> {
  steps = figure.div(step) else panic("a step isn't zero")
  below = (steps.numerator.div_rem_floor(steps.denominator) else panic("it's positive")).quotient
  [below, below.add_int(1)]
    .sorted_by(count => count.magnitude.is_odd())
    .map(count => Fraction.from_big(count, Integer.from_int(1)).mul(step))
    .filter(multiple => distance(multiple, figure).compare(step) < 0)
}

fn nearest(figure: Fraction, step: Fraction) -> Fraction {
  choices = neighbors(figure, step)
  [even, odd] = choices else return choices[0]
  if distance(odd, figure).compare(distance(even, figure)) < 0 { odd } else { even }
}

fn every_rounding(figures: [Fraction], step: Fraction) -> List<List<Fraction>> {
  var all: List<List<Fraction>> = [[]]
  for figure in figures {
    all = all.flat_map(before => neighbors(figure, step).map(multiple => before + [multiple]))
  }

  all
}

test "within a turn, no rounding that adds up is nearer" (
  outs: DrawnList,
  ins: DrawnList,
  top: Bottom,
  per: Bottom,
) {
  step = Fraction(top, per)
  went = outs.map(figure => figure.exact())
  came = ins.map(figure => figure.exact())
  exact = Sides { went, came: came + [sum(went).sub(sum(came))] }
  found = exact.rounded_alike(step)

  sound = every_rounding(exact.all(), step)
    .map(all => Sides { went: all[..went.size], came: all[went.size..] })
    .filter(sides => sum(sides.went) == sum(sides.came))
  expect sound.has(found)
  expect sound.all(other => found.distance_from(exact).compare(other.distance_from(exact)) <= 0)

  // Nothing moves without need, even among ties.
  plain = exact.all().map(figure => nearest(figure, step))
  gap = distance(sum(plain[..went.size]), sum(plain[went.size..]))
  moved = List.filled_by(plain.size, at => plain[at] != found.all()[at]).count(differs => differs)
  expect Fraction.from_int(moved).mul(step) == gap

  credit = Sides { went: went.map(figure => figure.neg()), came: exact.came.map(one => one.neg()) }
  expect credit.rounded_alike(step).all() == found.all().map(figure => figure.neg())
}

// A store with no `closing` figure closes as it opened.
data Held { opening: Drawn, closing: Drawn? }
type Stores = List<Held> where it.size <= 3
type Recipients = List<Drawn> where it.size <= 2

fn by_position(figures: [Fraction]) -> Map<Text, Fraction> {
  var named = Map<Text, Fraction>()
  for at, figure in figures {
    if not figure.is_zero() { named["{at}"] = figure }
  }

  named
}

// The figures go destinations, losses, closing stock, opening stock, and what was added.
fn account_of(all: [Fraction], delivered: Size, received: Size, stores: Size) -> Account {
  Account {
    delivered: by_position(all[..delivered]),
    lost: by_position(all[delivered..received]),
    closing: by_position(all[received..received + stores]),
    opening: by_position(all[received + stores..all.size - 1]),
    added: all[all.size - 1],
  }
}

test "recipients move first, then what was added, then stock, and unchanged stock never" (
  delivered: Recipients,
  lost: Recipients,
  stores: Stores,
  top: Bottom,
  per: Bottom,
) {
  step = Fraction(top, per)
  received = delivered.size + lost.size
  went = (delivered + lost + stores.map(held => held.closing else held.opening)).map(f => f.exact())
  opening = stores.map(held => held.opening.exact())
  exact = went + opening + [sum(went).sub(sum(opening))]
  plain = exact.map(figure => nearest(figure, step))
  places = List.filled_by(exact.size, at => at)
  stock = places[received..exact.size - 1]
  unchanged = stock.filter(at => {
    store = (at - received) % stores.size
    opening[store] == went[received + store]
  })

  sound = every_rounding(exact, step).filter(all => {
    sum(all[..went.size]) == sum(all[went.size..]) and unchanged.all(at => all[at] == plain[at])
  })

  best = try sound.min_by(all => {
    moved = places.filter(at => all[at] != plain[at])
    off = sum(places.map(at => distance(all[at], exact[at])))
    (
      moved.size,
      moved.count(at => stock.has(at)),
      moved.has(exact.size - 1),
      off.to_fixed(40).pad_start(50, '0'),
      moved,
    )
  })

  sign = Fraction.from_int(each(1, -1))
  row = account_of(exact.map(figure => figure.mul(sign)), delivered.size, received, stores.size)
  expect row.rounded(step)
    == account_of(best.map(figure => figure.mul(sign)), delivered.size, received, stores.size)
}
