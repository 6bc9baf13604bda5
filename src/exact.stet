// A load's exact moment. Each tank has a denominator of its own, so their sum can be any size.
import big { Integer }
import ./amount { Weight }
import ./polygon { Balance, Point, encloses, index_before, touches, winding, winding_step }

pub data Exact { weight: Weight, numerator: Integer, denominator: Integer }

pub spec fn Exact.balance(self) -> Balance {
  Balance { weight: @weight, numerator: @numerator.value(), denominator: @denominator.value() }
}

pub fn Exact.new(weight: Weight, numerator: i128, denominator: Int = 1) -> Exact {
  Exact {
    weight,
    numerator: Integer.from_i128(numerator),
    denominator: Integer.from_int(denominator),
  }
}

// Returns none if the two are too heavy together.
pub fn Exact.plus(self, other: Exact) -> Exact? {
  claim if result is some(sum) { @balance().plus(other.balance()) == sum.balance() }

  Exact {
    weight: try Weight.of(@weight + other.weight),
    numerator: @numerator.mul(other.denominator).add(other.numerator.mul(@denominator)),
    denominator: @denominator.mul(other.denominator),
  }
}

// The center of gravity, to the nearest micrometer.
pub fn Exact.arm(self) -> i128 {
  require @weight > 0

  rounded = @numerator.div_rounded(@denominator.mul_int(@weight), :half_even)
  rounded?.to_i128() else panic("a load's whole moment fits in 128 bits")
}

// The same as `polygon.contains`, which packing needs to be quick.
pub fn Exact.is_within(self, vertices: [Point]) -> Bool {
  claim result == encloses(vertices, @balance())

  var total = 0, is_touching = false
  for at, to in vertices {
    invariant total == winding(vertices, at, @balance())
    invariant is_touching == touches(vertices, at, @balance())

    from = vertices[index_before(at, vertices.size)]
    if @weight < min(from.weight, to.weight) or @weight > max(from.weight, to.weight) { continue }
    lean = @side(from, to).sign()
    (forward, aft) = (min(from.arm, to.arm), max(from.arm, to.arm))
    if lean == 0 and @beyond(aft).sign() <= 0 <= @beyond(forward).sign() { is_touching = true }
    total += winding_step(from, to, @weight, lean)
  }

  is_touching or total > 0
}

// True only if a load stays on one side of an edge's line while its weight and its moment run
// straight to those of `end`. Its `side` is then a parabola, which is a weighted mean of the three
// numbers here.
pub fn Exact.keeps_side(self, end: Exact, from: Point, to: Point) -> Bool {
  require @denominator == end.denominator

  (first, last) = (@side(from, to), end.side(from, to))
  length = @weight - end.weight
  sag = @denominator.mul_int(to.arm - from.arm).mul_int(length).mul_int(length)
  first.sign() == last.sign() == first.add(last).sub(sag).sign()
}

fn Exact.side(self, from: Point, to: Point) -> Integer {
  claim result.value() == @balance().side(from, to)

  along = @denominator.mul_int(@weight).mul_int(@weight - from.weight).mul_int(to.arm - from.arm)
  along.sub(@beyond(from.arm).mul_int(to.weight - from.weight))
}

fn Exact.beyond(self, arm: Int) -> Integer {
  claim result.value() == @balance().beyond(arm)

  @numerator.sub(@denominator.mul_int(@weight).mul_int(arm))
}
