// Integers that never overflow.
//
// The distance tests raise 65-bit differences to the fourth power. On most maps the results still
// fit in an i128, so a number only moves to the heap when it has to.
import big

pub type Wide = small(i128) | large(big.Integer)

pub spec fn Wide.value(self) -> Int {
  match self {
    :small(n) => n
    :large(n) => n.value()
  }
}

// Returns a - b.
pub fn difference(a: Int, b: Int) -> Wide {
  claim result.value() == a - b

  :small(i128(a) - i128(b))
}

pub fn Wide.add(self, other: Wide) -> Wide {
  claim result.value() == @value() + other.value()

  if self is :small(a) and other is :small(b) and a.checked_add(b) is some(sum) {
    return :small(sum)
  }

  :large(@to_big().add(other.to_big()))
}

pub fn Wide.sub(self, other: Wide) -> Wide {
  claim result.value() == @value() - other.value()

  if self is :small(a) and other is :small(b) and a.checked_sub(b) is some(rest) {
    return :small(rest)
  }

  :large(@to_big().sub(other.to_big()))
}

pub fn Wide.mul(self, other: Wide) -> Wide {
  claim result.value() == @value() * other.value()

  if self is :small(a) and other is :small(b) {
    // Most factors fit in an Int, and then there's no overflow to test for, which is slow.
    if Int.of(a) is some(x) and Int.of(b) is some(y) { return :small(i128(x) * i128(y)) }
    if a.checked_mul(b) is some(product) { return :small(product) }
  }

  :large(@to_big().mul(other.to_big()))
}

pub fn Wide.squared(self) -> Wide {
  claim result.value() == @value() * @value()

  @mul(self)
}

pub fn Wide.is_above(self, other: Wide) -> Bool {
  claim result == (@value() > other.value())

  if self is :small(a) and other is :small(b) { return a > b }
  @to_big().compare(other.to_big()) > 0
}

// Returns -1, 0 or 1.
pub fn Wide.sign(self) -> Int {
  claim result == if @value() < 0 { -1 } else if @value() == 0 { 0 } else { 1 }

  match self {
    :small(n) => Int(n.sign())
    :large(n) => n.sign()
  }
}

// The 64-bit digits that it takes up.
pub fn Wide.limbs(self) -> Size {
  match self {
    :small(_) => 2
    :large(n) => n.magnitude.limbs.size
  }
}

// Uses the small form if the number fits in it.
pub fn from_big(n: big.Integer) -> Wide {
  claim result.value() == n.value()

  if n.to_i128() is some(small) { :small(small) } else { :large(n) }
}

fn Wide.to_big(self) -> big.Integer {
  claim result.value() == @value()

  match self {
    :small(n) => big.Integer.from_i128(n)
    :large(n) => n
  }
}

test "a product that outgrows an i128 is still exact" {
  widest = difference(Int.max_value(), Int.min_value())
  square = widest.squared()
  expect "{square.to_big()}" == "340282366920938463426481119284349108225"
  expect square.add(:small(1)).is_above(square)
  expect square.sub(square).sign() == 0
  expect widest.sub(square).sign() == -1
}
