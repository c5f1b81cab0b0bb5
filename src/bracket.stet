// Two short numbers on either side of a long fraction. They settle nearly every comparison with it,
// in a time that doesn't depend on its length.
import big
import ./wide { Wide }

// The two are one apart in this decimal place.
const places = 80

// The square of any distance on the grid has fewer digits than this before its point.
const whole_digits = 40

// They're low / scale and high / scale. A fraction that's beyond the grid needs no `high`.
pub type Bracket { low: Wide, high: Wide?, scale: Wide }
  claim @scale.value() > 0

pub spec fn Bracket.holds(self, top: Int, bottom: Int) -> Bool {
  @low.value() * bottom <= top * @scale.value()
    and if @high is some(high) { top * @scale.value() < high.value() * bottom }
}

pub fn Bracket.around(top: big.Nat, bottom: big.Nat) -> Bracket {
  claim result.holds(top.value(), bottom.value())

  ten = big.Nat.from_u64(10)
  (scale, vast) = (ten.pow(places), ten.pow(places + whole_digits))
  low = (top.mul(scale).div_rem(bottom) else panic("a fraction's bottom isn't 0")).quotient
  if low.compare(vast) > 0 {
    return Bracket { low: to_wide(vast), high: none, scale: to_wide(scale) }
  }

  Bracket { low: to_wide(low), high: to_wide(low).add(:small(1)), scale: to_wide(scale) }
}

fn to_wide(n: big.Nat) -> Wide { wide.from_big(n.to_integer()) }

// Says whether the long fraction is at least top / bottom, or returns none if it's too close to
// tell.
pub fn Bracket.is_at_least(self, top: Wide, bottom: Wide) -> Bool? {
  claim every long_top: Wide {
    every long_bottom: Wide {
      (p, q) = (long_top.value(), long_bottom.value())
      if result is some(answer) and @holds(p, q) and q > 0 and bottom.value() > 0 {
        answer == (top.value() * q <= p * bottom.value())
      }
    }
  }

  scaled = top.mul(@scale)
  if not scaled.is_above(@low.mul(bottom)) { return true }
  if not (try @high).mul(bottom).is_above(scaled) { return false }
  none
}
