// Each result is compared with exact arithmetic, on numbers that are scaled up to be whole.

const unit_bits = 400

type SmallExponent = Int where -80 <= it <= 80
data Sample { mantissa: Mantissa, exponent: SmallExponent }

fn Sample.magnitude(self) -> Magnitude { :finite(@mantissa, @exponent) }
fn Sample.exact(self) -> big.Nat { exact(@magnitude()) }

// Returns m · 2^unit_bits.
fn exact(m: Magnitude) -> big.Nat {
  match m {
    :zero => big.Nat.zero()
    :finite(mantissa, exponent) => big.Nat.from_u64(u64(mantissa)).shl(exponent + unit_bits)
    :huge => panic("a small sample gave a huge result")
  }
}

// Says whether `high` is at least `low`, and more by no more than one part in 2^27.
fn is_just_above(high: big.Nat, low: big.Nat) -> Bool {
  excess = high.checked_sub(low) else return false
  excess.shl(27).compare(low) <= 0
}

test "a long number lies between its two roundings" (limbs: List<u64>, shift: u8, scale: u8) {
  n = big.Nat.from_limbs(limbs).shl(shift)
  expect is_just_above(exact(above(n, scale)), n.shl(unit_bits - scale))
  expect is_just_above(n.shl(unit_bits - scale), exact(below(n, scale)))
}

test "a bit far below the leading ones still rounds up" {
  n = big.Nat.from_u64(1).shl(each(1..200)).add(big.Nat.from_u64(1))
  expect is_just_above(exact(above(n, 0)), n.shl(unit_bits))
}

test "sums, products, quotients and roots round up" (a: Sample, b: Sample) {
  (x, y) = (a.magnitude(), b.magnitude())
  expect is_just_above(exact(x.add_up(y)), a.exact().add(b.exact()))
  expect is_just_above(exact(x.mul_up(y)).shl(unit_bits), a.exact().mul(b.exact()))
  expect is_just_above(exact(x.div_up(y)).mul(b.exact()), a.exact().shl(unit_bits))
  expect is_just_above(exact(x.sqrt_up()).pow(2), a.exact().shl(unit_bits))
}

test "a difference rounds down, and the order is exact" (a: Sample, b: Sample) {
  difference = a.exact().checked_sub(b.exact()) else big.Nat.zero()
  loss = difference.checked_sub(exact(a.magnitude().sub_down(b.magnitude())))
  expect loss is some(lost) and lost.shl(29).compare(a.exact()) <= 0
  expect a.magnitude().is_below(b.magnitude()) == (a.exact().compare(b.exact()) < 0)
}

test "a power rounds up" {
  power = each(0..25)
  expected = big.Nat.from_u64(7).pow(power).shl(unit_bits)
  found = exact(round_up(7, 0).pow_up(power))
  expect found.compare(expected) >= 0 and found.compare(expected.add(expected.shr(25))) <= 0
}

test "leaving the range of exponents keeps a bound on the safe side" {
  large = round_up(1, max_exponent)
  tiny = round_up(1, 100 - max_exponent)
  expect large.mul_up(large) == :huge
  expect tiny.mul_up(tiny) == :finite(min_mantissa, -max_exponent)
  expect round_down(1, -max_exponent) == :zero
}

test "huge is an unknown size" {
  huge = Magnitude.huge
  expect huge.mul_up(:zero) == :zero and huge.add_up(one) == :huge and one.div_up(:zero) == :huge
  expect not huge.is_below(one) and not one.is_below(huge)
  expect huge.sub_down(one) == :zero and one.sub_down(huge) == :zero
}
