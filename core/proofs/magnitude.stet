// Lemmas for the claims in magnitude.stet.

part of magnitude

// Mantissas are within a factor of two of each other, so the exponents are compared first.
proof fn order_is_by_exponent(m1: Mantissa, e1: Int, m2: Mantissa, e2: Int) {
  claim dyadic(m1, e1).is_within(dyadic(m2, e2)) == (e1 < e2 or (e1 == e2 and m1 <= m2))

  ratio.dyadic_order(m1, e1, m2, e2)
}

proof fn aligned_sum(m1: Mantissa, e1: Exponent, m2: Mantissa, e2: Exponent) {
  require e1 >= e2

  spec sum = dyadic(m1 + shift_up(m2, e1 - e2), e1)
  claim dyadic(m1, e1).plus(dyadic(m2, e2)).is_within(sum)

  shifted = shift_up(m2, e1 - e2)
  ratio.dyadic_order(m2, e2, shifted, e1)
  ratio.sum_is_within(dyadic(m1, e1), dyadic(m2, e2), dyadic(m1, e1), dyadic(shifted, e1))
  ratio.dyadic_sum(m1, shifted, e1)
}

proof fn aligned_difference(m1: Mantissa, e1: Exponent, m2: Mantissa, e2: Exponent) {
  require e1 > e2 or (e1 == e2 and m1 > m2)

  spec difference = dyadic(m1 - shift_up(m2, e1 - e2), e1)
  claim difference.is_within(dyadic(m1, e1).minus(dyadic(m2, e2)))

  shifted = shift_up(m2, e1 - e2)
  ratio.dyadic_order(m2, e2, shifted, e1)
  ratio.sum_is_beyond(dyadic(m1, e1), dyadic(m2, e2), dyadic(m1, e1), dyadic(shifted, e1))
  ratio.dyadic_sum(m1, shifted, e1)
}

// All but the lowest `dropped` bits of n are in two limbs.
proof fn top_limbs_hold_the_rest(n: big.Nat, dropped: Int) {
  spec word = dropped / 64
  spec rest = big.limbs_value(n.limbs[word..])
  spec top = rest / (1 << (dropped % 64))

  require dropped >= 0, word < n.limbs.size, n.value() < 1 << (dropped + 62)

  claim top < 1 << 62 and top * (1 << dropped) <= n.value() < (top + 1) * (1 << dropped)
  claim rest == n.limbs[word] + (1 << 64) * (n.limbs.get(word + 1) else 0)

  big.value_split_at_limb(n.limbs, word)
  big.limb_place_value(word)
  ratio.big_power_is_shift(64 * word)
  shift_of_sum(64 * word, dropped % 64)
  shift_of_sum(dropped, 62)
  prove top * (1 << dropped) <= n.value() < (top + 1) * (1 << dropped)
  prove top < 1 << 62
  prove rest < 1 << 128
}

proof fn limbs_join(low: u64, high: u64, bit: Int) {
  spec top = (low + (1 << 64) * high) / (1 << bit)

  require 0 <= bit < 64, top < 1 << 62

  claim top == if bit > 0 { (high <<% (64 - bit)) | (low >> bit) } else { low }
}
