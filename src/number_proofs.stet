// Why shortened shifts give the right sign, and why the extremes of a list can stand for all of it.
part of number

proof fn fits_in_places(magnitude: Int, bits: Int, places: Int) {
  require 0 <= bits < places, magnitude < big.power(2, bits)
  claim 2 * magnitude < big.power(10, places)

  tens_outgrow_twos(bits)
}

proof fn tens_outgrow_twos(n: Int) { claim big.power(2, n) <= big.power(10, n) }

// A shift by `most` places or more takes any total but 0 at least that far from 0.
proof fn shift_goes_far(total: Int, places: Int, most: Int) {
  require 0 <= most <= places
  claim if total > 0 { total * big.power(10, places) >= big.power(10, most) }
  claim if total < 0 { total * big.power(10, places) <= -big.power(10, most) }
}

proof fn short_shifts_keep_sign(x: Int, y: Int, z: Int, upper: Int, lower: Int, most: Int) {
  require upper >= 0, lower >= 0, most >= 0
  require -big.power(10, most) < 2 * y < big.power(10, most)
  require -big.power(10, most) < 2 * z < big.power(10, most)
  claim ((x * big.power(10, min(upper, most)) + y) * big.power(10, min(lower, most)) + z > 0)
    == (x * big.power(10, upper + lower) + y * big.power(10, lower) + z > 0)

  short = x * big.power(10, min(upper, most)) + y
  full = x * big.power(10, upper) + y
  big.exponents_add(10, upper, lower)
  if upper > most { shift_goes_far(x, upper, most) }

  last_shift_keeps_sign(short, full, z, lower, most)
}

proof fn last_shift_keeps_sign(short: Int, full: Int, z: Int, places: Int, most: Int) {
  require places >= 0, most >= 0, -big.power(10, most) < 2 * z < big.power(10, most)
  require short == full
    or (2 * min(short, full) > big.power(10, most))
    or (2 * max(short, full) < -big.power(10, most))
  claim (short * big.power(10, min(places, most)) + z > 0) == (full * big.power(10, places) + z > 0)
}

proof fn rescale(it: Number, unit: Int, finer: Int) {
  require finer <= unit <= it.exponent.value()
  claim it.in_units(finer) == it.in_units(unit) * big.power(10, unit - finer)

  big.exponents_add(10, it.exponent.value() - unit, unit - finer)
}

proof fn any_unit_will_do(a: Number, b: Number, margin: Number, unit: Int) {
  require unit <= common_unit(a, b, margin)
  claim is_beyond(a, b, margin) == (a.in_units(unit) - b.in_units(unit) > margin.in_units(unit))

  common = common_unit(a, b, margin)
  rescale(a, common, unit)
  rescale(b, common, unit)
  rescale(margin, common, unit)
}

proof fn any_unit_orders(a: Number, b: Number, unit: Int) {
  require unit <= common_unit(a, b, b)
  claim is_higher(a, b) == (a.in_units(unit) > b.in_units(unit))

  common = common_unit(a, b, b)
  rescale(a, common, unit)
  rescale(b, common, unit)
}

pub proof fn order_is_transitive(a: Number, b: Number, c: Number) {
  about is_higher(a, b), is_higher(a, c)
  claim if is_higher(a, b) { not is_higher(b, a) and (is_higher(a, c) or is_higher(c, b)) }

  unit = common_unit(a, b, c)
  any_unit_orders(a, c, unit)
  any_unit_orders(c, b, unit)
}

pub proof fn nothing_exceeds_itself(a: Number, margin: Number) {
  claim if margin.coefficient.value() >= 0 { not is_beyond(a, a, margin) }
}

// Whatever is far from a number is as far from an end of any range that holds it.
pub proof fn an_end_is_further(
  it: Number,
  low: Number,
  high: Number,
  other: Number,
  margin: Number,
) {
  claim if is_beyond(it, other, margin) { is_higher(it, high) or is_beyond(high, other, margin) }
  claim if is_beyond(other, it, margin) { is_higher(low, it) or is_beyond(other, low, margin) }

  unit = min(common_unit(it, low, high), common_unit(it, other, margin))
  any_unit_will_do(high, other, margin, unit)
  any_unit_will_do(other, low, margin, unit)
  any_unit_orders(it, high, unit)
  any_unit_orders(low, it, unit)
}
