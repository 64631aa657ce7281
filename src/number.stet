// Decimal numbers of any size, compared exactly. With floats, 12.3 would be more than 0.3 above 12.
part number_proofs

import big { Integer }
import system

// The value is the coefficient times ten to the power of the exponent.
pub data Number { coefficient: Integer, exponent: Integer }

// The value as a count of units of 10^`unit`. It's exact unless `unit` is above the exponent.
spec fn Number.in_units(self, unit: Int) -> Int {
  @coefficient.value() * big.power(10, @exponent.value() - unit)
}

spec fn common_unit(a: Number, b: Number, c: Number) -> Int {
  min(a.exponent.value(), min(b.exponent.value(), c.exponent.value()))
}

pub spec fn is_beyond(a: Number, b: Number, margin: Number) -> Bool {
  opaque
  unit = common_unit(a, b, margin)
  a.in_units(unit) - b.in_units(unit) > margin.in_units(unit)
}

pub spec fn is_higher(a: Number, b: Number) -> Bool {
  opaque
  unit = common_unit(a, b, b)
  a.in_units(unit) > b.in_units(unit)
}

// Reads normalized JSON, such as -1.5e-7. Returns none for any other kind of value.
pub fn Number.parse(text: Str) -> Number? {
  (decimal, power) = text.cut('e')
  (whole, point) = decimal.cut('.')
  fraction = point else ""
  Number {
    coefficient: try Integer.parse_decimal(whole + fraction, system.no_limit),
    exponent: (try Integer.parse_decimal(power else "0", system.no_limit)).sub_int(fraction.size),
  }
}

fn Number.negated(self) -> Number { Number { ..self, coefficient: @coefficient.neg() } }

// Returns true if this number is more than `margin` above the other.
pub fn Number.exceeds(self, other: Number, margin: Number) -> Bool {
  claim result == is_beyond(self, other, margin)

  is_sum_positive(self, other.negated(), margin.negated())
}

pub fn Number.is_above(self, other: Number) -> Bool {
  claim result == is_higher(self, other)

  @exceeds(other, Number { coefficient: Integer.from_int(0), exponent: other.exponent })
}

fn is_sum_positive(a: Number, b: Number, c: Number) -> Bool {
  claim result
    == (a.in_units(common_unit(a, b, c))
        + b.in_units(common_unit(a, b, c))
        + c.in_units(common_unit(a, b, c))
      > 0)

  (upper, lower) = by_exponent(a, b)
  (first, rest) = by_exponent(upper, c)
  (second, third) = by_exponent(rest, lower)

  // Written out, 1e+999999999 would take a billion digits. But once a total has been shifted past
  // all that's still to be added, shifting it further can't change the sum's sign.
  most_places = max(second.bit_length(), third.bit_length()) + 1
  partial = shifted(first.coefficient, first.exponent.sub(second.exponent), most_places)
    .add(second.coefficient)
  total = shifted(partial, second.exponent.sub(third.exponent), most_places).add(third.coefficient)
  proof fits_in_places(second.coefficient.magnitude.value(), second.bit_length(), most_places)
  proof fits_in_places(third.coefficient.magnitude.value(), third.bit_length(), most_places)
  proof short_shifts_keep_sign(
    first.coefficient.value(),
    second.coefficient.value(),
    third.coefficient.value(),
    first.exponent.value() - second.exponent.value(),
    second.exponent.value() - third.exponent.value(),
    most_places,
  )
  spec unit = third.exponent.value()
  prove (total.value() > 0)
    == (first.in_units(unit) + second.in_units(unit) + third.in_units(unit) > 0)
  total.sign() > 0
}

// The one with the higher exponent comes first.
fn by_exponent(a: Number, b: Number) -> (Number, Number) {
  if a.exponent.compare(b.exponent) >= 0 { (a, b) } else { (b, a) }
}

fn Number.bit_length(self) -> Int { @coefficient.magnitude.bit_length() }

fn shifted(total: Integer, places: Integer, most_places: Int) -> Integer {
  proved require places.value() >= 0 and most_places >= 0
  claim result.value() == total.value() * big.power(10, min(places.value(), most_places))

  count = min(places.to_int() else most_places, most_places)
  total.mul(Integer.from_int(10).pow(count))
}
