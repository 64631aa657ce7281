// Decimal numbers of any size, compared exactly. With floats, 12.3 would be more than 0.3 above 12.
import big { Integer }
import system

// The value is the coefficient times ten to the power of the exponent.
pub data Number { coefficient: Integer, exponent: Integer }

// Reads normalized JSON, such as -1.5e-7. Returns none for any other kind of value.
pub fn Number.parse(text: Str) -> Number? {
  (decimal, power) = text.cut('e')
  (whole, point) = decimal.cut('.')
  fraction = point else ""
  Number {
    coefficient: try Integer.parse_decimal(whole + fraction, system.no_limit),
    exponent: (try Integer.parse_decimal(power else "0", system.no_limit)).sub_int(fraction.size),
  }
}

pub fn Number.zero() -> Number {
  Number { coefficient: Integer.from_int(0), exponent: Integer.from_int(0) }
}

fn Number.negated(self) -> Number { Number { ..self, coefficient: @coefficient.neg() } }

// Returns true if this number is more than `margin` above the other.
pub fn Number.exceeds(self, other: Number, margin: Number) -> Bool {
  is_sum_positive(self, other.negated(), margin.negated())
}

fn is_sum_positive(a: Number, b: Number, c: Number) -> Bool {
  (upper, lower) = by_exponent(a, b)
  (first, rest) = by_exponent(upper, c)
  (second, third) = by_exponent(rest, lower)

  // Written out, 1e+999999999 would take a billion digits. But once a total has been shifted past
  // all that's still to be added, shifting it further can't change the sum's sign.
  most_places = max(second.bit_length(), third.bit_length()) + 1
  partial = shifted(first.coefficient, first.exponent.sub(second.exponent), most_places)
    .add(second.coefficient)
  total = shifted(partial, second.exponent.sub(third.exponent), most_places).add(third.coefficient)
  total.sign() > 0
}

// The one with the higher exponent comes first.
fn by_exponent(a: Number, b: Number) -> (Number, Number) {
  if a.exponent.compare(b.exponent) >= 0 { (a, b) } else { (b, a) }
}

fn Number.bit_length(self) -> Int { @coefficient.magnitude.bit_length() }

fn shifted(total: Integer, places: Integer, most_places: Int) -> Integer {
  count = min(places.to_int() else most_places, most_places)
  total.mul(Integer.from_int(10).pow(count))
}
