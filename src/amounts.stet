// Exact arithmetic on cells that hold decimal numbers, such as prices.
import big
import decimal { Places }

// 12.50 is 1,250 units at 2 places.
pub data Amount { units: Int, places: Places }

// Returns none unless it's digits, with an optional sign and point, that fit in an Amount.
pub fn parse(text: Str) -> Amount? {
  if text.bytes.any(byte => byte.is_letter()) { return none }
  places = try Places.of(text.cut('.').1?.size else 0)
  Amount { units: try decimal.read(text, places), places }
}

pub fn Amount.text(self) -> Text { decimal.text(@units, @places) }

pub type ScalingError = unusable_number | rounds_back(Amount)

// Multiplies by each factor in turn, rounding each time. With no `places`, the answer has as many
// as this does.
pub fn Amount.scaled(self, factors: [Amount], places: Places?) -> Amount {
  var answer = self
  for factor in factors { answer = answer.scaled_once(factor, places) }
  if places is none and answer == self and @units != 0 and not cancel_out(factors) {
    fail ScalingError.rounds_back(self)
  }

  answer
}

// Whether their product is exactly 1.
fn cancel_out(factors: [Amount]) -> Bool {
  var product = big.Integer.from_int(1), one = big.Integer.from_int(1)
  for factor in factors {
    product = product.mul_int(factor.units)
    one = one.mul_int(10.pow(factor.places))
  }

  product == one
}

fn Amount.scaled_once(self, factor: Amount, places: Places?) -> Amount {
  claim if succeeds { result == @times(factor, places else @places) }

  // Unless the places were asked for, a number only stays the same if the exact product does.
  spec is_exactly_the_same = @units * factor.units == @units * 10.power(factor.places)
  claim if succeeds and places is none {
    result.places == @places and (result.units != @units or is_exactly_the_same)
  }

  answer = @times(factor, places else @places) else fail ScalingError.unusable_number
  is_one = factor.units == 10.pow(factor.places)
  if places is none and answer == self and @units != 0 and not is_one {
    fail ScalingError.rounds_back(self)
  }

  answer
}

// Rounds once, with halves going away from zero. Returns none if the answer takes too many digits.
fn Amount.times(self, factor: Amount, places: Places) -> Amount? {
  // The true answer is `exact / unit` of the smallest units.
  spec exact = @units * factor.units * 10.power(places)
  spec unit = 10.power(@places) * 10.power(factor.places)
  claim if result is some(answer) {
    answer.places == places and is_nearest(answer.units, exact, unit)
  }

  tested claim result is not none or exact.abs() > Int.max_value() * unit

  product = i128(@units) * factor.units
  denominator = i128(10.pow(@places)) * 10.pow(factor.places)
  Amount { units: try Int.of(try product.mul_div(10.pow(places), denominator, :half_up)), places }
}

spec fn is_nearest(units: Int, exact: Int, unit: Int) -> Bool {
  error = 2 * (units * unit - exact)
  if exact >= 0 { -unit < error <= unit } else { -unit <= error < unit }
}
