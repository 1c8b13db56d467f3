// Exact arithmetic on cells that hold decimal numbers, such as prices.
import decimal { Places }

// 12.50 is 1,250 units at 2 places.
pub data Amount { units: Int, places: Places }

// Returns none unless it's digits, with an optional sign and point, that fit in an Amount.
pub fn parse(text: Str) -> Amount? {
  if text.bytes.any(byte => byte.is_letter()) { return none }
  places = try Places.of(text.cut('.').1?.size else 0)
  Amount { units: try decimal.read(text, places), places }
}

pub fn Amount.text(self) -> Text { decimal.text(@units, @places) }

// Rounds once, with halves going away from zero. Returns none if it takes too many digits.
pub fn Amount.times(self, factor: Amount, places: Places) -> Amount? {
  extra_places = @places + factor.places - places
  numerator = try factor.units.checked_mul(try 10.checked_pow(max(-extra_places, 0)))
  denominator = try 10.checked_pow(max(extra_places, 0))
  Amount { units: try @units.mul_div(numerator, denominator, :half_up), places }
}
