// The numbers in a table. They're exact, so 12.50 equals 12.5, and a step from 0.1 to 0.4 is 0.3
// and not a hair more.
import bytes { Bytes }

// This is enough for any float that a calibration tool prints in an ordinary range.
const places = 20
const max_digits = 35
const limit: i128 = 100_000_000_000_000_000_000_000_000_000_000_000

// A count of 10^-places.
pub type Units = i128 where -limit < it < limit
pub data Value { units: Units }
pub Value is Bytes

pub Value is Shown, FromText {
  misfit = "must be a number"

  fn text(self) -> Text {
    digits = "{@units.abs()}".pad_start(places + 1, '0')
    whole = digits.first_bytes(digits.size - places)
    sign = if @units < 0 { "-" } else { "" }
    "{sign}{whole}.{digits.last_bytes(places)}".without_trailing_zeros()
  }

  // Reads a number such as -12.5, .5 or 1.25e-3. Returns none for anything else, and for a number
  // that would have to be rounded.
  fn read(text: Str) -> Value? {
    lowered = text.trim().lower_ascii()
    (mantissa, exponent_text) = lowered.cut('e')
    exponent = if exponent_text is some(written) { try i16.of(try written.to_int()) } else { 0 }
    unsigned = mantissa.strip_prefix("-") else mantissa.trim_prefix("+")
    (whole, after_point) = unsigned.cut('.')
    fraction = after_point else ""
    digits = whole + fraction
    if digits.is_empty() or not digits.bytes.all(byte => byte.is_digit()) { return none }

    // The first `kept` digits count whole units, and any after those have to be zeros.
    kept = whole.size + Int(exponent) + places
    var units: Units = 0
    for at in 0..max(kept, digits.size) {
      digit = if at < digits.size { digits[at] - '0' } else { 0 }
      if at < kept {
        units = try Units.of(units * 10 + i128(digit))
      } else if digit != 0 {
        return none
      }
    }

    Value { units: if mantissa.starts_with("-") { -units } else { units } }
  }
}

// What `Value.read` accepts, for error messages.
pub const description =
  "a number of at most {max_digits - places} digits and {places} decimal places"
