// Plain decimal numbers, as people write them in routes and options.
import ./grid { Coordinate }

// A distance as people write it. Its units are the billionths used everywhere else.
pub type TileWidths = Decimal(9)

// Reads a number of tile widths, such as 12.5. Digits past the ninth decimal place are dropped,
// since programs that convert a GPS track print more than that.
pub fn parse_coordinate(text: Str) -> Coordinate? {
  (whole, fraction) = try split_number(text)
  widths = try TileWidths.read("{whole}.{fraction.first_bytes(9)}")
  Coordinate.of(widths.units)
}

// Whether the text is digits with at most one point, however large the number is.
pub fn is_number(text: Str) -> Bool { split_number(text) is not none }

// The digits before and after the point.
pub fn split_number(text: Str) -> (Str, Str)? {
  (whole, after_point) = text.cut('.')
  fraction = after_point else ""
  if whole.is_empty() and fraction.is_empty() { return none }
  if not (is_digits(whole) and is_digits(fraction)) { return none }
  (whole, fraction)
}

fn is_digits(text: Str) -> Bool { text.bytes.all(byte => byte.is_digit()) }
