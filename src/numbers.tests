import ./grid { max_coordinate }

test "coordinates are read exactly" {
  expect parse_coordinate("0") == 0
  expect parse_coordinate("12.5") == 12_500_000_000
  expect parse_coordinate(".25") == 250_000_000
  expect parse_coordinate("3.") == 3_000_000_000
  expect parse_coordinate("1073741823.999999999") == max_coordinate - 1
  expect parse_coordinate("1073741824") == max_coordinate
}

test "digits past the ninth place are dropped" {
  expect parse_coordinate("0.1234567899999") == 123_456_789
}

test "anything but a plain number within the largest grid is refused" {
  text = each("", ".", "-1", "+1", "1e3", "1.2.3", "nan", "0.1234567890x", "1073741824.000000001")
  expect parse_coordinate(text) is none
  expect parse_coordinate("9".repeat(40)) is none
}
