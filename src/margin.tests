fn width_of(text: Str, latitude: Str, zoom: Zoom) -> Int {
  farthest = earth.parse_latitude(latitude) else panic("the test's latitude is in range")
  Margin.parse(text).width(:gpx(farthest), zoom)
}

test "a number is in metres just if it ends with m" {
  expect Margin.parse("0.5") == :tiles(500_000_000)
  expect Margin.parse(".5m") == :metres(0.5)
  expect Margin.parse(each("m", ".m", "-1m", "1e3m", "1 m", "1M", "1km", "1mm")) fails :not_a_number
}

// These were worked out in Python. With R = 6,378,137 m and the latitude in radians, the width in
// tiles is metres / (2πR × cos(|latitude| + metres / R) / 2^zoom).
test "metres are rounded up to a billionth of the narrowest tile that they reach" {
  expect width_of("200m", "0", 16) == 327_066_614
  expect width_of("50m", "46.8561", 16) == 119_572_081
  expect width_of("6200m", each("54.9", "-54.9"), 10) == 275_897_284
  expect width_of("500000m", "85.05", 0) == 1_559_396_700
  expect width_of("0.000000000001m", "0", 0) == 1
  expect width_of("0m", "85.05", 30) == 0
}

test "metres may come to 100 tiles, and no more" {
  expect width_of("15287.36m", "0", 18) == 99_999_988_584
  expect width_of("15287.37m", "0", 18) fails :too_many_metres
}

test "metres may not reach a pole, or pass it" {
  expect width_of("551031m", "-85.05", 0) fails :too_many_metres
  expect width_of(
    each("551032m", "40000000m", "{"9".repeat(400)}m"),
    "-85.05",
    0,
  ) fails :reaches_pole
}
