test "speeds and heights are rounded up" {
  expect wind_knots(wind_level(0)) == 0
  expect wind_knots(wind_level(34_000_000)) == 34
  expect wind_knots(wind_level(34_000_001)) == 36
  expect wave_decimeters(wave_level(0)) == 2
  expect wave_decimeters(wave_level(4_200_000)) == 42
  expect wave_decimeters(wave_level(4_200_001)) == 44
}

test "unknown and land have no number" {
  expect wind_knots(unknown) is none
  expect wave_decimeters(unknown) is none
  expect wave_decimeters(land) is none
}

test "a direction goes to the nearest point of the compass" {
  expect compass_name(nearest_compass_point(11_249_999)) == "N"
  expect compass_name(nearest_compass_point(11_250_000)) == "NNE"
  expect compass_name(nearest_compass_point(225_000_000)) == "SW"
  expect compass_name(nearest_compass_point(348_000_000)) == "NNW"
  expect compass_name(nearest_compass_point(each(349_000_000, 360_000_000))) == "N"
}
