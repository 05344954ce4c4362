fn limits_of(knots: Str, meters: Str) -> Limits {
  Limits {
    knots: knots.to_float() else panic("it's a number"),
    meters: meters.to_float() else panic("it's a number"),
  }
}

test "every wave bound is within a limit that's written the same, and over one just below" {
  decimeters = 2 * each(1..=254)
  weather = Weather { wind: 0, wave: u8(decimeters / 2), from: 0 }
  expect limits_of("0", "{decimeters / 10}.{decimeters % 10}").is_clear(weather)
  expect limits_of("0", "{(decimeters - 1) / 10}.{(decimeters - 1) % 10}99999999999")
    .is_over(weather)
}

test "so is every wind bound" {
  knots = 2 * each(1..=254)
  weather = Weather { wind: u8(knots / 2), wave: 1, from: 0 }
  expect limits_of("{knots}", "1").is_clear(weather)
  expect limits_of("{knots - 1}.99999999999", "1").is_over(weather)
}

test "what's unknown is never clear, and is over only by the part that's known" {
  limits = Limits { knots: 34.0, meters: 5.0 }
  level = each(u8(1), 100)
  (wind, wave) = each((unknown, level), (level, unknown), (level, land))
  weather = Weather { wind, wave, from: 0 }
  expect is_unknown(weather) and not limits.is_clear(weather)
  expect limits.is_over(weather) == (level == 100)
}
