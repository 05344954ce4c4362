test "the worst weather has the direction of the stronger wind" {
  gale = SampleWeather { deciknots: 400, wave: 5, from: 12 }
  swell = SampleWeather { deciknots: 60, wave: 30, from: 4 }
  expect gale.worst(swell) == SampleWeather { deciknots: 400, wave: 30, from: 12 }
  expect swell.worst(gale) == gale.worst(swell)
}
