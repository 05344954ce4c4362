// The most wind and waves that a ship will take.
must not panic

import ./weather { Weather, land, unknown, wave_decimeters, wind_knots }

pub data Limits { knots: F64, meters: F64 }

// Dividing a bound by ten gives the same float as reading it from text, so 4.6 m is within 4.6.
pub fn Limits.is_over(self, weather: Weather) -> Bool {
  (wind_knots(weather.wind) is some(knots) and F64(knots) > @knots)
    or (wave_decimeters(weather.wave) is some(decimeters) and F64(decimeters) / 10.0 > @meters)
}

// Weather can be both over and unknown, as a gale in a strait is.
pub fn is_unknown(weather: Weather) -> Bool {
  wind_knots(weather.wind) is none or wave_decimeters(weather.wave) is none
}

pub fn Limits.is_clear(self, weather: Weather) -> Bool {
  // Whatever the limits, neither a hole in the forecast nor land passes for calm.
  claim if result {
    weather.wind != unknown and weather.wave != unknown and weather.wave != land
  }

  not @is_over(weather) and not is_unknown(weather)
}

// A box is never clear if the weather anywhere in it is over a limit, or is missing.
pub proof fn a_clear_bound_hides_nothing(limits: Limits, bound: Weather, actual: Weather) {
  require bound.bounds(actual), limits.is_clear(bound)
  claim not limits.is_over(actual) and actual.wind != unknown and actual.wave != unknown
}
