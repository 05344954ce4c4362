// Sums up the weather along a track, and judges it by the ship's limits.
import ./chart { Chart }
import ./coverage { Minute }
import ./limits { Limits, is_unknown }
import ./track { Track }
import ./weather { Weather, wave_decimeters, wind_knots }

pub type Verdict = clear | unknown | over

// The highest known bound, in knots or decimeters, and whether one was ever unknown.
pub data Peak { highest: Int? = none, has_unknown: Bool = false }

pub data Outlook {
  verdict: Verdict = :clear,
  wind: Peak = Peak {},
  waves: Peak = Peak {},
  minutes_over: Int = 0,
  minutes_unknown: Int = 0,
  clear_until: Minute? = none,
}

pub fn Outlook.of(track: Track, chart: Chart, limits: Limits) -> Outlook {
  // A track is only called clear if the weather is, at every minute and every edge that it crosses.
  claim if result.verdict is :clear {
    every at in track.departure()..=track.arrival() { is_clear_from(at, track, chart, limits) }
  }

  claim (result.verdict is :clear) == (result.clear_until is none)

  last_minute = max(track.arrival() - 1, track.departure())
  var outlook = Outlook {}, minute = track.departure()
  while minute < last_minute {
    invariant minute <= last_minute
    invariant if outlook.verdict is :clear {
      every at in track.departure()..minute { is_clear_from(at, track, chart, limits) }
    }

    // The minutes outside the chart's period are all alike, so they're added at once.
    next = chart.next_possible_change(minute, last_minute)
    outlook.add(track.weather_during(chart, minute), limits, minute, next)
    prove if outlook.verdict is :clear {
      next == minute + 1 and is_clear_from(minute, track, chart, limits)
    }

    minute = next
  }

  // The last minute takes in the arrival, which may be just as the period starts.
  met = track.weather_during(chart, last_minute)
  outlook.add(met, limits, last_minute, track.arrival())
  prove if outlook.verdict is :clear { is_clear_from(last_minute, track, chart, limits) }
  prove if outlook.verdict is :clear and last_minute + 1 == track.arrival() {
    is_clear_from(track.arrival(), track, chart, limits)
  }

  outlook
}

// Whether the weather is clear where the ship is at a minute, and in each cell that it enters
// before the next.
spec fn is_clear_from(minute: Minute, track: Track, chart: Chart, limits: Limits) -> Bool {
  limits.is_clear(chart.weather_at(minute, track.position_at(minute)))
    and every place in track.crossings(chart.coverage, minute, min(minute + 1, track.arrival())) {
      limits.is_clear(chart.weather_at(minute, place))
    }
}

// Adds the minutes from `start` to `end`, in each of which the ship meets this weather.
fn Outlook.add(edit self, met: [Weather], limits: Limits, start: Minute, end: Int) {
  claim (@verdict is :clear)
    == ((old @verdict) is :clear and every weather in met { limits.is_clear(weather) })
  claim (@clear_until is none) == ((old @clear_until) is none and @verdict is :clear)

  for weather in met {
    @wind.add(wind_knots(weather.wind))
    @waves.add(wave_decimeters(weather.wave))
  }

  if met.any(weather => limits.is_over(weather)) {
    @verdict = :over
    @minutes_over += end - start
  }

  if met.any(is_unknown) {
    if @verdict is :clear { @verdict = :unknown }
    @minutes_unknown += end - start
  }

  if @verdict is not :clear and @clear_until is none { @clear_until = start }
}

fn Peak.add(edit self, bound: Int?) {
  if bound is some(known) {
    @highest = max(@highest else known, known)
  } else {
    @has_unknown = true
  }
}
