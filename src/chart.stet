// What the ship has once it's unpacked a message: a coverage, divided into boxes of weather.
must not panic

import ./coverage { Cell, Coverage, Extent, Minute, Position, is_covered }
import ./weather { Weather, unknown_weather }

pub data WeatherBox { extent: Extent, weather: Weather }

pub data Chart { coverage: Coverage, boxes: List<WeatherBox> }

pub fn Chart.weather_at(self, minute: Minute, position: Position) -> Weather {
  // Outside the coverage, it's all unknown.
  claim if not is_covered(@coverage, minute, position) { result == unknown_weather }
  claim if @coverage.cell_at(minute, position) is some(within) { result == @weather_in(within) }

  cell = @coverage.cell_at(minute, position) else return unknown_weather
  @weather_in(cell)
}

pub fn Chart.weather_in(self, cell: Cell) -> Weather {
  found = @boxes.first_where(box => box.extent.has(cell)) else return unknown_weather
  found.weather
}

// The period includes its last instant, but not the rest of that minute.
pub fn Chart.has_ended(self, minute: Minute) -> Bool { minute >= 60 * @coverage.hours.end() }

// Returns the next minute at which the weather may be different, or `latest` if that comes first.
// Before and after the period, it's all unknown.
pub fn Chart.next_possible_change(self, minute: Minute, latest: Minute) -> Minute {
  if minute > 60 * @coverage.hours.end() { return latest }
  min(max(minute + 1, 60 * @coverage.hours.start), latest)
}
