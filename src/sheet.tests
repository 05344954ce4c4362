import random
import ./words

fn positions(text: Str) -> List<Position> {
  var sheet = Sheet(["lat", "lon"]), found = List<Position>()
  for line in text.lines() {
    if sheet.add_line(line) { found.push(sheet.position(0)) }
  }

  found
}

fn problem(text: Str) -> Text {
  _ = positions(text) catch e { return e.problem }
  "none"
}

test "columns are found by name, among quotes, spaces and blank lines" {
  expect positions("name, lon,\"lat\"\n\n\"Cork, Ireland\", -8.25,\"51.5\"\n")
    == [Position { latitude: 185_400, longitude: full_circle - 29_700 }]
}

test "a column that's read can't be there twice, but one that's ignored can" {
  expect problem("lat,lon, lat\n1,2,3") == "there are several columns named lat"
  expect positions("lat,unit,lon,unit\n1,deg,2,deg")
    == [Position { latitude: 3600, longitude: 7200 }]
}

test "any header is read if it has each needed name once, however it's written" (seed: u32) {
  var rng = random.new(seed)
  names = List.filled_by(2 + rng.below(4), _ => ["lat", "lon", "unit", ""][rng.below(4)])
  headings = names.map(name => ["{name}", " {name}", "{name} ", "\"{name}\""][rng.below(4)])
  cells = List.filled_by(names.size, at => "{at}")
  text = "{headings.join(",")}\n{cells.join(",")}"
  if ["lat", "lon"].all(needed => names.count(name => name == needed) == 1) {
    [position] = positions(text) else panic("there's one row")
    expect names[position.latitude / degree] == "lat"
      and names[position.longitude / degree] == "lon"
  } else {
    expect positions(text) fails BadInput { .. }
  }
}

test "twelfths of a degree land on their grid, and 360 is 0" {
  expect positions("lat,lon\n-0.0833,360\n0.166667,-0.083333") == [
    Position { latitude: -300, longitude: 0 },
    Position { latitude: 600, longitude: full_circle - 300 },
  ]
}

test "a mistake says where it is" {
  expect problem("lat,long\n1,2") == "there's no column named lon"
  expect problem("lat,lon\n1,2\n90.1,2") == "line 3: lat must be a number from -90 to 90"
  expect problem("lat,lon\n1,") == "line 2: lon must be a number from -180 to 360"
  expect problem("lat,lon\n1,\"2\n3,4") == "line 2: a quote isn't closed"
  expect problem(each("lat,lon\n1", "lat,lon\n1,2,3")).starts_with("line 2: ")
}

test "the usual ways to write a time" {
  text = each("1970-01-02T06:30Z", "1970-01-02 06:30:00", "1970-01-02T08:30:00+02:00")
  expect parse_minute(text) == 30 * 60 + 30
  expect parse_minute(each("", "1970-01-02", "1969-12-31T23:59Z", "1970-01-02T06:30:01Z")) is none
}

test "a time with an offset needs no seconds" {
  expect parse_minute("1970-01-02T08:30+02:00") == 30 * 60 + 30
}

test "a time means the same with or without seconds, in any zone" (seed: u32) {
  var rng = random.new(seed)
  minute = 24 * 60 + rng.below(100 * 365 * 24 * 60)
  (zone, ahead) = each(("", 0), ("Z", 0), ("+00:00", 0), ("+05:30", 330), ("-0800", -480))
  local = words.time_text(minute + ahead)
  expect parse_minute("{local[..10]}{each("T", " ")}{local[11..16]}{each("", ":00")}{zone}")
    == minute
}
