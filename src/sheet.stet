// Reads a CSV file a line at a time, finding its columns by name, and checks what's in its cells.
import csv
import time
import ./coverage { Minute, Position, degree, full_circle }
import ./numbers { millionths_in, parse_millionths }

const million = 1_000_000

// A mistake in what the user gave, in words for that user.
pub data BadInput { problem: Text }

pub fn BadInput.in_file(self, name: Str) -> BadInput { BadInput { problem: "{name}: {@problem}" } }

pub unique type Sheet {
  reader: csv.LineReader,
  names: List<Text>,
  optional_name: Text?,
  columns: List<Size>,
  line: Int,
}

// The file has to have each of these columns once, in any order. Others are ignored. If it has the
// optional one too, that counts as the last of the names.
pub fn Sheet.new(take names: List<Text>, take optional_name: Text? = none) -> Sheet {
  options = csv.Options { header_rules: csv.HeaderRules { duplicate_names: :first } }
  Sheet { reader: csv.named_line_reader_with(options), names, optional_name, columns: [], line: 0 }
}

// Returns true if the line was a row, whose cells can then be read.
pub fn Sheet.add_line(edit self, line: [u8]) -> Bool {
  @line += 1
  match @reader.add_line(line.strip_suffix("\r") else line) {
    :row => {}
    :need_input if @reader.is_mid_row() => fail @mistake("a quote isn't closed")
    :need_input => return false
    :invalid(kind) => fail @mistake("{kind.message()}")
  }

  if @columns.is_empty() { @find_columns() }
  true
}

fn Sheet.find_columns(edit self) {
  headings = @reader.names.map(heading => heading.trim())
  if @optional_name is some(name) and headings.has(name) { @names.push(name) }
  for name in @names {
    column = headings.find(name) else fail BadInput { problem: "there's no column named {name}" }
    if headings[column + 1..].has(name) {
      fail BadInput { problem: "there are several columns named {name}" }
    }

    @columns.push(column)
  }
}

// Here and below, `column` is a position in the names that were given to `new`.
pub fn Sheet.cell(self, column: Size) -> [u8] { @reader.row[@columns[column]].trim() }

// This is only false for an optional column that the file lacks.
pub fn Sheet.has_column(self, column: Size) -> Bool { column < @columns.size }

pub fn Sheet.is_missing(self, column: Size) -> Bool {
  cell = @cell(column)
  cell.is_empty() or cell.equals_no_case_ascii("nan") or cell == "NA".bytes
}

pub fn Sheet.millionths(self, column: Size, least: Int, most: Int) -> Int {
  claim if succeeds { least * million <= result <= most * million }
  claim if succeeds { result == millionths_in(@cell(column)) }

  if parse_millionths(@cell(column)) is some(number)
      and least * million <= number <= most * million {
    return number
  }

  fail @mistake("{@names[column]} must be a number from {least} to {most}")
}

// The longitude is in the column after the latitude.
pub fn Sheet.position(self, column: Size) -> Position {
  claim if succeeds {
    is_place_in(result.latitude, result.longitude, @cell(column), @cell(column + 1))
  }

  latitude = nearest_arcsecond(@millionths(column, -90, 90))
  longitude = nearest_arcsecond(@millionths(column + 1, -180, 360))
  Position { latitude, longitude: longitude.floor_mod(full_circle) }
}

// Whether these seconds of arc are the nearest to the degrees in these texts.
pub spec fn is_place_in(latitude: Int, longitude: Int, north: [u8], east: [u8]) -> Bool {
  is_nearest(latitude, north)
    and (is_nearest(longitude, east)
      or is_nearest(longitude - full_circle, east)
      or is_nearest(longitude + full_circle, east))
}

spec fn is_nearest(arcseconds: Int, degrees: [u8]) -> Bool {
  (arcseconds * 1_000_000 - millionths_in(degrees) * 3600).abs() <= 500_000
}

fn nearest_arcsecond(millionths: Int) -> Int {
  (millionths * degree + million / 2).floor_div(million)
}

pub fn Sheet.minute(self, column: Size) -> Minute {
  parse_minute(@cell(column)) else fail @mistake("{@names[column]} must be {time_example}")
}

pub fn Sheet.mistake(self, problem: Str) -> BadInput {
  BadInput { problem: "line {@line}: {problem}" }
}

pub const time_example = "a time since 1970 in whole minutes, such as 2027-01-07T06:00Z"

// Reads RFC 3339. The seconds may be left out, and so may a Z, and a space may stand for the T.
pub fn parse_minute(text: [u8]) -> Minute? {
  moment = try (time.parse(text) else parse_utc(text) else parse_local(text))
  if moment.micros() % 60_000_000 != 0 { return none }
  Minute.of(moment.seconds() / 60)
}

fn parse_utc(text: [u8]) -> Moment? {
  if text.get(10) is not some('T' | ' ') { return none }
  clock = text[11..]
  date = try time.Date.parse(text[..10])
  date.at(try time.TimeOfDay.parse(clock.strip_suffix("Z") else clock))
}

// Reads a time whose offset comes right after its minutes.
fn parse_local(text: [u8]) -> Moment? {
  if text.get(16) is not some('+' | '-') { return none }
  time.parse(concat([text[..16], ":00", text[16..]]))
}
