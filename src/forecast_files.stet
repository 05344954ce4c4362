// Reads a forecast from its files, a line at a time, and refuses a file that may be incomplete.
import cli
import io
import system
import ./forecast { Forecast, SampleReader }
import ./sample { Sample }
import ./sheet { BadInput }

pub fn read_forecast(files: [cli.File]) -> Forecast {
  // No sample that's read is left out.
  claim if succeeds {
    every SampleReader.read(_, _) returned parsed {
      if parsed is some(sample) { result.samples.has(sample) }
    }
  }

  // No file stops in the middle of a line.
  claim never uses files except [files.read]
  claim if succeeds {
    every file in files { ends_with_line_break(file.path()) }
  }

  var samples = List<Sample>()
  for file in files {
    add_samples(edit samples, file) catch BadInput(e) { fail e.in_file(file.text()) }
  }

  Forecast.of(samples)
}

// Whether all that's been read of a file shows that its last byte is a line break.
spec fn ends_with_line_break(path: Path) -> Bool {
  every contents: List<u8> {
    if io.holds(path.display(), contents) { contents.last() == '\n' }
  }
}

fn add_samples(edit samples: List<Sample>, file: cli.File) {
  // A file never passes for read without adding to the forecast.
  claim if succeeds { samples.size > old samples.size }
  claim if succeeds { ends_with_line_break(file.path()) }

  claim every earlier in old samples { samples.has(earlier) }
  claim if succeeds {
    every SampleReader.read(_, _) returned parsed {
      if parsed is some(sample) { samples.has(sample) }
    }
  }

  size_before = samples.size
  var input = io.reader(file.path()), reader = SampleReader.new()

  // `each_line` would pass on an unfinished line too, and half of a number is still a number.
  var searched = 0
  while input.fill(searched + 1) > searched {
    invariant input.name == file.path().display() and input.end == system.no_limit
    invariant 0 <= searched <= input.buffered().size
    invariant if input.position() == 0 { samples.size == size_before }
    invariant every contents: List<u8> {
      if io.holds(file.path().display(), contents) {
        input.position() + searched <= contents.size
          and (input.position() == 0 or contents[input.position() - 1] == '\n')
      }
    }

    found = input.buffered()[searched..].find('\n') else {
      searched = input.buffered().size
      continue
    }

    line =
      without_outer_marks(input.buffered()[..searched + found], is_first: input.position() == 0)
    if reader.read(line) is some(sample) { samples.push(sample) }
    input.skip(searched + found + 1)
    searched = 0
  }

  if searched > 0 {
    fail BadInput { problem: "the last line has no line break, so the file may be cut short" }
  }

  // Skipping it could lose a whole time, and the times on each side would hide the gap.
  if samples.size == size_before { fail BadInput { problem: "there are no rows of forecast" } }
}

// `Sheet.add_line` skips one byte-order mark and one CR. A forecast that's been converted twice has
// two of each, and has to be read too, so the outer ones are dropped here. That isn't left to the
// Sheet, since it also reads routes and tracks, which may only have one.
fn without_outer_marks(line: [u8], is_first: Bool) -> [u8] {
  text = if is_first { line.strip_prefix("\u{feff}") else line } else { line }
  text.strip_suffix("\r") else text
}
