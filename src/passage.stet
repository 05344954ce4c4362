// Reads the tracks that `show` and `compare` are given, and gives times to those that have none.
import cli
import io
import ./options { Sailing }
import ./sheet { BadInput }
import ./track { Proposal, Track }

pub type Pace = own_times | speed(knots: F64)

// A track at one pace. It's named for its file.
pub data Passage { name: Text, pace: Pace, track: Track }

const needless_sailing = BadInput {
  problem: "the track has its own times, so --depart and --speed would do nothing",
}

// A track needs its own times or a sailing, and can't have both.
pub fn read_track(file: cli.File, sailing: Sailing?) -> Track {
  track_in(io.read(file.path()), sailing) catch BadInput(e) { fail e.in_file(file.text()) }
}

fn track_in(bytes: [u8], sailing: Sailing?) -> Track {
  given = sailing else return Track.parse(bytes)
  match take Proposal.parse(bytes) {
    :timed(_) => fail needless_sailing
    :untimed(route) => Track.at_speed(route, given.departure, given.knots)
  }
}

// If there are sailings, at least one of the tracks has to need them.
pub fn read_passages(files: [cli.File], sailings: [Sailing]) -> List<Passage> {
  var passages = List<Passage>()
  for file in files {
    passages.append(passages_in(file, sailings) catch BadInput(e) { fail e.in_file(file.text()) })
  }

  if not sailings.is_empty() and passages.all(passage => passage.pace is :own_times) {
    fail needless_sailing.in_file(files[0].text())
  }

  passages
}

// Returns one passage for a track that has its own times, or else one for each sailing.
fn passages_in(file: cli.File, sailings: [Sailing]) -> List<Passage> {
  (name, bytes) = (file.text(), io.read(file.path()))
  proposal: Proposal = if sailings.is_empty() {
    :timed(Track.parse(bytes))
  } else {
    Proposal.parse(bytes)
  }

  match take proposal {
    :timed(track) => [Passage { name, pace: :own_times, track }]
    :untimed(route) => sailings.map(sailing => Passage {
      name,
      pace: :speed(sailing.knots),
      track: Track.at_speed(route, sailing.departure, sailing.knots),
    })
  }
}
