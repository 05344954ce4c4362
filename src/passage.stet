// Reads the tracks that `show` and `compare` are given, and gives times to those that have none.
import cli
import io
import ./options { Positive, Time }
import ./sheet { BadInput }
import ./track { Proposal, Track }

// A track at one speed, or at its own times.
pub data Passage { name: Text, knots: F64?, track: Track }

pub fn read_passages(files: [cli.File], depart: Time?, speeds: [Positive]) -> List<Passage> {
  var passages = List<Passage>()
  for file in files {
    passages.append(read_track(file, depart, speeds) catch BadInput(e) {
      fail e.in_file(file.text())
    })
  }

  if depart is not none and passages.all(passage => passage.knots is none) {
    problem = "the track has its own times, so --depart and --speed would do nothing"
    fail BadInput { problem }.in_file(files[0].text())
  }

  passages
}

// Returns one passage for a track that has its own times, or else one at each speed. The file is
// read just once, since it may be a pipe.
fn read_track(file: cli.File, depart: Time?, speeds: [Positive]) -> List<Passage> {
  (name, bytes) = (file.text(), io.read(file.path()))
  departure = depart else return [Passage { name, knots: none, track: Track.parse(bytes) }]
  match take Proposal.parse(bytes) {
    :timed(track) => [Passage { name, knots: none, track }]
    :untimed(route) => speeds.map(knots => {
      Passage { name, knots, track: Track.at_speed(route, departure.minute, knots) }
    })
  }
}
