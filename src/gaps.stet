// Notices where a time may have been left out of a forecast. Its steps usually lengthen as it goes
// on, so a step that's longer than a later one is suspect.
import ./coverage { Axis }
import ./forecast { is_rising }
import ./words { time_text }

// The hours of two neighboring forecast times.
pub data Step { start: Int, end: Int }

// Returns the suspect steps that are bridged, and that share more than an instant with a period.
pub fn suspect_steps(hours: [Int], period: Axis, max_gap: Int) -> List<Step> {
  proved require is_rising(hours)
  claim every at in 1..hours.size {
    if is_suspect(hours, at, period, max_gap) { result.has(step_to(hours, at)) }
  }

  claim every step in result {
    any at in 1..hours.size {
      step == step_to(hours, at) and is_suspect(hours, at, period, max_gap)
    }
  }

  // They're earliest first, and each is there once.
  claim every at in 1..result.size { result[at - 1].start < result[at].start }

  var steps = List<Step>(), shortest_later: Int? = none
  for at in reverse 1..hours.size {
    invariant every later in at..hours.size {
      shortest_later is some(shortest) and shortest <= hours[later] - hours[later - 1]
    }

    invariant if shortest_later is some(shortest) {
      any later in at..hours.size { shortest == hours[later] - hours[later - 1] }
    }

    invariant every later in at..hours.size {
      if is_suspect(hours, later, period, max_gap) { steps.has(step_to(hours, later)) }
    }

    invariant every found in steps {
      any later in at..hours.size {
        found == step_to(hours, later) and is_suspect(hours, later, period, max_gap)
      }
    }

    invariant every i in 1..steps.size { steps[i - 1].start > steps[i].start }

    step = step_to(hours, at)
    length = step.end - step.start
    if shortest_later is some(shortest) and shortest < length {
      is_in_period = step.start < period.end() and period.start < step.end
      if length <= max_gap and is_in_period { steps.push(step) }
    } else {
      shortest_later = length
    }
  }

  steps.reversed()
}

fn step_to(hours: [Int], at: Int) -> Step { Step { start: hours[at - 1], end: hours[at] } }

spec fn is_suspect(hours: [Int], at: Int, period: Axis, max_gap: Int) -> Bool {
  require 1 <= at < hours.size

  hours[at] - hours[at - 1] <= max_gap
    and max(hours[at - 1], period.start) < min(hours[at], period.end())
    and any later in at + 1..hours.size {
      hours[later] - hours[later - 1] < hours[at] - hours[at - 1]
    }
}

pub fn Step.warning(self) -> Text {
  "Warning: a forecast time may be missing between "
    + "{time_text(60 * @start)} and {time_text(60 * @end)}."
}
