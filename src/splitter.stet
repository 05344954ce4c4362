// Grows the tree of boxes, one split at a time. It always splits the box that overstates the
// weather most, so that any start of the tree is a good use of its bytes.
import ./coverage { Extent }
import ./cuts { Cut, Dimension, slice_count, slices }
import ./encoder { Node, Split }
import ./summary { Summary, Survey, Waste }

pub type Splitter { pub readonly tree: List<Node>, candidates: Heap<Candidate> }

// A box that isn't exact, and hasn't been split.
type Candidate { at: Size, waste: Waste }

fn is_more_urgent(a: Candidate, b: Candidate) -> Bool { (a.waste, b.at) > (b.waste, a.at) }

pub fn Splitter.new(survey: Survey) -> Splitter {
  var splitter = Splitter { tree: [], candidates: Heap() }
  whole = survey.grid.coverage.extent()
  splitter.add_box(whole, survey.summarize(whole))
  splitter
}

fn Splitter.add_box(edit self, extent: Extent, summary: Summary) {
  waste = summary.waste()
  if waste != (0, 0) {
    @candidates.push(Candidate { at: @tree.size, waste }, is_more_urgent)
  }

  @tree.push(Node { extent, weather: summary.weather() })
}

// Returns false if every box is exact already.
pub fn Splitter.split_next(edit self, survey: Survey) -> Bool {
  Candidate { at, waste } = @candidates.pop(is_more_urgent) else return false
  extent = @tree[at].extent
  Proposal { cut, first, second, .. } = best_cut(survey, extent, waste)
  @tree[at].split = Split { cut, first_part: @tree.size }
  parts = cut.parts(extent)
  @add_box(parts.0, first)
  @add_box(parts.1, second)
  true
}

type Proposal { cut: Cut, first: Summary, second: Summary, score: F64 }

fn best_cut(survey: Survey, extent: Extent, waste: Waste) -> Proposal {
  var best: Proposal? = none
  for dimension in Dimension.all {
    count = slice_count(extent, dimension)
    if count == 1 { continue }
    summaries = List.filled_by(count, at => survey.summarize(slices(extent, dimension, at, at + 1)))
    for place in 0..count - 1 {
      first = Summary.of_all(summaries[..=place])
      second = Summary.of_all(summaries[place + 1..])
      left = if waste.0 > 0 {
        first.waste().0 + second.waste().0
      } else {
        first.waste().1 + second.waste().1
      }

      score = F64(left)
      if best is some(other) and other.score <= score { continue }
      best = Proposal { cut: Cut { dimension, place }, first, second, score }
    }
  }

  best else panic("a box of one cell is exact")
}
