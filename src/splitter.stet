// Grows the tree of boxes, one split at a time. It always splits the box that overstates the
// weather most, so that any start of the tree is a good use of its bytes.
import ./coverage { Extent }
import ./cuts { Cut, Dimension, slice_count, slices, span_of }
import ./encoder { Node, Split }
import ./limits { Limits }
import ./summary { Summary, Survey, Waste }

// `wastes` has the waste that was measured for each node of the tree.
pub type Splitter {
  pub readonly tree: List<Node>,
  candidates: Heap<Candidate>,
  wastes: ProofOnly<List<Waste>>,
}
  claim @wastes.size == @tree.size
  claim is_heap(@candidates.items(), is_more_urgent)

  // The candidates are just the boxes that are waiting, once each.
  claim every candidate in @candidates.items() {
    candidate.at < @tree.size
      and @is_waiting(candidate.at)
      and candidate.waste == @wastes[candidate.at]
      and @candidates.items().count_of(candidate) == 1
  }
  claim every at in 0..@tree.size {
    if @is_waiting(at) {
      @candidates.items().has(Candidate { at, waste: @wastes[at] })
    }
  }

// Whether a box isn't exact, and hasn't been split.
spec fn Splitter.is_waiting(self, at: Size) -> Bool {
  at < @tree.size and at < @wastes.size and @tree[at].split is none and @wastes[at] != (0, 0)
}

type Candidate { at: Size, waste: Waste }

fn is_more_urgent(a: Candidate, b: Candidate) -> Bool { (a.waste, b.at) > (b.waste, a.at) }

pub fn Splitter.new(survey: Survey) -> Splitter {
  var splitter = Splitter { tree: [], candidates: Heap(), wastes: proof_only([]) }
  whole = survey.grid.coverage.extent()
  splitter.add_box(whole, survey.summarize(whole), survey.limits)
  splitter
}

fn Splitter.add_box(edit self, extent: Extent, summary: Summary, limits: Limits?) {
  claim @tree == old @tree + [Node { extent, weather: summary.weather() }]
  claim @wastes == old @wastes + [summary.waste(limits)]

  waste = summary.waste(limits)
  if waste != (0, 0) {
    @candidates.push(Candidate { at: @tree.size, waste }, is_more_urgent)
  }

  @tree.push(Node { extent, weather: summary.weather() })
  @wastes = proof_only(@wastes + [waste])
}

// Returns false if every box is exact already.
pub fn Splitter.split_next(edit self, survey: Survey) -> Bool {
  claim if not result {
    every at in 0..old @tree.size { not (old self).is_waiting(at) }
  }

  claim if result {
    any at in 0..old @tree.size { (old self).is_waiting(at) and @tree[at].split is not none }
  }

  // No waiting box wastes more on its reachable cells than the one that's split, or as much on
  // those and more on the rest.
  claim every at in 0..old @tree.size {
    if @tree[at] != (old @tree)[at] {
      every other in 0..old @tree.size {
        if (old self).is_waiting(other) {
          (old @wastes)[other].0 < (old @wastes)[at].0
            or ((old @wastes)[other].0 == (old @wastes)[at].0
              and (old @wastes)[other].1 <= (old @wastes)[at].1)
        }
      }
    }
  }

  Candidate { at, waste } = @candidates.pop(is_more_urgent) else return false
  extent = @tree[at].extent
  Proposal { cut, first, second, .. } = best_cut(survey, extent, waste)
  @tree[at].split = Split { cut, first_part: @tree.size }
  parts = cut.parts(extent)
  @add_box(parts.0, first, survey.limits)
  @add_box(parts.1, second, survey.limits)
  true
}

type Proposal { cut: Cut, first: Summary, second: Summary, score: F64 }

// Often no one cut helps much, as when a storm lies across both parts of each. Shaving off a sliver
// may then score best, though halving the box does more for later cuts. So an even cut is favored.
const evenness_discount = 0.3

fn best_cut(survey: Survey, extent: Extent, waste: Waste) -> Proposal {
  var best: Proposal? = none
  for dimension in Dimension.all {
    count = slice_count(extent, dimension)
    if count == 1 { continue }
    summaries = List.filled_by(count, at => survey.summarize(slices(extent, dimension, at, at + 1)))
    for place in 0..count - 1 {
      first = Summary.of_all(summaries[..=place])
      second = Summary.of_all(summaries[place + 1..])
      cut = Cut { dimension, place }
      left = waste_left(waste, first.waste(survey.limits), second.waste(survey.limits))
      mixing = first.cost_of_mixing(survey.limits) + second.cost_of_mixing(survey.limits)
      score = (F64(left) + mixing) * (1.0 - evenness_discount * evenness(cut, extent))
      if best is some(other) and other.score <= score { continue }
      best = Proposal { cut, first, second, score }
    }
  }

  best else panic("a box of one cell is exact")
}

// The cells that are out of reach only count once the reachable ones are exact.
fn waste_left(whole: Waste, first: Waste, second: Waste) -> Int {
  if whole.0 > 0 { first.0 + second.0 } else { first.1 + second.1 }
}

// Returns the thickness of the thinner part, as a share of the box's longest side.
fn evenness(cut: Cut, extent: Extent) -> F64 {
  (first, second) = cut.parts(extent)
  thinner = min(span_of(first, cut.dimension).length(), span_of(second, cut.dimension).length())
  longest = max(extent.times.length(), max(extent.rows.length(), extent.columns.length()))
  F64(thinner) / F64(longest)
}
