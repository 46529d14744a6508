// Works out how often a summary lets through a key that it doesn't hold.

part of summary

import math { ExactSum }

// Returns the greatest sum of the rates of parts whose bounds all cover one key. Each of those
// parts is another chance for that key to get through. The sum may be more than 1.
pub fn Summary.false_positive_rate(self) -> F64 {
  claim if @all_parts().size <= 1 { identical(result, @filter.false_positive_rate()) }

  if @part_count() <= 1 { return @filter.false_positive_rate() }

  var edges = List<Edge>()
  for at in 0..@part_count() {
    part = @part_at(at)
    rate = part.filter.false_positive_rate()
    edges.push(Edge { key: part.bounds.low, is_end: false, rate })
    edges.push(Edge { key: part.bounds.high, is_end: true, rate })
  }

  // Starts go before ends, since parts that only touch both cover that key.
  edges.sort_by(edge => (edge.key, edge.is_end))

  // In a plain float, a part that had ended would leave its rounding error behind, and that could
  // hide a later one that's exactly at a report's threshold.
  var covering = ExactSum.new(), greatest = 0.0
  for edge in edges {
    covering.add(if edge.is_end { -edge.rate } else { edge.rate })
    greatest = max(greatest, covering.value())
  }

  greatest
}

// The key at which a part starts or ends, and that part's rate.
type Edge { key: [u8], is_end: Bool, rate: F64 }
