// Keeps a summary's keys in parts, so that a large batch doesn't saturate its one filter.

part of summary

import math { ExactSum }

// All that's kept of some of a summary's keys.
pub type Part {
  pub readonly bounds: Bounds,
  pub readonly filter: Filter,
  pub readonly count: Count?,  // This is unknown if the part is from a plain summary.
}

// Returns copies of the parts, in the order that they were begun. A summary of no keys has none,
// and any other that's plain has one.
pub fn Summary.parts(self) -> List<Part> {
  if not @several.is_empty() { return @several }
  bounds = @bounds else return []
  [Part { bounds, filter: @filter, count: @lone_count }]
}

// Returns the greatest sum of the rates of parts whose bounds all cover one key. Each of those
// parts is another chance for that key to get through. The sum may be more than 1.
pub fn Summary.false_positive_rate(self) -> F64 {
  if @several.is_empty() { return @filter.false_positive_rate() }

  var edges = List<Edge>()
  for part in @several {
    rate = part.filter.false_positive_rate()
    edges.push(Edge { key: part.bounds.low, is_end: false, rate })
    edges.push(Edge { key: part.bounds.high, is_end: true, rate })
  }

  // Starts go before ends, since parts that only touch both cover that key.
  edges.sort_by(edge => (edge.key, edge.is_end))

  // In a plain float, a part that had ended would leave its rounding error behind, and that could
  // hide a later one that's exactly at a report's threshold.
  var covering = ExactSum.new(), greatest = 0.0
  for edge in edges {
    covering.add(if edge.is_end { -edge.rate } else { edge.rate })
    greatest = max(greatest, covering.value())
  }

  greatest
}

// The key at which a part starts or ends, and that part's rate.
type Edge { key: [u8], is_end: Bool, rate: F64 }

// Returns false only if the key isn't in this part.
pub fn Part.may_hold(self, key: [u8]) -> Bool { @admits(key, hash_of(key)) }

fn Part.admits(self, key: [u8], hash: u64) -> Bool {
  @bounds.low <= key <= @bounds.high and @filter.may_hold(hash)
}

fn Part.of_key(shape: Shape, key: [u8]) -> Part {
  var filter = Filter.new(shape)
  filter.add(hash_of(key))
  Part { bounds: Bounds { low: key, high: key }, filter, count: 1 }
}

fn Summary.last_part_may_hold(self, key: [u8]) -> Bool {
  if @several.last() is some(last) { last.may_hold(key) } else { @may_hold(key) }
}

// Returns the count that the last part would have if this many keys joined it, or none if they
// can't.
fn Summary.joined_count(self, added: Count?, part_size: Count) -> Count? {
  count = if @several.last() is some(last) { last.count } else { @lone_count }
  total = (try count) + (try added)
  if total <= part_size { total } else { none }
}

// Adds a key to a summary that has a part size.
fn Summary.add_to_parts(edit self, key: [u8], part_size: Count) {
  if @last_part_may_hold(key) { return }
  count = @joined_count(1, part_size) else return @push_part(Part.of_key(@filter.shape, key))

  hash = hash_of(key)
  if edit @several.last() is some(last) {
    last.bounds.widen(key, key)
    last.filter.add(hash)
    last.count = count
  } else {
    @lone_count = count
  }

  widen(edit @bounds, key, key)
  @filter.add(hash)
}

// Adds another's part to a summary that has a part size.
fn Summary.add_part(edit self, take part: Part, part_size: Count) {
  count = @joined_count(part.count, part_size) else return @push_part(part)

  if edit @several.last() is some(last) {
    last.bounds.widen(part.bounds.low, part.bounds.high)
    last.filter.add_all(part.filter)
    last.count = count
  } else {
    @lone_count = count
  }

  widen(edit @bounds, part.bounds.low, part.bounds.high)
  @filter.add_all(part.filter)
}

// Puts a part at the end, whole.
fn Summary.push_part(edit self, take part: Part) {
  // A lone part needs a filter of its own once it has a second beside it.
  if @several.is_empty() { @several = @parts() }

  widen(edit @bounds, part.bounds.low, part.bounds.high)
  @filter.add_all(part.filter)
  if @several.is_empty() { @lone_count = part.count } else { @several.push(part) }
}
