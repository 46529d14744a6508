// Stores a summary's parts, which keep a large batch from saturating its one filter.

part of summary

// All that's kept of some of a summary's keys.
pub type Part {
  pub readonly bounds: Bounds,
  pub readonly filter: Filter,
  pub readonly count: Count?,  // This is unknown if the part is from a plain summary.
}
  claim @bounds.low <= @bounds.high and @filter.has_bits_for(hash_of(@bounds.low))

// A part that's borrowed from a summary. It reads the same, however the part is stored.
type PartView { bounds: read Bounds, filter: read Filter, count: Count? }
  claim @bounds.low <= @bounds.high and @filter.has_bits_for(hash_of(@bounds.low))

fn PartView.to_part(self) -> Part { Part { bounds: @bounds, filter: @filter, count: @count } }

// Returns copies of the parts, in the order that they were begun. A summary of no keys has none,
// and any other that's plain has one.
pub fn Summary.parts(self) -> List<Part> {
  claim identical(result[..], @all_parts())

  List.filled_by(@part_count(), at => @part_at(at).to_part())
}

fn Summary.part_count(self) -> Size {
  claim result == @all_parts().size

  if not @several.is_empty() { @several.size } else if @bounds is none { 0 } else { 1 }
}

fn Summary.part_at(self, at: Size) -> PartView {
  proved require at < @part_count()
  claim identical(result.to_part(), @all_parts()[at])

  if @several.get(at) is some(part) {
    return PartView { bounds: part.bounds, filter: part.filter, count: part.count }
  }

  PartView { bounds: @bounds else never, filter: @filter, count: @lone_count }
}

fn Summary.last_part(self) -> PartView? { @part_at(try Size.of(@part_count() - 1)) }

// Only the last part ever changes, so only it can put the parts out of order.
fn last_is_in_order(parts: [Part]) -> Bool {
  [.., previous, last] = parts else return true
  previous.bounds.are_below(last.bounds.low)
}

// Puts a part at the end, whole.
fn Summary.push_part(edit self, take part: Part) {
  proved require part.filter.shape == @filter.shape and @part_size is not none
  claim @filter.shape == old @filter.shape and @part_size == old @part_size
  claim every mark: Mark { @has(mark) == ((old self).has(mark) or (old part).has(mark)) }
  claim identical(@all_parts(), (old self).all_parts() + [old part])

  if @bounds is none {
    Part { bounds, filter, count } = take part
    self = Summary { bounds, filter, part_size: @part_size, lone_count: count }
    return
  }

  // A lone part needs a filter of its own once it has a second beside it.
  if @several.is_empty() { @several = @parts() }
  widen(edit @bounds, part.bounds.low, part.bounds.high)
  @filter.add_all(part.filter)
  @several.push(part)
  @is_in_order = @is_in_order and last_is_in_order(@several)
}

// The claims are written in terms of these definitions.

internal spec fn Summary.all_parts(self) -> [Part] {
  if not @several.is_empty() { return @several }
  bounds = @bounds else return []
  [Part { bounds, filter: @filter, count: @lone_count }]
}

spec fn any_has(parts: [Part], mark: Mark) -> Bool {
  any part in parts { part.has(mark) }
}

// Whether each part is wholly before the later ones.
spec fn are_in_order(parts: [Part]) -> Bool {
  every at, part in parts {
    every earlier in 0..at { parts[earlier].bounds.high < part.bounds.low }
  }
}

// Whether the parts are in order, and each has the part size as its count. The last may have less.
internal spec fn are_cut(parts: [Part], part_size: Int) -> Bool {
  are_in_order(parts) and every at, part in parts {
    part.count is some(count) and (count == part_size or at == parts.size - 1 and count < part_size)
  }
}
