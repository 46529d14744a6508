// Stores a summary's parts, which keep a large batch from saturating its one filter. Other code
// reads them through `PartView`, and changes them by `push_part` and `grow_last_part`. Only the
// search looks at how they're stored.

part of summary

// All that's kept of some of a summary's keys.
pub type Part {
  pub readonly bounds: Bounds,
  pub readonly filter: Filter,
  pub readonly count: Count?,  // This is unknown if the part is from a plain summary.
}
  claim @bounds.low <= @bounds.high and @filter.has_bits_for(hash_of(@bounds.low))

// A part that's borrowed from a summary. It reads the same, however the part is stored.
internal type PartView { bounds: read Bounds, filter: read Filter, count: Count? }
  claim @bounds.low <= @bounds.high and @filter.has_bits_for(hash_of(@bounds.low))

fn Part.view(self) -> PartView { PartView { bounds: @bounds, filter: @filter, count: @count } }

fn PartView.to_part(self) -> Part { Part { bounds: @bounds, filter: @filter, count: @count } }

// A lone part has the summary's own bounds and filter, so just its count is kept, and the summary
// takes one filter's memory. A summary of no keys is stored in that way too.
type StoredParts = lone(Count?) | several(PartList)

// If the parts are in order, a key's part can be found by a binary search.
type PartList { parts: List<Part>, is_in_order: Bool }
  claim @is_in_order == are_in_order(@parts)

// Returns copies of the parts, in the order that they were begun. A summary of no keys has none,
// and any other that's plain has one.
pub fn Summary.parts(self) -> List<Part> {
  claim identical(result[..], @all_parts())

  if @stored is :several(list) { return list.parts }
  if @last_part() is some(lone) { [lone.to_part()] } else { [] }
}

fn Summary.last_part(self) -> PartView? { @part_at(try Size.of(@part_count() - 1)) }

fn Summary.part_count(self) -> Size {
  claim result == @all_parts().size

  match @stored {
    :lone(_) => if @bounds is none { 0 } else { 1 }
    :several(list) => list.parts.size
  }
}

fn Summary.part_at(self, at: Size) -> PartView {
  proved require at < @part_count()
  claim identical(result.to_part(), @all_parts()[at])

  match @stored {
    :lone(count) => PartView { bounds: @bounds else never, filter: @filter, count }
    :several(list) => list.parts[at].view()
  }
}

// Returns how many parts have bounds that pass a test. This is faster than a loop over `part_at`.
fn Summary.count_parts(self, test: fn(Bounds) -> Bool) -> Size {
  match @stored {
    :lone(_) => if @bounds is some(bounds) and test(bounds) { 1 } else { 0 }
    :several(list) => list.parts.count(part => test(part.bounds))
  }
}

// Returns a summary of just this part, which gives it its bounds and filter.
fn Summary.of_part(take part: Part, part_size: Count?) -> Summary {
  proved require part_size is not none or part.count is none

  Part { bounds, filter, count } = take part
  Summary { bounds, filter, part_size, stored: :lone(count) }
}

// Puts a part at the end, whole. A plain summary can only be given its first.
fn Summary.push_part(edit self, take part: Part) {
  proved require part.filter.shape == @filter.shape
  proved require @part_size is not none or (@bounds is none and part.count is none)
  claim @filter.shape == old @filter.shape and @part_size == old @part_size
  claim every mark: Mark { @has(mark) == ((old self).has(mark) or (old part).has(mark)) }
  claim identical(@all_parts(), (old self).all_parts() + [old part])

  if @bounds is none {
    self = Summary.of_part(part, @part_size)
    return
  }

  // A lone part needs a filter of its own once it has a second beside it.
  if @stored is :lone(_) {
    @stored = :several(PartList { parts: @parts(), is_in_order: true })
  }

  edit bounds = @bounds else never
  bounds.widen(part.bounds.low, part.bounds.high)
  @filter.add_all(part.filter)

  :several(list) = edit @stored else never
  list.parts.push(part)
  update_order(list.parts, edit list.is_in_order)
}

// Has the last part take in an addition, and gives it this count.
fn Summary.grow_last_part(edit self, added: Addition, count: Count) {
  proved require added.suits(@filter.shape) and @part_size is not none and @bounds is not none
  claim @filter.shape == old @filter.shape and @part_size == old @part_size
  claim every mark: Mark {
    @has(mark) == ((old self).has(mark) or added.has(@filter.shape, mark))
  }

  claim last_grew((old self).all_parts(), @all_parts(), added, count)

  match edit @stored {
    :lone(own) => own = count
    :several(list) => {
      edit last = list.parts[list.parts.size - 1]
      added.merge_into(edit last.bounds, edit last.filter)
      last.count = count
      update_order(list.parts, edit list.is_in_order)
    }
  }

  edit bounds = @bounds else never
  added.merge_into(edit bounds, edit @filter)
}

// Only the last part ever changes, so only it can put the parts out of order.
fn update_order(parts: [Part], edit is_in_order: Bool) {
  if is_in_order and parts is [.., previous, last] {
    is_in_order = previous.bounds.are_below(last.bounds.low)
  }
}

// The claims are written in terms of these definitions.

internal spec fn Summary.all_parts(self) -> [Part] {
  match @stored {
    :lone(count) => if @bounds is some(bounds) {
      [Part { bounds, filter: @filter, count }]
    } else {
      []
    }
    :several(list) => list.parts
  }
}

spec fn any_has(parts: [Part], mark: Mark) -> Bool {
  any part in parts { part.has(mark) }
}

// Whether each part is wholly before the later ones.
spec fn are_in_order(parts: [Part]) -> Bool {
  every at, part in parts {
    every earlier in 0..at { parts[earlier].bounds.high < part.bounds.low }
  }
}

// Whether the parts are in order, and each has the part size as its count. The last may have less.
internal spec fn are_cut(parts: [Part], part_size: Int) -> Bool {
  are_in_order(parts) and every at, part in parts {
    part.count is some(count) and (count == part_size or at == parts.size - 1 and count < part_size)
  }
}

// Whether the last part took in an addition and was given this count, and no other changed.
spec fn last_grew(before: [Part], after: [Part], added: Addition, count: Int) -> Bool {
  (some(was), some(last)) = (before.last(), after.last()) else return false
  after.size == before.size
    and identical(after[..after.size - 1], before[..before.size - 1])
    and last.filter.shape == was.filter.shape
    and last.count is some(own)
    and own == count
    and (if added is :key(key, _) { last.may_hold_any_size(key) })
    and every mark: Mark {
      last.has(mark) == (was.has(mark) or added.has(was.filter.shape, mark))
    }
}
