// Keeps a summary's keys in parts, so that a large batch doesn't saturate its one filter.

part of summary

import math { ExactSum }

// All that's kept of some of a summary's keys.
pub type Part {
  pub readonly bounds: Bounds,
  pub readonly filter: Filter,
  pub readonly count: Count?,  // This is unknown if the part is from a plain summary.
}
  claim @bounds.low <= @bounds.high and @filter.has_bits_for(hash_of(@bounds.low))

// Returns copies of the parts, in the order that they were begun. A summary of no keys has none,
// and any other that's plain has one.
pub fn Summary.parts(self) -> List<Part> {
  claim identical(result[..], @all_parts())

  if not @several.is_empty() { return @several }
  bounds = @bounds else return []
  [Part { bounds, filter: @filter, count: @lone_count }]
}

// Returns the greatest sum of the rates of parts whose bounds all cover one key. Each of those
// parts is another chance for that key to get through. The sum may be more than 1.
pub fn Summary.false_positive_rate(self) -> F64 {
  claim if @all_parts().size <= 1 { identical(result, @filter.false_positive_rate()) }

  if @several.is_empty() { return @filter.false_positive_rate() }

  var edges = List<Edge>()
  for part in @several {
    rate = part.filter.false_positive_rate()
    edges.push(Edge { key: part.bounds.low, is_end: false, rate })
    edges.push(Edge { key: part.bounds.high, is_end: true, rate })
  }

  // Starts go before ends, since parts that only touch both cover that key.
  edges.sort_by(edge => (edge.key, edge.is_end))

  // In a plain float, a part that had ended would leave its rounding error behind, and that could
  // hide a later one that's exactly at a report's threshold.
  var covering = ExactSum.new(), greatest = 0.0
  for edge in edges {
    covering.add(if edge.is_end { -edge.rate } else { edge.rate })
    greatest = max(greatest, covering.value())
  }

  greatest
}

// The key at which a part starts or ends, and that part's rate.
type Edge { key: [u8], is_end: Bool, rate: F64 }

// Returns false only if the key isn't in this part.
pub fn Part.may_hold(self, key: [u8]) -> Bool { @may_hold_hashed(key, hash_of(key)) }

fn Part.may_hold_hashed(self, key: [u8], hash: u64) -> Bool {
  @bounds.low <= key <= @bounds.high and @filter.has_bits_for(hash)
}

fn Summary.any_part_may_hold_hashed(self, key: [u8], hash: u64) -> Bool {
  claim result == any part in @several { part.may_hold_hashed(key, hash) }

  if not @is_in_order { return @several.any(part => part.may_hold_hashed(key, hash)) }

  // Only the first part that reaches the key can cover it.
  at = @several.partition_point(part => part.bounds.are_below(key))
  @several.get(at) is some(part) and part.may_hold_hashed(key, hash)
}

// Only the last part ever changes, so only it can put the parts out of order.
fn last_is_in_order(parts: [Part]) -> Bool {
  [.., previous, last] = parts else return true
  previous.bounds.are_below(last.bounds.low)
}

fn Part.of_key(shape: Shape, key: [u8]) -> Part {
  claim result.filter.shape == shape and result.count == 1 and result.may_hold(key)
  claim every mark: Mark { result.has(mark) == leaves(shape, key, mark) }

  var filter = Filter.new(shape)
  filter.add(hash_of(key))
  Part { bounds: Bounds { low: key, high: key }, filter, count: 1 }
}

fn Summary.last_part_may_hold(self, key: [u8]) -> Bool {
  if @several.last() is some(last) { last.may_hold(key) } else { @may_hold(key) }
}

// Returns the count that the last part would have if this many keys joined it, or none if they
// can't.
fn Summary.joined_count(self, added: Count?, part_size: Count) -> Count? {
  count = if @several.last() is some(last) { last.count } else { @lone_count }
  total = (try count) + (try added)
  if total <= part_size { total } else { none }
}

// Adds a key to a summary that has a part size.
fn Summary.add_to_parts(edit self, key: [u8], part_size: Count) {
  proved require @part_size is not none
  claim @filter.shape == old @filter.shape and @part_size == old @part_size
  claim took_key((old self).all_parts(), @all_parts(), key, part_size)
  claim every mark: Mark {
    @has(mark) == ((old self).has(mark) or leaves(@filter.shape, key, mark))
  }

  if @last_part_may_hold(key) { return }
  count = @joined_count(1, part_size) else return @push_part(Part.of_key(@filter.shape, key))

  hash = hash_of(key)
  if edit @several.last() is some(last) {
    last.bounds.widen(key, key)
    last.filter.add(hash)
    last.count = count
    @is_in_order = @is_in_order and last_is_in_order(@several)
  } else {
    @lone_count = count
  }

  widen(edit @bounds, key, key)
  @filter.add(hash)
}

// Adds another's part to a summary that has a part size.
fn Summary.add_part(edit self, take part: Part, part_size: Count) {
  proved require part.filter.shape == @filter.shape and @part_size is not none
  claim @filter.shape == old @filter.shape and @part_size == old @part_size
  claim every mark: Mark { @has(mark) == ((old self).has(mark) or (old part).has(mark)) }
  claim took_in((old self).all_parts(), @all_parts(), old part, part_size)

  count = @joined_count(part.count, part_size) else return @push_part(part)

  if edit @several.last() is some(last) {
    last.bounds.widen(part.bounds.low, part.bounds.high)
    last.filter.add_all(part.filter)
    last.count = count
    @is_in_order = @is_in_order and last_is_in_order(@several)
  } else {
    @lone_count = count
  }

  widen(edit @bounds, part.bounds.low, part.bounds.high)
  @filter.add_all(part.filter)
}

// Puts a part at the end, whole.
fn Summary.push_part(edit self, take part: Part) {
  proved require part.filter.shape == @filter.shape and @part_size is not none
  claim @filter.shape == old @filter.shape and @part_size == old @part_size
  claim every mark: Mark { @has(mark) == ((old self).has(mark) or (old part).has(mark)) }
  claim identical(@all_parts(), (old self).all_parts() + [old part])

  if @bounds is none {
    Part { bounds, filter, count } = take part
    self = Summary { bounds, filter, part_size: @part_size, lone_count: count }
    return
  }

  // A lone part needs a filter of its own once it has a second beside it.
  if @several.is_empty() { @several = @parts() }
  widen(edit @bounds, part.bounds.low, part.bounds.high)
  @filter.add_all(part.filter)
  @several.push(part)
  @is_in_order = @is_in_order and last_is_in_order(@several)
}

// Returns how many parts have only keys that are below the cutoff. It isn't enough that a part
// begins below it, since dropping that part would hide its greatest key, which the batch still
// holds.
internal fn Summary.count_expired(self, cutoff: [u8]) -> Size {
  claim result == @all_parts().size - unexpired(@all_parts(), cutoff).size

  if not @several.is_empty() { return @several.count(part => part.bounds.are_below(cutoff)) }
  if @bounds is some(bounds) and bounds.are_below(cutoff) { 1 } else { 0 }
}

// Returns a summary of just the other parts.
internal fn Summary.without_expired(self, cutoff: [u8]) -> Summary {
  claim result.filter.shape == @filter.shape and result.part_size == @part_size
  claim identical(result.all_parts(), unexpired(@all_parts(), cutoff))
  claim result.only_lost_keys_below(self, cutoff)

  if @count_expired(cutoff) == 0 { return self }

  // If there was only one part then it has expired, and this stays empty.
  var kept = Summary.new(@filter.shape, @part_size)
  for part in @several {
    invariant kept.filter.shape == @filter.shape and kept.part_size == @part_size

    if not part.bounds.are_below(cutoff) { kept.push_part(part) }
  }

  proof expiring_only_loses_old_keys(self, kept, cutoff)
  kept
}

// The claims are written in terms of these definitions.

internal spec fn Summary.all_parts(self) -> [Part] {
  if not @several.is_empty() { return @several }
  bounds = @bounds else return []
  [Part { bounds, filter: @filter, count: @lone_count }]
}

spec fn any_has(parts: [Part], mark: Mark) -> Bool {
  any part in parts { part.has(mark) }
}

// This is `may_hold` for use in a definition. A proof has to cover keys of any size, but it can
// only pass ordinary code a key that would fit in memory, so a longer one counts as ruled out.
spec fn Part.may_hold_any_size(self, key: [u8]) -> Bool {
  key.size <= Size.max_items() and @may_hold(key)
}

spec fn any_part_may_hold(parts: [Part], key: List<u8>) -> Bool {
  any part in parts { part.may_hold_any_size(key) }
}

// The parts that have a key at the cutoff or above, in order.
internal spec fn unexpired(parts: [Part], cutoff: [u8]) -> [Part] {
  parts.filter(part => cutoff <= part.bounds.high)
}

// Whether it lets no new key through, and gives the same answer as before from the cutoff on.
internal spec fn Summary.only_lost_keys_below(self, before: Summary, cutoff: [u8]) -> Bool {
  every key: List<u8> {
    if @may_hold(key) { before.may_hold(key) } else { key < cutoff or not before.may_hold(key) }
  }
}

// Whether each part is wholly before the later ones.
spec fn are_in_order(parts: [Part]) -> Bool {
  every at, part in parts {
    every earlier in 0..at { parts[earlier].bounds.high < part.bounds.low }
  }
}

// Whether the parts are in order, and each has the part size as its count. The last may have less.
internal spec fn are_cut(parts: [Part], part_size: Int) -> Bool {
  are_in_order(parts) and every at, part in parts {
    part.count is some(count) and (count == part_size or at == parts.size - 1 and count < part_size)
  }
}

// Whether each part is within the part size, unless it's one that already existed.
internal spec fn none_grew_past(part_size: Int, existing: [Part], parts: [Part]) -> Bool {
  every part in parts {
    (part.count is some(count) and count <= part_size)
      or any was in existing { identical(was, part) }
  }
}

// Whether a key was skipped if the last part let it through, joined that if there was room, and
// otherwise began a new part.
internal spec fn took_key(before: [Part], after: [Part], key: [u8], part_size: Int) -> Bool {
  if before.last() is some(last) and last.may_hold_any_size(key) { return identical(after, before) }
  kept = before.size - if has_room(before, 1, part_size) { 1 } else { 0 }
  if after.size != kept + 1 or not identical(after[..kept], before[..kept]) { return false }

  part = after[kept]
  part.may_hold_any_size(key)
    and if before.get(kept) is some(was) {
      part.filter.shape == was.filter.shape
        and (part.count, was.count) is (some(total), some(earlier))
        and total == earlier + 1
        and every mark: Mark {
          part.has(mark) == (was.has(mark) or leaves(part.filter.shape, key, mark))
        }
    } else {
      part.count == 1
        and every mark: Mark { part.has(mark) == leaves(part.filter.shape, key, mark) }
    }
}

// Whether a part joined the last one if there was room, and otherwise went at the end.
spec fn took_in(before: [Part], after: [Part], part: Part, part_size: Int) -> Bool {
  if not has_room(before, part.count, part_size) { return identical(after, before + [part]) }
  last = before.size - 1
  after.size == before.size
    and (every at in 0..last { identical(after[at], before[at]) })
    and is_join_of(after[last], before[last], part)
}

spec fn has_room(parts: [Part], added: Count?, part_size: Int) -> Bool {
  parts.last() is some(last)
    and last.count is some(ours)
    and added is some(theirs)
    and ours + theirs <= part_size
}

spec fn is_join_of(joined: Part, first: Part, second: Part) -> Bool {
  joined.filter.shape == first.filter.shape
    and joined.filter.shape == second.filter.shape
    and (joined.count, first.count, second.count) is (some(total), some(ours), some(theirs))
    and total == ours + theirs
    and every mark: Mark { joined.has(mark) == (first.has(mark) or second.has(mark)) }
}
