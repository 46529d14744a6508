// Lemmas for the summary's claims.

part of summary

// A summary's own bounds and filter never rule out a key that one of its parts lets through.
internal proof fn answers_as_its_parts_do(summary: Summary) {
  claim every key: List<u8> {
    summary.may_hold(key) == any_part_may_hold(summary.all_parts(), key)
  }

  prove every part in summary.all_parts() { is_within(part, summary.bounds, summary.filter) } by {
    marks_show_it_is_within(part, summary.bounds, summary.filter)
  }
}

// This is how the tree finds a batch to remove.
internal proof fn least_key_gets_through(summary: Summary) {
  claim if summary.bounds is some(bounds) { summary.may_hold(bounds.low) }

  if summary.bounds is some(bounds) and summary.stored is :several(_) {
    prove summary.has(:starts_by(bounds.low))
    if summary.all_parts().first_where(part => part.has(:starts_by(bounds.low))) is some(lowest) {
      marks_show_it_is_within(lowest, summary.bounds, summary.filter)
    }
  }
}

spec fn is_within(part: Part, bounds: Bounds?, filter: Filter) -> Bool {
  starts_by(bounds, part.bounds.low) and reaches(bounds, part.bounds.high) and every hash: u64 {
    if part.filter.has_bits_for(hash) { filter.has_bits_for(hash) }
  }
}

proof fn marks_show_it_is_within(part: Part, bounds: Bounds?, filter: Filter) {
  require part.filter.shape == filter.shape
  require every mark: Mark {
    if part.has(mark) { has_mark(bounds, filter, mark) }
  }

  claim is_within(part, bounds, filter)

  prove every bit: Int {
    if part.has(:bit(bit)) { has_mark(bounds, filter, :bit(bit)) }
  }

  prove part.has(:starts_by(part.bounds.low)) and part.has(:reaches(part.bounds.high))
}

proof fn joining_loses_no_key(part: Part, joined: Part) {
  require part.filter.shape == joined.filter.shape
  require every mark: Mark {
    if part.has(mark) { joined.has(mark) }
  }

  claim every key: List<u8> {
    if part.may_hold(key) { joined.may_hold(key) }
  }

  marks_show_it_is_within(part, joined.bounds, joined.filter)
}

proof fn taking_in_loses_no_key(before: [Part], after: [Part], part: Part, part_size: Int) {
  require took_in(before, after, part, part_size)
  claim every key: List<u8> {
    if any_part_may_hold(before, key) or part.may_hold(key) { any_part_may_hold(after, key) }
  }

  if has_room(before, part.count, part_size) {
    joining_loses_no_key(part, after[after.size - 1])
    joining_loses_no_key(before[before.size - 1], after[after.size - 1])
  }
}

proof fn combining_loses_no_key(before: Summary, after: Summary, part: Part, part_size: Int) {
  require took_in(before.all_parts(), after.all_parts(), part, part_size)
  claim every key: List<u8> {
    if before.may_hold(key) or part.may_hold(key) { after.may_hold(key) }
  }

  answers_as_its_parts_do(before)
  answers_as_its_parts_do(after)
  taking_in_loses_no_key(before.all_parts(), after.all_parts(), part, part_size)
}

proof fn adding_loses_no_key(before: Summary, after: Summary, key: List<u8>, part_size: Int) {
  require key.size <= Size.max_items()
  require took_key(before.all_parts(), after.all_parts(), key, part_size)
  claim after.may_hold(key)
  claim every other: List<u8> {
    if before.may_hold(other) { after.may_hold(other) }
  }

  answers_as_its_parts_do(after)
  taking_a_key_loses_none(before.all_parts(), after.all_parts(), key, part_size)
}

proof fn taking_a_key_loses_none(before: [Part], after: [Part], key: List<u8>, part_size: Int) {
  require took_key(before, after, key, part_size)
  claim any_part_may_hold(after, key)
  claim every other: List<u8> {
    if any_part_may_hold(before, other) { any_part_may_hold(after, other) }
  }

  if before.last() is some(last) { joining_loses_no_key(last, after[before.size - 1]) }
}

// Whether the parts were cut from sorted keys, of which this was the last.
spec fn are_cut_up_to(parts: [Part], part_size: Int, key: [u8]) -> Bool {
  are_cut(parts, part_size)
    and parts.last() is some(last)
    and last.bounds.high == key
    and last.may_hold_any_size(key)
}

proof fn cutting_goes_on(
  before: [Part],
  after: [Part],
  previous: List<u8>,
  key: List<u8>,
  part_size: Count,
) {
  require took_key(before, after, key, part_size)
  require before.is_empty() or (are_cut_up_to(before, part_size, previous) and previous <= key)
  claim are_cut_up_to(after, part_size, key)

  if after.last() is some(last) and (before.is_empty() or previous != key) {
    prove last.has(:starts_by(last.bounds.low)) and last.has(:reaches(last.bounds.high))
    prove last.bounds.high == key
    prove if before.get(after.size - 1) is some(was) {
      was.bounds.low <= last.bounds.low
    } else {
      last.bounds.low == key
    }
  }
}

proof fn expiring_only_loses_old_keys(before: Summary, after: Summary, cutoff: [u8]) {
  require identical(after.all_parts(), unexpired(before.all_parts(), cutoff))
  claim after.only_lost_keys_below(before, cutoff)

  answers_as_its_parts_do(before)
  answers_as_its_parts_do(after)
}

proof fn plain_reads_back(summary: Summary) {
  require summary.part_size is none
  claim Summary.from_bytes(summary.filter.shape, summary.to_bytes()).is_copy_of(summary)

  words_read_back(summary.filter)
}

proof fn parts_read_back(summary: Summary, saved: SavedParts) {
  require saved.describes(summary)
  claim Summary.from_bytes(summary.filter.shape, Saved.in_parts(saved).encode()).is_copy_of(summary)
}

// A summary whose parts are copies of another's has the same bounds, bits and answers.
proof fn copy_is_alike(loaded: Summary, summary: Summary) {
  require loaded.is_copy_of(summary)
  claim loaded.bounds == summary.bounds
  claim every bit: Int { loaded.filter.has_bit(bit) == summary.filter.has_bit(bit) }
  claim every key: List<u8> { loaded.may_hold(key) == summary.may_hold(key) }

  copies_are_alike(loaded.all_parts(), summary.all_parts())
  marks_settle_it(loaded, summary)
  answers_as_its_parts_do(loaded)
}

proof fn copies_are_alike(ours: [Part], theirs: [Part]) {
  require ours.size == theirs.size and every at, part in ours { part.is_copy_of(theirs[at]) }
  claim every mark: Mark { any_has(ours, mark) == any_has(theirs, mark) }
  claim every key: List<u8> {
    any_part_may_hold(ours, key) == any_part_may_hold(theirs, key)
  }
}

proof fn marks_settle_it(first: Summary, second: Summary) {
  require every mark: Mark { first.has(mark) == second.has(mark) }
  claim first.bounds == second.bounds
  claim every bit: Int { first.filter.has_bit(bit) == second.filter.has_bit(bit) }

  prove every bit: Int { first.has(:bit(bit)) == second.has(:bit(bit)) }

  if first.bounds is some(ours) {
    prove first.has(:starts_by(ours.low)) and first.has(:reaches(ours.high))
  }

  if second.bounds is some(theirs) {
    prove second.has(:starts_by(theirs.low)) and second.has(:reaches(theirs.high))
  }
}
