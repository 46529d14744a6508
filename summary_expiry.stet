// Drops the parts whose keys are all below a cutoff.

part of summary

// Returns how many parts have only keys that are below the cutoff. It isn't enough that a part
// begins below it, since dropping that part would hide its greatest key, which the batch still
// holds.
internal fn Summary.count_expired(self, cutoff: [u8]) -> Size {
  claim result == @all_parts().size - unexpired(@all_parts(), cutoff).size

  @count_parts(bounds => bounds.are_below(cutoff))
}

// Returns a summary of just the other parts.
internal fn Summary.without_expired(self, cutoff: [u8]) -> Summary {
  claim result.filter.shape == @filter.shape and result.part_size == @part_size
  claim identical(result.all_parts(), unexpired(@all_parts(), cutoff))
  claim result.only_lost_keys_below(self, cutoff)

  var kept = Summary.new(@filter.shape, @part_size)
  for at in 0..@part_count() {
    invariant kept.filter.shape == @filter.shape and kept.part_size == @part_size

    part = @part_at(at)
    if not part.bounds.are_below(cutoff) { kept.push_part(part.to_part()) }
  }

  proof expiring_only_loses_old_keys(self, kept, cutoff)
  kept
}

// The claims are written in terms of these definitions.

// The parts that have a key at the cutoff or above, in order.
internal spec fn unexpired(parts: [Part], cutoff: [u8]) -> [Part] {
  parts.filter(part => cutoff <= part.bounds.high)
}

// Whether it lets no new key through, and gives the same answer as before from the cutoff on.
internal spec fn Summary.only_lost_keys_below(self, before: Summary, cutoff: [u8]) -> Bool {
  every key: List<u8> {
    if @may_hold(key) { before.may_hold(key) } else { key < cutoff or not before.may_hold(key) }
  }
}
