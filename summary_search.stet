// Tests whether a summary lets a key through. Each name with `may_hold` in it takes a key, and its
// ending says how it differs from `may_hold` itself.

part of summary

// Returns false only if the key was never added.
pub fn Summary.may_hold(self, key: [u8]) -> Bool { @may_hold_hashed(key, hash_of(key)) }

// Does the same for a caller that has already hashed the key.
internal fn Summary.may_hold_hashed(self, key: [u8], hash: u64) -> Bool {
  if not @may_hold_overall(key, hash) { return false }

  // A lone part has just been tested, since it has the summary's own bounds and filter.
  :several(list) = @stored else return true
  list.may_hold_hashed(key, hash)
}

// Tests just the summary's own bounds and filter, which may let through more than its parts do.
internal fn Summary.may_hold_overall(self, key: [u8], hash: u64) -> Bool {
  @bounds is some(bounds) and bounds.low <= key <= bounds.high and @filter.has_bits_for(hash)
}

// Returns false only if the key isn't in this part.
pub fn Part.may_hold(self, key: [u8]) -> Bool { @view().may_hold_hashed(key, hash_of(key)) }

fn PartView.may_hold_hashed(self, key: [u8], hash: u64) -> Bool {
  @bounds.low <= key <= @bounds.high and @filter.has_bits_for(hash)
}

fn PartList.may_hold_hashed(self, key: [u8], hash: u64) -> Bool {
  claim result == any part in @parts { part.view().may_hold_hashed(key, hash) }

  if not @is_in_order {
    return @parts.any(part => part.view().may_hold_hashed(key, hash))
  }

  // Only the first part that reaches the key can cover it.
  at = @parts.partition_point(part => part.bounds.are_below(key))
  @parts.get(at) is some(part) and part.view().may_hold_hashed(key, hash)
}

// The claims are written in terms of these definitions.

// This is `may_hold` for use in a definition. A proof has to cover keys of any size, but it can
// only pass ordinary code a key that would fit in memory, so a longer one counts as ruled out.
spec fn Part.may_hold_any_size(self, key: [u8]) -> Bool {
  key.size <= Size.max_items() and @may_hold(key)
}

spec fn any_part_may_hold(parts: [Part], key: List<u8>) -> Bool {
  any part in parts { part.may_hold_any_size(key) }
}
