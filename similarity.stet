// Judges which summaries belong together. This only decides how much of the tree a lookup can skip,
// and never what it finds.

import ./summary { Bounds, Summary }

// Distances are compared field by field, and the least is the best match.
pub type Distance {
  unshared: F64,   // The share of the newcomer's keys that the group seems not to have.
  stretch: F64,    // The logarithm of how far the group's bounds would have to move.
  crowding: Size,  // The bits that the group has set, so that a tie goes to the emptier one.
}

Distance is Ordered

pub fn Distance.shares_keys(self) -> Bool { @unshared < 1.0 }

// A key or two in common, such as a header that every batch has, doesn't make batches alike.
pub fn Distance.shares_many_keys(self) -> Bool { @unshared < 0.9 }

// Returns how badly a newcomer would fit in a group. Most of an insertion's time goes on counting
// bits here, and `simd` lets that use the processor's own instruction.
pub simd fn distance(group: Summary, newcomer: Summary) -> Distance {
  (some(ours), some(theirs)) = (group.bounds, newcomer.bounds)
    else return Distance { unshared: 1.0, stretch: F64.infinity(), crowding: 0 }

  stretch = max(log_gap(theirs.low, ours.low), log_gap(ours.high, theirs.high))

  // If the bounds are apart then no key is shared, and the filters needn't be read.
  if not overlap(ours, theirs) { return Distance { unshared: 1.0, stretch, crowding: 0 } }

  crowding = group.filter.bits_set()
  shared = share_beyond_chance(
    bits: F64(group.filter.shape.bits),
    ours: F64(crowding),
    theirs: F64(newcomer.filter.bits_set()),
    both: F64(group.filter.bits_shared(newcomer.filter)),
  )

  Distance { unshared: 1.0 - shared, stretch, crowding }
}

fn overlap(a: Bounds, b: Bounds) -> Bool { a.low <= b.high and b.low <= a.high }

// Estimates what share of their keys we have too, from how many bits are set in each filter and in
// both. Unrelated filters share bits by chance, and the fuller they are the more they share, so a
// plain count would send every batch to the fullest group. What chance could explain counts as 0,
// which leaves the choice to the bounds.
fn share_beyond_chance(bits: F64, ours: F64, theirs: F64, both: F64) -> F64 {
  expected = ours * theirs / bits
  deviation = (expected * (1.0 - ours / bits) * (1.0 - theirs / bits)).sqrt()
  if both - expected <= 1.0 + 4.0 * deviation { return 0.0 }
  (both - expected) / (theirs - expected)
}

// Reads two keys as fractions in base 256, and returns the logarithm of how far `to` is past
// `from`, or minus infinity if it isn't. The gap itself would be too small for a float if the keys
// had a long prefix in common, as paths do.
fn log_gap(from: [u8], to: [u8]) -> F64 {
  if to <= from { return -F64.infinity() }

  var common: Size = 0
  while common < min(from.size, to.size) and from[common] == to[common] { common += 1 }

  // Adding 1 keeps the gap above 0 for keys that only differ by trailing zeros.
  gap = leading_number(to[common..]) - leading_number(from[common..]) + 1.0
  gap.log2() - 8.0 * F64(common)
}

// Returns the number that the first six bytes spell, padded with zeros. A float holds it exactly.
fn leading_number(bytes: [u8]) -> F64 {
  var number = 0.0
  for at in 0..6 {
    number = 256.0 * number + if at < bytes.size { F64(bytes[at]) } else { 0.0 }
  }

  number
}
