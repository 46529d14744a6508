// All that's kept of a set of keys: its bounds and its filter.

import ./filter { Filter, Shape, hash_of }

// The least and the greatest of some keys, in the order of their bytes.
pub data Bounds { low: List<u8>, high: List<u8> }

pub type Summary {
  pub readonly bounds: Bounds?,  // A summary of no keys has none.
  pub readonly filter: Filter,
}

// Returns a summary of no keys.
pub fn Summary.new(shape: Shape) -> Summary {
  claim result.filter.shape == shape and result.bounds is none
  claim every bit: Int { not result.filter.has_bit(bit) }

  Summary { bounds: none, filter: Filter.new(shape) }
}

pub fn Summary.of(shape: Shape, keys: [Text]) -> Summary {
  claim result.filter.shape == shape
  claim every key in keys { result.may_hold(key) }

  var summary = Summary.new(shape)
  for done, key in keys {
    invariant summary.filter.shape == shape
    invariant every earlier in keys[..done] { summary.may_hold(earlier) }

    summary.add(key)
  }

  summary
}

pub fn Summary.add(edit self, key: [u8]) {
  claim @filter.shape == old @filter.shape and @may_hold(key)
  claim every other: List<u8> {
    if (old self).may_hold(other) { @may_hold(other) }
  }

  widen(edit @bounds, key, key)
  @filter.add(hash_of(key))
}

// Makes this a summary of the other's keys too.
pub fn Summary.add_all(edit self, other: Summary) {
  require other.filter.shape == @filter.shape
  claim @filter.shape == old @filter.shape
  claim every bit: Int {
    @filter.has_bit(bit) == ((old @filter).has_bit(bit) or other.filter.has_bit(bit))
  }

  claim encloses(@bounds, old @bounds) and encloses(@bounds, other.bounds)

  if other.bounds is some(bounds) { widen(edit @bounds, bounds.low, bounds.high) }
  @filter.add_all(other.filter)
}

// Returns false only if the key was never added.
pub fn Summary.may_hold(self, key: [u8]) -> Bool { @admits(key, hash_of(key)) }

// Does the same for a caller that has already hashed the key.
internal fn Summary.admits(self, key: [u8], hash: u64) -> Bool {
  @bounds is some(bounds) and bounds.low <= key <= bounds.high and @filter.may_hold(hash)
}

fn widen(edit bounds: Bounds?, low: [u8], high: [u8]) {
  claim bounds is some(wider) and wider.low <= low and high <= wider.high
  claim encloses(bounds, old bounds)

  if edit bounds is some(known) {
    if low < known.low { known.low = low }
    if high > known.high { known.high = high }
  } else {
    bounds = Bounds { low, high }
  }
}

pub spec fn encloses(outer: Bounds?, inner: Bounds?) -> Bool {
  narrow = inner else return true
  outer is some(wide) and wide.low <= narrow.low and narrow.high <= wide.high
}
