// All that's kept of a set of keys: its bounds, its filter and its parts. This file has the type
// and makes one from keys, and each summary_ file does one other job.

part summary_parts, summary_adding, summary_search, summary_rate, summary_expiry, summary_bytes
part proofs/summary

import ./filter { Count, Filter, Shape, hash_of, words_read_back }

// The least and the greatest of some keys, in the order of their bytes.
pub data Bounds { low: List<u8>, high: List<u8> }

// The bounds and the filter cover all of its parts.
pub type Summary {
  pub readonly bounds: Bounds?,  // A summary of no keys has none.
  pub readonly filter: Filter,
  pub readonly part_size: Count?,  // A plain summary has none.
  stored: StoredParts = :lone(none),
}
  // A lookup of its least key finds it, which is how the tree finds a batch to remove.
  claim if @bounds is some(known) {
    known.low <= known.high and @filter.has_bits_for(hash_of(known.low))
  } else {
    @stored is :lone(none) and every bit: Int { not @filter.has_bit(bit) }
  }
  // A plain summary has at most one part, whose count is unknown.
  claim if @part_size is none { @stored is :lone(none) }
  // Only two or more parts have filters of their own.
  claim if @stored is :several(list) {
    list.parts.size >= 2 and every part in list.parts { part.filter.shape == @filter.shape }
  }
  // Its own bounds and filter are the union of its parts'.
  claim if @stored is :several(list) {
    every mark: Mark {
      has_mark(@bounds, @filter, mark) == any_has(list.parts, mark)
    }
  }

// Returns a summary of no keys. With a part size, it will keep them in parts of up to that many.
pub fn Summary.new(shape: Shape, part_size: Count? = none) -> Summary {
  claim result.filter.shape == shape and result.part_size == part_size and result.bounds is none
  claim every mark: Mark { not result.has(mark) }

  Summary { bounds: none, filter: Filter.new(shape), part_size }
}

// Returns a summary of these keys. With a part size, they're sorted, rid of repeats and cut into
// runs of that many, so that no two parts overlap.
pub fn Summary.of(shape: Shape, keys: [Text], part_size: Count? = none) -> Summary {
  claim result.filter.shape == shape and result.part_size == part_size
  claim every key in keys { result.may_hold(key) }
  claim if part_size is some(size) { are_cut(result.all_parts(), size) }
  claim every mark: Mark {
    result.has(mark) == any key in keys { leaves(shape, key, mark) }
  }

  summarize(shape, keys, part_size, key => key.bytes)
}

// Does the same for keys that needn't be text.
pub fn Summary.of_byte_keys(shape: Shape, keys: [List<u8>], part_size: Count? = none) -> Summary {
  claim result.filter.shape == shape and result.part_size == part_size
  claim every key in keys { result.may_hold(key) }
  claim if part_size is some(size) { are_cut(result.all_parts(), size) }
  claim every mark: Mark {
    result.has(mark) == any key in keys { leaves(shape, key, mark) }
  }

  summarize(shape, keys, part_size, key => key[..])
}

// This reads each key where it is, so a plain summary takes no memory for a second list of them.
fn summarize<K>(shape: Shape, keys: [K], part_size: Count?, bytes_of: fn(K) -> [u8]) -> Summary {
  if part_size is some(size) { return cut(shape, keys.map(key => bytes_of(key)), size) }

  var summary = Summary.new(shape)
  for key in keys { summary.add(bytes_of(key)) }

  summary
}

fn cut(shape: Shape, take keys: List<[u8]>, part_size: Count) -> Summary {
  claim result.filter.shape == shape and result.part_size == part_size
  claim every key in old keys { result.may_hold(key) }
  claim are_cut(result.all_parts(), part_size)
  claim every mark: Mark {
    result.has(mark) == any key in old keys { leaves(shape, key, mark) }
  }

  // Once they're in order, `add` skips a key only if it's a repeat, since any other is past the
  // last part's bounds.
  keys.sort()

  var summary = Summary.new(shape, part_size)
  for done, key in keys {
    invariant summary.filter.shape == shape and summary.part_size == part_size
    invariant every at in 0..done { summary.may_hold(keys[at]) }
    invariant every mark: Mark {
      summary.has(mark) == any at in 0..done { leaves(shape, keys[at], mark) }
    }

    // The last part ends at the latest key, so the next is either that key again or past every
    // part.
    invariant if done == 0 {
      summary.bounds is none
    } else {
      are_cut_up_to(summary.all_parts(), part_size, keys[done - 1])
    }

    spec before = summary.all_parts()
    summary.add(key)
    proof cutting_goes_on(before, summary.all_parts(), keys[max(done - 1, 0)], key, part_size)
  }

  summary
}

fn widen(edit bounds: Bounds?, low: [u8], high: [u8]) {
  claim every key: List<u8> {
    starts_by(bounds, key) == (starts_by(old bounds, key) or low <= key)
  }

  claim every key: List<u8> {
    reaches(bounds, key) == (reaches(old bounds, key) or key <= high)
  }

  if edit bounds is some(known) { known.widen(low, high) } else { bounds = Bounds { low, high } }
}

// Whether every key within these bounds is less than this one.
fn Bounds.are_below(self, key: [u8]) -> Bool { @high < key }

fn Bounds.widen(edit self, low: [u8], high: [u8]) {
  if low < @low { @low = low }
  if high > @high { @high = high }
}

// A mark is one thing that a summary can say: that a bit is set, that it has a key no greater than
// this one, or that it has a key no less. A union has just the marks of what was combined in it, so
// one claim about marks pins down both its filter and its bounds.
internal type Mark = bit(Int) | starts_by(List<u8>) | reaches(List<u8>)

internal spec fn Summary.has(self, mark: Mark) -> Bool { has_mark(@bounds, @filter, mark) }

internal spec fn Part.has(self, mark: Mark) -> Bool { has_mark(@bounds, @filter, mark) }

spec fn has_mark(bounds: Bounds?, filter: Filter, mark: Mark) -> Bool {
  match mark {
    :bit(bit) => filter.has_bit(bit)
    :starts_by(key) => starts_by(bounds, key)
    :reaches(key) => reaches(bounds, key)
  }
}

// Whether adding a key leaves this mark on a summary.
internal spec fn leaves(shape: Shape, key: [u8], mark: Mark) -> Bool {
  match mark {
    :bit(bit) => shape.sets(hash_of(key), bit)
    :starts_by(other) => key <= other
    :reaches(other) => other <= key
  }
}

spec fn starts_by(bounds: Bounds?, key: [u8]) -> Bool { bounds is some(known) and known.low <= key }

spec fn reaches(bounds: Bounds?, key: [u8]) -> Bool { bounds is some(known) and key <= known.high }

// A plain summary that has all of another's marks lets through every key that the other does.
internal proof fn more_marks_lose_no_key(plain: Summary, other: Summary, key: List<u8>, hash: u64) {
  require key.size <= Size.max_items()
  require plain.part_size is none and plain.filter.shape == other.filter.shape
  require every mark: Mark {
    if other.has(mark) { plain.has(mark) }
  }

  claim if other.may_hold_hashed(key, hash) { plain.may_hold_hashed(key, hash) }

  prove every bit: Int {
    if other.has(:bit(bit)) { plain.has(:bit(bit)) }
  }

  prove if other.has(:starts_by(key)) { plain.has(:starts_by(key)) }
  prove if other.has(:reaches(key)) { plain.has(:reaches(key)) }
}
