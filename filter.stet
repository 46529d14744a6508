// Bloom filters: bit patterns that can rule keys out.

import bitset { BitSet }
import splitmix
import xxh

pub type Count = Size where it >= 1

// A filter has this many bits, and each key sets up to `hashes` of them. Filters can only be
// combined if they have the same shape.
pub data Shape { bits: Count, hashes: Count }

pub type ShapeError = rate_out_of_range | too_many_bits

ShapeError is Shown {
  fn text(self) -> Text {
    match self {
      :rate_out_of_range => "a false positive rate has to be more than 0 and less than 1"
      :too_many_bits => "a filter for that many keys would need more than 2^56 bits"
    }
  }
}

// Returns a shape whose filter, once it holds this many different keys, lets through about this
// share of all others. It's the usual formula, which gives too few bits for under 100 keys or so.
// Callers pass its answer to `from_bytes`, so a change would have their saved summaries refused.
pub fn Shape.for_keys(keys: Count, false_positive_rate: F64 = 0.01) -> Shape fails ShapeError {
  if not 0.0 < false_positive_rate < 1.0 { fail :rate_out_of_range }

  // The best filter is about half full, so that each hash halves the rate. No positive float is
  // less than 2^-1074, and in any case the bits are worked out for the hashes that are chosen.
  hashes = (-false_positive_rate.log2()).round().to_int_clamped(1, 1074)
  fill = false_positive_rate.pow(1.0 / F64(hashes))
  bits = (-F64(hashes) * F64(keys) / (1.0 - fill).ln()).ceil()
  Shape { bits: bits.to_int(1, 1 << 56) else fail :too_many_bits, hashes }
}

// A key is hashed once, however many filters it's tested against. Saved summaries depend on this
// and on `position`, so neither can change.
pub fn hash_of(key: [u8]) -> u64 { xxh.xxh64(key) }

// Returns the position of the nth bit that a key with this hash sets.
internal fn Shape.position(self, hash: u64, nth: Size) -> Size {
  claim result < @bits

  Size(splitmix.mix(hash +% u64(nth) *% splitmix.increment).mul_high(u64(@bits)))
}

// Whether a key with this hash sets this bit.
internal spec fn Shape.sets(self, hash: u64, bit: Int) -> Bool {
  any nth in 0..@hashes { @position(hash, nth) == bit }
}

pub type Filter { pub readonly shape: Shape, ones: BitSet }
  // No bit is outside the shape, so `of_words` takes any filter's words back.
  claim every bit: Int {
    if @ones.has(bit) { bit < @shape.bits }
  }

internal fn Filter.new(shape: Shape) -> Filter {
  claim result.shape == shape
  claim every bit: Int { not result.has_bit(bit) }

  // Room is made for the last bit now, since a set that grew bit by bit could take twice as much.
  var ones = BitSet.new()
  ones.add(shape.bits - 1)
  ones.remove(shape.bits - 1)
  Filter { shape, ones }
}

// Returns the filter that gave these `words`, or none if they have a bit that's outside the shape.
internal fn Filter.of_words(shape: Shape, take words: List<u64>) -> Filter? {
  claim if result is some(filter) { filter.shape == shape }
  claim every original: Filter {
    if original.shape == shape and original.words() == old words {
      result is some(filter) and every bit: Int { filter.has_bit(bit) == original.has_bit(bit) }
    }
  }

  ones = BitSet.of_words(words)
  if ones.first_from(shape.bits) is not none { return none }

  // The words stop at the last bit that's set, and a new filter has room for the rest.
  var filter = Filter.new(shape)
  filter.ones.add_all(ones)
  filter
}

internal fn Filter.words(self) -> [u64] { @ones.key() }

internal proof fn words_read_back(filter: Filter) {
  claim Filter.of_words(filter.shape, filter.words()) is some(loaded)
    and every bit: Int { loaded.has_bit(bit) == filter.has_bit(bit) }
}

pub fn Filter.has_bit(self, bit: Int) -> Bool { @ones.has(bit) }

internal fn Filter.is_empty(self) -> Bool {
  claim result == every bit: Int { not @has_bit(bit) }

  @ones.first_from(0) is none
}

// Whether all the bits that this hash sets are set. If not, no key with this hash was added.
internal fn Filter.has_bits_for(self, hash: u64) -> Bool {
  claim result == every nth in 0..@shape.hashes { @has_bit(@shape.position(hash, nth)) }

  for nth in 0..@shape.hashes {
    if not @has_bit(@shape.position(hash, nth)) { return false }
  }

  true
}

internal fn Filter.add(edit self, hash: u64) {
  claim @shape == old @shape and @has_bits_for(hash)
  claim every bit: Int {
    @has_bit(bit) == ((old self).has_bit(bit) or @shape.sets(hash, bit))
  }

  for nth in 0..@shape.hashes { @ones.add(@shape.position(hash, nth)) }
}

// Makes this filter the union of the two.
internal fn Filter.add_all(edit self, other: Filter) {
  proved require other.shape == @shape
  claim @shape == old @shape
  claim every bit: Int {
    @has_bit(bit) == ((old self).has_bit(bit) or other.has_bit(bit))
  }

  @ones.add_all(other.ones)
}

pub fn Filter.bits_set(self) -> Size { @ones.count() }

// Returns how many bits are set in both filters.
internal fn Filter.bits_shared(self, other: Filter) -> Size { @ones.count_shared(other.ones) }

// Returns the share of the bits that are set, from 0 to 1.
pub fn Filter.fill(self) -> F64 { F64(@bits_set()) / F64(@shape.bits) }

// Returns the chance that a key which was never added isn't ruled out.
pub fn Filter.false_positive_rate(self) -> F64 { @fill().pow(F64(@shape.hashes)) }
