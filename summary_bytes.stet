// Writes a summary as bytes and reads it back, so that an index can be rebuilt without opening any
// batch.

part of summary

import bytes { Bytes }
import xxh

data SavedSummary is Bytes { shape: Shape, bounds: Bounds?, words: List<u64> }

const checksum_size = 8

pub type LoadError = damaged | wrong_shape(Shape)

LoadError is Shown {
  fn text(self) -> Text {
    match self {
      :damaged => "these bytes aren't a summary, or have been damaged"
      :wrong_shape(saved) =>
        "the summary was saved with {saved.bits} bits and {saved.hashes} hashes"
    }
  }
}

pub fn Summary.to_bytes(self) -> List<u8> {
  with_checksum(bytes.encode(SavedSummary {
    shape: @filter.shape,
    bounds: @bounds,
    words: @filter.words(),
  }))
}

// One flipped bit could hide a key for good, and nothing else would show it.
fn with_checksum(take body: List<u8>) -> List<u8> {
  checksum = xxh.xxh64(body)
  body.put_le64(checksum)
  body
}

// Reads what `to_bytes` wrote for a summary of this shape.
pub fn Summary.from_bytes(shape: Shape, input: [u8]) -> Summary fails LoadError {
  claim if succeeds { result.filter.shape == shape }

  checksum = input.le64(input.size - checksum_size) else fail :damaged
  body = input[..input.size - checksum_size]
  if xxh.xxh64(body) != checksum { fail :damaged }

  saved = bytes.try_decode<SavedSummary>(body) else fail :damaged
  if saved.shape != shape { fail :wrong_shape(saved.shape) }
  filter = Filter.of_words(shape, saved.words) else fail :damaged
  if saved.bounds is some(bounds) {
    if bounds.low > bounds.high or not filter.may_hold(hash_of(bounds.low)) { fail :damaged }
  }

  Summary { bounds: saved.bounds, filter, part_size: none }
}

// What `to_bytes` wrote is never refused, and has the same bounds and bits when it's read back.
internal proof fn reads_back(summary: Summary) {
  spec loaded = Summary.from_bytes(summary.filter.shape, summary.to_bytes())

  claim loaded.bounds == summary.bounds
    and every bit: Int { loaded.filter.has_bit(bit) == summary.filter.has_bit(bit) }

  words_read_back(summary.filter)
}
