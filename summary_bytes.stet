// Writes a summary as bytes and reads it back, so that an index can be rebuilt without opening any
// batch.

part of summary

import bytes { Bytes }
import xxh

data SavedSummary is Bytes { shape: Shape, bounds: Bounds?, words: List<u64> }
data SavedParts is Bytes { shape: Shape, part_size: Count, parts: List<SavedPart> }
data SavedPart { bounds: Bounds, words: List<u64>, count: Count? }

const checksum_size = 8

pub type LoadError = damaged | wrong_shape(Shape)

LoadError is Shown {
  fn text(self) -> Text {
    match self {
      :damaged => "these bytes aren't a summary, or have been damaged"
      :wrong_shape(saved) =>
        "the summary was saved with {saved.bits} bits and {saved.hashes} hashes"
    }
  }
}

pub fn Summary.to_bytes(self) -> List<u8> {
  shape = @filter.shape
  if @part_size is some(part_size) {
    saved = SavedParts { shape, part_size, parts: @parts().map(part => part.saved()) }
    with_checksum(bytes.encode(saved), is_inverted: true)
  } else {
    with_checksum(bytes.encode(SavedSummary { shape, bounds: @bounds, words: @filter.words() }))
  }
}

fn Part.saved(self) -> SavedPart {
  SavedPart { bounds: @bounds, words: @filter.words(), count: @count }
}

// One flipped bit could hide a key for good, and nothing else would show it. A plain summary's
// bytes have no tag, so an inverted checksum is what says that the body is a SavedParts.
fn with_checksum(take body: List<u8>, is_inverted: Bool = false) -> List<u8> {
  checksum = xxh.xxh64(body)
  body.put_le64(if is_inverted { ~checksum } else { checksum })
  body
}

// Reads what `to_bytes` wrote for a summary of this shape, with any part size or none.
pub fn Summary.from_bytes(shape: Shape, input: [u8]) -> Summary fails LoadError {
  claim if succeeds { result.filter.shape == shape }

  checksum = input.le64(input.size - checksum_size) else fail :damaged
  body = input[..input.size - checksum_size]
  expected = xxh.xxh64(body)
  if checksum == expected {
    load_plain(shape, bytes.try_decode<SavedSummary>(body) else fail :damaged)
  } else if checksum == ~expected {
    load_parts(shape, bytes.try_decode<SavedParts>(body) else fail :damaged)
  } else {
    fail :damaged
  }
}

fn load_plain(shape: Shape, take saved: SavedSummary) -> Summary fails LoadError {
  if saved.shape != shape { fail :wrong_shape(saved.shape) }
  bounds = saved.bounds else {
    if not saved.words.is_empty() { fail :damaged }  // These bits would be in no part.
    return Summary.new(shape)
  }

  Summary {
    filter: load_filter(shape, bounds, saved.words) else fail :damaged,
    bounds,
    part_size: none,
  }
}

fn load_parts(shape: Shape, saved: SavedParts) -> Summary fails LoadError {
  if saved.shape != shape { fail :wrong_shape(saved.shape) }

  var summary = Summary.new(shape, saved.part_size)
  for part in saved.parts {
    filter = load_filter(shape, part.bounds, part.words) else fail :damaged
    summary.push_part(Part { bounds: part.bounds, filter, count: part.count })
  }

  summary
}

// Returns none unless the part would let its least key through, since a batch is removed by that.
fn load_filter(shape: Shape, bounds: Bounds, take words: List<u64>) -> Filter? {
  filter = try Filter.of_words(shape, words)
  if bounds.low > bounds.high or not filter.may_hold(hash_of(bounds.low)) { return none }
  filter
}

// What `to_bytes` wrote is never refused, and has the same bounds and bits when it's read back.
internal proof fn reads_back(summary: Summary) {
  spec loaded = Summary.from_bytes(summary.filter.shape, summary.to_bytes())

  claim loaded.bounds == summary.bounds
    and every bit: Int { loaded.filter.has_bit(bit) == summary.filter.has_bit(bit) }

  words_read_back(summary.filter)
}
