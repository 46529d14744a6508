// Writes a summary as bytes and reads it back, so that an index can be rebuilt without opening any
// batch.

part of summary

import bytes { Bytes }
import xxh

data SavedSummary is Bytes { shape: Shape, bounds: Bounds?, words: List<u64> }
data SavedParts is Bytes { shape: Shape, part_size: Count, parts: List<SavedPart> }
data SavedPart { bounds: Bounds, words: List<u64>, count: Count? }

const checksum_size = 8

pub type LoadError = damaged | wrong_shape(Shape)

LoadError is Shown {
  fn text(self) -> Text {
    match self {
      :damaged => "these bytes aren't a summary, or have been damaged"
      :wrong_shape(saved) =>
        "the summary was saved with {saved.bits} bits and {saved.hashes} hashes"
    }
  }
}

pub fn Summary.to_bytes(self) -> List<u8> {
  if @part_size is some(part_size) {
    with_checksum(bytes.encode(@saved_parts(part_size)), is_inverted: true)
  } else {
    saved = SavedSummary { shape: @filter.shape, bounds: @bounds, words: @filter.words() }
    with_checksum(bytes.encode(saved))
  }
}

fn Summary.saved_parts(self, part_size: Count) -> SavedParts {
  claim if @part_size == part_size { result.describes(self) }

  parts = List.filled_by(@part_count(), at => {
    part = @part_at(at)
    SavedPart { bounds: part.bounds, words: part.filter.words(), count: part.count }
  })

  SavedParts { shape: @filter.shape, part_size, parts }
}

// One flipped bit could hide a key for good, and nothing else would show it. A plain summary's
// bytes have no tag, so an inverted checksum is what says that the body is a SavedParts.
fn with_checksum(take body: List<u8>, is_inverted: Bool = false) -> List<u8> {
  checksum = xxh.xxh64(body)
  body.put_le64(if is_inverted { ~checksum } else { checksum })
  body
}

// Reads what `to_bytes` wrote for a summary of this shape, with any part size or none.
pub fn Summary.from_bytes(shape: Shape, input: [u8]) -> Summary fails LoadError {
  claim if succeeds { result.filter.shape == shape }

  checksum = input.le64(input.size - checksum_size) else fail :damaged
  body = input[..input.size - checksum_size]
  expected = xxh.xxh64(body)
  if checksum == expected {
    load_plain(shape, bytes.try_decode<SavedSummary>(body) else fail :damaged)
  } else if checksum == ~expected {
    load_parts(shape, bytes.try_decode<SavedParts>(body) else fail :damaged)
  } else {
    fail :damaged
  }
}

fn load_plain(shape: Shape, take saved: SavedSummary) -> Summary fails LoadError {
  if saved.shape != shape { fail :wrong_shape(saved.shape) }
  filter = Filter.of_words(shape, saved.words) else fail :damaged
  if saved.bounds is some(bounds) {
    if not is_valid_part(bounds, filter) { fail :damaged }
  } else if not filter.is_empty() {
    fail :damaged  // These bits would be in no part.
  }

  Summary { bounds: saved.bounds, filter, part_size: none }
}

fn load_parts(shape: Shape, saved: SavedParts) -> Summary fails LoadError {
  claim if succeeds { result.filter.shape == shape }
  claim every original: Summary {
    if saved.describes(original) and saved.shape == shape {
      succeeds and result.is_copy_of(original)
    }
  }

  if saved.shape != shape { fail :wrong_shape(saved.shape) }

  var summary = Summary.new(shape, saved.part_size)
  for done, part in saved.parts {
    invariant summary.filter.shape == shape and summary.part_size == saved.part_size
    invariant summary.all_parts().size == done
    invariant every at in 0..done { summary.all_parts()[at].is_read_from(saved.parts[at], shape) }

    summary.push_part(load_part(shape, part) else fail :damaged)
  }

  summary
}

fn load_part(shape: Shape, saved: SavedPart) -> Part? {
  claim if result is some(part) {
    part.filter.shape == shape and part.is_read_from(saved, shape)
  } else {
    every original: Part { not saved.describes(original, shape) }
  }

  filter = try Filter.of_words(shape, saved.words)
  if not is_valid_part(saved.bounds, filter) { return none }
  Part { bounds: saved.bounds, filter, count: saved.count }
}

// Whether a part with these bounds and this filter would let its own least key through. Every part
// has to, since the tree finds a batch to remove by looking up its least key.
fn is_valid_part(bounds: Bounds, filter: Filter) -> Bool {
  bounds.low <= bounds.high and filter.has_bits_for(hash_of(bounds.low))
}

// What `to_bytes` wrote is never refused, and has the same part size and parts when it's read back.
internal proof fn reads_back(summary: Summary) {
  spec loaded = Summary.from_bytes(summary.filter.shape, summary.to_bytes())

  claim loaded.is_copy_of(summary)
  claim loaded.bounds == summary.bounds
    and every bit: Int { loaded.filter.has_bit(bit) == summary.filter.has_bit(bit) }
  claim every key: List<u8> { loaded.may_hold(key) == summary.may_hold(key) }

  if summary.part_size is some(part_size) {
    parts_read_back(summary, summary.saved_parts(part_size))
  } else {
    plain_reads_back(summary)
  }

  if Summary.from_bytes(summary.filter.shape, summary.to_bytes()) returns read_back {
    copy_is_alike(read_back, summary)
  }
}

// The claims are written in terms of these definitions.

internal spec fn Summary.is_copy_of(self, other: Summary) -> Bool {
  @filter.shape == other.filter.shape
    and @part_size == other.part_size
    and @all_parts().size == other.all_parts().size
    and every at, part in @all_parts() { part.is_copy_of(other.all_parts()[at]) }
}

spec fn Part.is_copy_of(self, other: Part) -> Bool {
  @filter.shape == other.filter.shape
    and @bounds == other.bounds
    and @count == other.count
    and every bit: Int { @filter.has_bit(bit) == other.filter.has_bit(bit) }
}

spec fn SavedParts.describes(self, summary: Summary) -> Bool {
  @shape == summary.filter.shape
    and @part_size == summary.part_size
    and @parts.size == summary.all_parts().size
    and every at, part in @parts { part.describes(summary.all_parts()[at], @shape) }
}

spec fn Part.is_read_from(self, saved: SavedPart, shape: Shape) -> Bool {
  every original: Part {
    if saved.describes(original, shape) { @is_copy_of(original) }
  }
}

spec fn SavedPart.describes(self, part: Part, shape: Shape) -> Bool {
  part.filter.shape == shape
    and @bounds == part.bounds
    and @words == part.filter.words()
    and @count == part.count
}
