// Writes a summary as bytes and reads it back, so that an index can be rebuilt without opening any
// batch.

part of summary

import bytes { Bytes }
import xxh

// A summary is saved in one of two forms, according to whether it has a part size.
type Saved = plain(SavedPlain) | in_parts(SavedParts)

data SavedPlain is Bytes { shape: Shape, bounds: Bounds?, words: List<u64> }
data SavedParts is Bytes { shape: Shape, part_size: Count, parts: List<SavedPart> }
data SavedPart { bounds: Bounds, words: List<u64>, count: Count? }

const checksum_size = 8

pub type LoadError = damaged | wrong_shape(Shape)

LoadError is Shown {
  fn text(self) -> Text {
    match self {
      :damaged => "these bytes aren't a summary, or have been damaged"
      :wrong_shape(saved) =>
        "the summary was saved with {saved.bits} bits and {saved.hashes} hashes"
    }
  }
}

pub fn Summary.to_bytes(self) -> List<u8> { @saved().encode() }

// Reads what `to_bytes` wrote for a summary of this shape, with any part size or none.
pub fn Summary.from_bytes(shape: Shape, input: [u8]) -> Summary fails LoadError {
  claim if succeeds { result.filter.shape == shape }

  saved = Saved.decode(input) else fail :damaged
  if saved.shape() != shape { fail :wrong_shape(saved.shape()) }
  loaded = match take saved {
    :plain(plain) => load_plain(plain)
    :in_parts(parts) => load_parts(parts)
  }

  loaded else fail :damaged
}

// Writes the body, and then a checksum, since one flipped bit could hide a key for good and nothing
// else would show it. The body has no tag, so the checksum also tells the forms apart: it's the
// body's hash for a plain summary, and that hash inverted for one in parts.
fn Saved.encode(self) -> List<u8> {
  var body = match self {
    :plain(plain) => bytes.encode(plain)
    :in_parts(parts) => bytes.encode(parts)
  }

  hash = xxh.xxh64(body)
  body.put_le64(if self is :plain(_) { hash } else { ~hash })
  body
}

fn Saved.decode(input: [u8]) -> Saved? {
  checksum = try input.le64(input.size - checksum_size)
  body = input[..input.size - checksum_size]
  hash = xxh.xxh64(body)
  if checksum == hash { return :plain(try bytes.try_decode<SavedPlain>(body)) }
  if checksum == ~hash { return :in_parts(try bytes.try_decode<SavedParts>(body)) }
  none
}

fn Saved.shape(self) -> Shape {
  match self {
    :plain(plain) => plain.shape
    :in_parts(parts) => parts.shape
  }
}

fn Summary.saved(self) -> Saved {
  if @part_size is some(part_size) { return :in_parts(@saved_parts(part_size)) }
  :plain(SavedPlain { shape: @filter.shape, bounds: @bounds, words: @filter.words() })
}

fn Summary.saved_parts(self, part_size: Count) -> SavedParts {
  claim if @part_size == part_size { result.describes(self) }

  parts = List.filled_by(@part_count(), at => {
    part = @part_at(at)
    SavedPart { bounds: part.bounds, words: part.filter.words(), count: part.count }
  })

  SavedParts { shape: @filter.shape, part_size, parts }
}

// A plain summary is loaded as its one part, if it has any keys.
fn load_plain(take saved: SavedPlain) -> Summary? {
  SavedPlain { shape, bounds, words } = take saved
  if take bounds is some(known) {
    part = try load_part(shape, SavedPart { bounds: known, words, count: none })
    return Summary.of_part(part, none)
  }

  filter = try Filter.of_words(shape, words)
  if not filter.is_empty() { return none }  // These bits would be in no part.
  Summary { bounds: none, filter, part_size: none }
}

fn load_parts(saved: SavedParts) -> Summary? {
  claim if result is some(summary) { summary.filter.shape == saved.shape }
  claim every original: Summary {
    if saved.describes(original) { result is some(summary) and summary.is_copy_of(original) }
  }

  var summary = Summary.new(saved.shape, saved.part_size)
  for done, part in saved.parts {
    invariant summary.filter.shape == saved.shape and summary.part_size == saved.part_size
    invariant summary.all_parts().size == done
    invariant every at in 0..done {
      summary.all_parts()[at].is_read_from(saved.parts[at], saved.shape)
    }

    summary.push_part(try load_part(saved.shape, part))
  }

  summary
}

inline fn load_part(shape: Shape, take saved: SavedPart) -> Part? {
  claim if result is some(part) {
    part.filter.shape == shape and part.is_read_from(old saved, shape)
  } else {
    every original: Part { not (old saved).describes(original, shape) }
  }

  SavedPart { bounds, words, count } = take saved
  filter = try Filter.of_words(shape, words)

  // A part has to let its own least key through, since that's how the tree finds a batch to remove.
  if bounds.low > bounds.high or not filter.has_bits_for(hash_of(bounds.low)) { return none }
  Part { bounds, filter, count }
}

// What `to_bytes` wrote is never refused, and has the same part size and parts when it's read back.
internal proof fn reads_back(summary: Summary) {
  spec loaded = Summary.from_bytes(summary.filter.shape, summary.to_bytes())

  claim loaded.is_copy_of(summary)
  claim loaded.bounds == summary.bounds
    and every bit: Int { loaded.filter.has_bit(bit) == summary.filter.has_bit(bit) }
  claim every key: List<u8> { loaded.may_hold(key) == summary.may_hold(key) }

  if summary.part_size is some(part_size) {
    parts_read_back(summary, summary.saved_parts(part_size))
  } else {
    plain_reads_back(summary)
  }

  if Summary.from_bytes(summary.filter.shape, summary.to_bytes()) returns read_back {
    copy_is_alike(read_back, summary)
  }
}

// The claims are written in terms of these definitions.

internal spec fn Summary.is_copy_of(self, other: Summary) -> Bool {
  @filter.shape == other.filter.shape
    and @part_size == other.part_size
    and @all_parts().size == other.all_parts().size
    and every at, part in @all_parts() { part.is_copy_of(other.all_parts()[at]) }
}

spec fn Part.is_copy_of(self, other: Part) -> Bool {
  @filter.shape == other.filter.shape
    and @bounds == other.bounds
    and @count == other.count
    and every bit: Int { @filter.has_bit(bit) == other.filter.has_bit(bit) }
}

spec fn SavedParts.describes(self, summary: Summary) -> Bool {
  @shape == summary.filter.shape
    and @part_size == summary.part_size
    and @parts.size == summary.all_parts().size
    and every at, part in @parts { part.describes(summary.all_parts()[at], @shape) }
}

spec fn Part.is_read_from(self, saved: SavedPart, shape: Shape) -> Bool {
  every original: Part {
    if saved.describes(original, shape) { @is_copy_of(original) }
  }
}

spec fn SavedPart.describes(self, part: Part, shape: Shape) -> Bool {
  part.filter.shape == shape
    and @bounds == part.bounds
    and @words == part.filter.words()
    and @count == part.count
}
