// Tests saving and loading, and that what earlier versions saved still loads.

import codec
import ./helpers { added_singly, one_bit, parts_of }

const shape = Shape { bits: 256, hashes: 3 }
const wide = Shape { bits: 1 << 17, hashes: 3 }

test "a summary reads back as it was saved" (keys: [List<u8>]) {
  var summary = Summary.new(shape)
  for key in keys { summary.add(key) }
  loaded = Summary.from_bytes(shape, summary.to_bytes())
  expect loaded.bounds == summary.bounds and loaded.filter.words() == summary.filter.words()
  expect keys.all(key => loaded.may_hold(key))
}

// If this fails then summaries that users have saved would lose keys, so don't just update it.
test "a summary that the first version saved still holds its keys" {
  saved = try codec.from_hex(
    "83e5445e973df6821b8d8cfd1900010382d0252084456372616e65456865726f6eeb04000000"
      + "0000000000084000000010000080180000001000000000080000040000695bfba01e06482d"
  )
  expect codec.hex(Summary.of(shape, ["crane", "gull", "heron"]).to_bytes()) == codec.hex(saved)
  expect Summary.from_bytes(shape, saved).may_hold(each("crane", "gull", "heron"))
}

// Users' saved summaries depend on this too. Its bytes are too many to write out.
test "a large summary with long keys and many hashes is saved as the first version saved it" {
  keys = List.filled_by(300, n => "{"/".repeat(n * n)}{n}")
  saved = Summary.of(Shape { bits: 50_000_017, hashes: 40 }, keys).to_bytes()
  expect xxh.xxh64(saved).hex(16) == "5a0343376a1a9d4f"
}

test "a summary of no keys or one, plain or not, is saved as the bytes that it always was" {
  small = Shape { bits: 64, hashes: 2 }
  (summary, hex) = each(
    (Summary.new(small), "83e5445e973df6821b8d8cfd184002e040680103da70aec841"),
    (Summary.new(small, 2), "83e5440f8318fc821b8d8cfd184002026011d5be66bf8cef30"),
    (
      Summary.of(small, ["crane"]),
      "83e5445e973df6821b8d8cfd18400282d0252084456372616e65456372616e65eb010000010000000004"
        + "63adaddbb625282b",
    ),
    (
      Summary.of(small, ["crane"], 2),
      "83e5440f8318fc821b8d8cfd18400202a1035e9745e43df682d0252084456372616e65456372616e6501"
        + "eb010000010000000004a9d8314d272d4907",
    ),
  )

  expect codec.hex(summary.to_bytes()) == hex
  loaded = Summary.from_bytes(small, try codec.from_hex(hex))
  expect loaded.part_size == summary.part_size and parts_of(loaded) == parts_of(summary)
}

test "a loaded summary goes on as the original would" {
  saved = added_singly(one_bit, ["m", "d", "f", "t", "e", "b"], 3).to_bytes()
  var summary = Summary.from_bytes(one_bit, saved)
  summary.add("z")
  summary.add("m")
  expect parts_of(summary) == "d-t (3), b-z (2)"
}

// If this fails then summaries that users have saved would be lost, so don't just update it.
test "parts that the first version with them saved still load" {
  small = Shape { bits: 64, hashes: 2 }
  saved = try codec.from_hex(
    "83e5440f8318fc821b8d8cfd18400202a3035e9745e43df682d0252084456372616e65446775"
      + "6c6c02eb01000009000800000482d0252084456865726f6e456865726f6e01eb010000000802"
      + "00000082d02520844361756b4361756be0eb0100004000000000803c0f3c58d543b000"
  )
  var summary = Summary.of(small, ["crane", "gull", "heron"], 2)
  summary.add_all(Summary.of(small, ["auk"]))
  expect codec.hex(summary.to_bytes()) == codec.hex(saved)

  loaded = Summary.from_bytes(small, saved)
  expect parts_of(loaded) == "crane-gull (2), heron-heron (1), auk-auk (unknown)"
  expect loaded.part_size == 2 and loaded.may_hold(each("auk", "crane", "gull", "heron"))
}

// Returns how the failure to load these bytes is printed.
fn refusal_of(expected: Shape, saved: [u8]) -> Text {
  _ = Summary.from_bytes(expected, saved) catch e { return "{e}" }
  "they loaded"
}

test "a summary with the other form's checksum is damaged, and damage outranks a wrong shape" {
  (small, other) = (Shape { bits: 64, hashes: 2 }, Shape { bits: 64, hashes: 3 })
  damaged = "these bytes aren't a summary, or have been damaged"
  var saved = Summary.of(small, ["crane"], each(none, 2)).to_bytes(), inverted = copy saved
  for at in saved.size - 8..saved.size { inverted[at] ^= 0xff }
  expect refusal_of(small, inverted) == damaged
  expect refusal_of(other, saved) == "the summary was saved with 64 bits and 2 hashes"

  saved[saved.size - 1] ^= 1
  expect refusal_of(other, saved) == damaged
}

test "a flipped bit or a short read is refused" {
  summary = each(
    Summary.of(shape, ["crane", "heron"]),
    added_singly(one_bit, ["m", "d", "f", "t", "e", "b"], 3),
  )

  saved = summary.to_bytes()
  for at in 0..saved.size {
    expect Summary.from_bytes(summary.filter.shape, saved[..at]) fails :damaged
    for bit in 0..8 {
      var flipped = copy saved
      flipped[at] ^= u8(1 << bit)
      expect Summary.from_bytes(summary.filter.shape, flipped) fails :damaged
    }
  }
}

test "a flipped bit is refused anywhere in a large summary" (at: u16, bit: u8) {
  saved = Summary.of(wide, List.filled_by(100, n => "{n}"), each(none, 40)).to_bytes()
  var flipped = copy saved
  flipped[saved.size - 1 - Int(at) % saved.size] ^= u8(1 << (bit % 8))
  expect Summary.from_bytes(wide, flipped) fails :damaged
}

test "a summary of another shape is refused" {
  saved = Summary.of(shape, ["crane"], each(none, 2)).to_bytes()
  expect Summary.from_bytes(Shape { bits: 256, hashes: 4 }, saved) fails :wrong_shape(Shape {
    bits: 256,
    hashes: 3,
  })

  expect "{LoadError.wrong_shape(shape)}" == "the summary was saved with 256 bits and 3 hashes"
}

test "a summary that would break the index is refused, even with a good checksum" {
  full = List.filled(4, u64.max_value())
  forged = each(
    SavedPlain { shape, bounds: Bounds { low: [2], high: [1] }, words: full },
    SavedPlain { shape, bounds: Bounds { low: [1], high: [2] }, words: [] },
    SavedPlain { shape, bounds: Bounds { low: [1], high: [2] }, words: full + [1] },
    SavedPlain { shape, bounds: none, words: full },
  )

  expect Summary.from_bytes(shape, Saved.plain(forged).encode()) fails :damaged
}

test "a summary with a part that would break the index is refused, even with a good checksum" {
  full = List.filled(4, u64.max_value())
  good = SavedPart { bounds: Bounds { low: [1], high: [2] }, words: full, count: 2 }
  bad = each(
    SavedPart { ..good, bounds: Bounds { low: [2], high: [1] } },
    SavedPart { ..good, words: [] },
    SavedPart { ..good, words: full + [1] },
  )

  forged = SavedParts { shape, part_size: 2, parts: each([bad], [good, bad], [bad, good]) }
  expect Summary.from_bytes(shape, Saved.in_parts(forged).encode()) fails :damaged
}
