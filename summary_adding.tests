// Tests which part a key or another summary goes into.

import ./helpers { added_singly, one_bit, parts_of }

const shape = Shape { bits: 256, hashes: 3 }

test "two summaries combine into the summary of all their keys" (a: [Text], b: [Text]) {
  var both = Summary.of(shape, a)
  both.add_all(Summary.of(shape, b))
  expected = Summary.of(shape, a + b)
  expect both.bounds == expected.bounds
  expect every bit in 0..shape.bits { both.filter.has_bit(bit) == expected.filter.has_bit(bit) }
}

test "a key is skipped, joins the last part or begins a new one" {
  summary = added_singly(one_bit, ["m", "d", "f", "t", "e", "b", "z", "m"], 3)
  expect parts_of(summary) == "d-t (3), b-z (2)"
  expect summary.bounds == Bounds { low: "b".bytes, high: "z".bytes }
}

test "a key that only an earlier part lets through is added again" {
  expect parts_of(added_singly(one_bit, ["a", "b", "c", "b"], 2)) == "a-b (2), b-c (2)"
}

test "parts join if their counts fit, and never if either is unknown" {
  var summary = Summary.of(one_bit, ["a", "b", "c", "d"], 3)
  summary.add_all(Summary.of(one_bit, ["v", "w", "x"], 2))
  expect parts_of(summary) == "a-c (3), d-w (3), x-x (1)" and summary.part_size == 3

  summary.add_all(Summary.of(one_bit, ["k"]))
  summary.add_all(Summary.new(one_bit, each(none, 2)))
  summary.add("z")
  expect parts_of(summary) == "a-c (3), d-w (3), x-x (1), k-k (unknown), z-z (1)"
  expect not summary.may_hold("y")
}

test "a lone part whose count is unknown stays so when it's loaded, and no key joins it" {
  var combined = Summary.new(one_bit, 3)
  combined.add_all(Summary.of(one_bit, ["b", "d"]))

  var summary = each(copy combined, Summary.from_bytes(one_bit, combined.to_bytes()))
  expect parts_of(summary) == "b-d (unknown)"
  summary.add("c")
  expect summary.to_bytes() == combined.to_bytes()
  summary.add("e")
  expect parts_of(summary) == "b-d (unknown), e-e (1)"
}

test "a plain summary stays plain, whatever is combined into it" {
  var summary = Summary.of(one_bit, ["k"])
  summary.add_all(Summary.of(one_bit, ["a", "b", "c", "d"], 3))
  expect summary.part_size is none and parts_of(summary) == "a-k (unknown)"
  expect summary.to_bytes() == Summary.of(one_bit, ["a", "b", "c", "d", "k"]).to_bytes()
}

test "a part that's larger than the part size is taken whole, and doesn't grow" {
  var summary = Summary.of(one_bit, ["k"], 2)
  summary.add_all(Summary.of(one_bit, ["a", "b", "c"], 3))
  summary.add("z")
  expect parts_of(summary) == "k-k (1), a-c (3), z-z (1)"
}
