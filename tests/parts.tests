// Tests that an index finds the keys of batches that are in parts.

import ../bloomtree { Index, Summary }
import ../helpers { added_singly, one_bit, parts_of }

test "a batch in parts is one batch, and isn't a candidate between them" {
  keys: List<Text> = ["m", "b", "x", "d", "b", "p"]
  var index = Index.new(one_bit, part_size: 2), plain = Index.new(one_bit)
  index.put("one", keys)
  plain.put("one", keys)
  expect parts_of(try index.summary("one")) == "b-d (2), m-p (2), x-x (1)"
  expect index.size() == 1 and index.names() == ["one"] and index.lookup_cost("c") == 2
  for key in ["c", "n", "x"] { expect index.candidates(key) == ["one"] }
  for key in ["a", "e", "q", "y"] { expect index.candidates(key) == [] }
  for key in ["c", "e", "n", "q", "x"] { expect plain.candidates(key) == ["one"] }

  index.put("one", ["e"])
  expect index.candidates("e") == ["one"]
  for key in ["c", "n", "x"] { expect index.candidates(key) == [] }

  index.put("one", [])
  expect index.names() == ["one"] and parts_of(try index.summary("one")) == ""
}

test "a summary is registered as it is, whatever the index's part size" {
  var index = Index.new(one_bit, each(none, 1, 100))
  index.put_summary("two", added_singly(one_bit, ["m", "d", "f", "t", "e", "b", "z", "m"], 3))
  expect parts_of(try index.summary("two")) == "d-t (3), b-z (2)"
  expect index.candidates("f") == ["two"]
  expect index.remove("two") and index.candidates("f") == []

  index.put_summary("plain", Summary.of(one_bit, ["a", "b", "c"]))
  expect parts_of(try index.summary("plain")) == "a-c (unknown)"
}

// Registers a summary, both as it is and once it has been saved and loaded, and looks keys up.
fn expect_candidate(summary: Summary, found: [Text], not_found: [Text]) {
  var index = Index.new(one_bit, part_size: 2)
  index.put_summary("one", each(copy summary, Summary.from_bytes(one_bit, summary.to_bytes())))
  for key in found { expect index.candidates(key) == ["one"] }
  for key in not_found { expect index.candidates(key) == [] }
}

test "a key is found in parts that are out of order" {
  summary = added_singly(one_bit, ["m", "p", "b", "d", "x"], 2)
  expect parts_of(summary) == "m-p (2), b-d (2), x-x (1)"
  expect_candidate(summary, ["b", "c", "n", "x"], ["a", "e", "q"])
}

test "a key is found in a part that began in order, and then grew over an earlier one" {
  summary = added_singly(one_bit, ["b", "d", "m", "a"], 2)
  expect parts_of(summary) == "b-d (2), a-m (2)"
  expect_candidate(summary, ["a", "c", "e", "m"], ["n"])
}

test "a key is found in a part that has another within it" {
  var summary = Summary.of(one_bit, ["a", "z"], 2)
  summary.add_all(Summary.of(one_bit, ["c", "d"], 2))
  expect parts_of(summary) == "a-z (2), c-d (2)"
  expect_candidate(summary, ["b", "c", "m", "z"], [])
}

test "a batch that was combined with copies of itself is named once, and each copy expires" {
  var summary = Summary.of(one_bit, ["b", "d"], 4)
  summary.add_all(copy summary)
  expect parts_of(summary) == "b-d (4)"

  summary.add_all(copy summary)
  expect parts_of(summary) == "b-d (4), b-d (4)" and summary.false_positive_rate() == 2.0

  var index = Index.new(one_bit)
  index.put_summary("one", summary)
  expect index.candidates("c") == ["one"] and index.expire("one", "e") == 2
}
