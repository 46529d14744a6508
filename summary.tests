// Tests making a summary, and which keys it then lets through.

import ./helpers { one_bit, parts_of }

const shape = Shape { bits: 256, hashes: 3 }

test "a summary may hold every key that was added" (keys: [List<u8>]) {
  var summary = Summary.new(shape)
  for key in keys { summary.add(key) }
  expect keys.all(key => summary.may_hold(key))
  expect summary.bounds?.low == keys.min() and summary.bounds?.high == keys.max()
}

test "a summary of no keys rules every key out" (key: [u8]) {
  expect not Summary.new(shape).may_hold(key)
}

test "the bounds rule keys out even if the filter is full" {
  summary = Summary.of(one_bit, ["heron", "crane", "gull"])
  expect summary.may_hold(each("crane", "cranes", "egret", "heron"))
  expect not summary.may_hold(each("", "cran", "herons", "tern"))
}

test "the filter rules out keys that are within the bounds" {
  expect not Summary.of(shape, ["crane", "heron"]).may_hold("egret")
}

test "keys given at once are sorted, rid of repeats and cut" {
  keys: List<Text> = ["m", "b", "x", "d", "b", "p"]
  expect parts_of(Summary.of(one_bit, keys, 2)) == "b-d (2), m-p (2), x-x (1)"
  expect parts_of(Summary.of(one_bit, keys, each(5, 6, 1 << 56))) == "b-x (5)"
  expect parts_of(Summary.of(one_bit, ["é", "z", "", "z", ""], 1)) == "- (1), z-z (1), é-é (1)"
  expect parts_of(Summary.of(one_bit, [], 2)) == ""
}
