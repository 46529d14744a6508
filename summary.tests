const shape = Shape { bits: 256, hashes: 3 }

test "a summary may hold every key that was added" (keys: [List<u8>]) {
  var summary = Summary.new(shape)
  for key in keys { summary.add(key) }
  expect keys.all(key => summary.may_hold(key))
  expect summary.bounds?.low == keys.min() and summary.bounds?.high == keys.max()
}

test "a summary of no keys rules every key out" (key: [u8]) {
  expect not Summary.new(shape).may_hold(key)
}

test "the bounds rule keys out even if the filter is full" {
  summary = Summary.of(Shape { bits: 1, hashes: 1 }, ["heron", "crane", "gull"])
  expect summary.may_hold(each("crane", "cranes", "egret", "heron"))
  expect not summary.may_hold(each("", "cran", "herons", "tern"))
}

test "the filter rules out keys that are within the bounds" {
  expect not Summary.of(shape, ["crane", "heron"]).may_hold("egret")
}

test "two summaries combine into the summary of all their keys" (a: [Text], b: [Text]) {
  var both = Summary.of(shape, a)
  both.add_all(Summary.of(shape, b))
  expected = Summary.of(shape, a + b)
  expect both.bounds == expected.bounds
  expect every bit in 0..shape.bits { both.filter.has_bit(bit) == expected.filter.has_bit(bit) }
}
