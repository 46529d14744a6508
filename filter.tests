type SmallCount = Int where 1 <= it <= 200

fn filter_of(shape: Shape, hashes: [u64]) -> Filter {
  var filter = Filter.new(shape)
  for hash in hashes { filter.add(hash) }
  filter
}

// These are the sizes that any Bloom filter calculator gives.
expect Shape.for_keys(1000) == Shape { bits: 9593, hashes: 7 }
expect Shape.for_keys(1000, 0.5) == Shape { bits: 1443, hashes: 1 }
expect Shape.for_keys(1000, 0.1) == Shape { bits: 4809, hashes: 3 }
expect Shape.for_keys(1, 0.999_999) == Shape { bits: 1, hashes: 1 }
expect Shape.for_keys(1, 5e-324).hashes == 1074
expect Shape.for_keys(1 << 56) fails :too_many_bits

test "a rate has to be between 0 and 1" {
  expect Shape.for_keys(10, each(0.0, 1.0, -0.5, 2.0, 0.0 / 0.0)) fails :rate_out_of_range
}

// Returns how the failure to find this shape is printed.
fn refusal_of(keys: Count, rate: F64) -> Text {
  _ = Shape.for_keys(keys, rate) catch e { return "{e}" }
  "there's a shape"
}

test "a shape that can't be made says why" {
  expect refusal_of(10, 0.0) == "a false positive rate has to be more than 0 and less than 1"
  expect refusal_of(1 << 56, 0.01) == "a filter for that many keys would need more than 2^56 bits"
}

test "a filter holds all that was added" (bits: SmallCount, hashes: SmallCount, added: [u64]) {
  filter = filter_of(Shape { bits, hashes }, added)
  expect added.all(hash => filter.has_bits_for(hash))
  expect filter.bits_set() <= min(bits, hashes * added.size)
}

test "a union is the filter of both sets of keys" (bits: SmallCount, a: [u64], b: [u64]) {
  shape = Shape { bits, hashes: 3 }
  var union = filter_of(shape, a)
  union.add_all(filter_of(shape, b))
  expect union.ones.list() == filter_of(shape, a + b).ones.list()
}

test "an empty filter rules everything out" (hash: u64) {
  filter = Filter.new(Shape { bits: 64, hashes: 2 })
  expect not filter.has_bits_for(hash) and filter.false_positive_rate() == 0.0
}

test "a full filter lets through the share of other keys that it was sized for" {
  rate = each(0.5, 0.1, 0.01)
  added = List.filled_by(5000, n => hash_of("key {n}"))
  filter = filter_of(Shape.for_keys(added.size, rate), added)
  others = List.filled_by(50_000, n => hash_of("other {n}"))
  measured = F64(others.count(hash => filter.has_bits_for(hash))) / F64(others.size)
  expect 0.85 * rate < measured < 1.15 * rate
  expect 0.9 * rate < filter.false_positive_rate() < 1.1 * rate
}

test "a full filter for just 100 keys has the rate that it was sized for, on average" {
  rate = each(0.5, 0.01, 0.000_001)
  shape = Shape.for_keys(100, rate)
  rates = List.filled_by(400, trial => {
    filter_of(shape, List.filled_by(100, n => hash_of("{trial}/{n}"))).false_positive_rate()
  })

  expect 0.95 * rate < rates.sum() / F64(rates.size) < 1.05 * rate
}

test "a large filter with many hashes has the rate that it was sized for, despite a long prefix" {
  prefix = "archive/".repeat(20)
  added = List.filled_by(150_000, n => hash_of("{prefix}key {n}"))
  filter = filter_of(Shape.for_keys(added.size, 0.001), added)
  others = List.filled_by(400_000, n => hash_of("{prefix}other {n}"))
  expect 340 < others.count(hash => filter.has_bits_for(hash)) < 460
  expect filter.bits_set() == filter.ones.list().size
  expect 0.00098 < filter.false_positive_rate() < 0.00102
}
