import ./filter { Shape, hash_of }
import ./helpers { added_singly, check_report, one_bit }
import ./summary { Summary }
import ./tree { Batch }

// Builds a tree whose batches have these numbers of keys, and none in common.
fn tree_of(shape: Shape, sizes: [Size]) -> Tree {
  var tree = Tree.new(shape)
  for n, size in sizes {
    keys = List.filled_by(size, nth => "{n.zero_pad(3)}/{nth}")
    tree.insert(Frozen.of(Batch { name: "b{n}", summary: Summary.of(shape, keys) }))
  }

  tree
}

test "nothing is flagged in an empty or a roomy tree" {
  report = report_on(tree_of(Shape.for_keys(1000), each([], [10, 10, 10])), 0.5)
  expect "{report}" == "0 of 1 branch saturated"
}

test "an oversized batch is flagged with the branches above it, and no others" {
  report = report_on(tree_of(Shape.for_keys(100), [5000, 1, 1, 1, 1, 1, 1, 1, 1]), 0.5)
  expect "{report}" == """
    2 of 3 branches saturated
      9 batches (b0, b1, b2, ...): 100.0% full, lets through 100.0%
        3 batches (b0, b1, b2): 100.0% full, lets through 100.0%
    saturated batches: b0
    """
  expect report.height == 2 and report.saturated_branches[1].bounds?.high == "002/0".bytes
}

test "a filter that's exactly at the threshold is flagged" {
  tree = tree_of(Shape { bits: 2, hashes: 1 }, [1])
  expect report_on(tree, 0.5).saturated_batches == ["b0"]
  expect report_on(tree, 0.5).saturated_branches.size == 1
  expect report_on(tree, 0.51).saturated_branches.is_empty()
}

test "a flagged branch says how full it is, and how much it lets through" {
  tree = tree_of(Shape { bits: 8, hashes: 2 }, [1])
  expect tree.root.summary.filter.bits_set() == 2
  root = report_on(tree, 0.05).saturated_branches[0]
  expect root.fill == 0.25 and root.false_positive_rate == 0.0625
  expect "{root}" == "1 batch (b0): 25.0% full, lets through 6.3%"
}

test "a branch with a fourth batch is shown with dots" {
  root = report_on(tree_of(one_bit, [1, 1, 1, 1]), 0.5).saturated_branches[0]
  expect "{root}" == "4 batches (b0, b1, b2, ...): 100.0% full, lets through 100.0%"
}

test "saturated batches are sorted by name, and not by their place in the tree" {
  report = report_on(tree_of(one_bit, List.filled(12, 1)), 0.5)
  expect report.saturated_batches.join(" ") == "b0 b1 b10 b11 b2 b3 b4 b5 b6 b7 b8 b9"
}

type Threshold = Int where 1 <= it <= 16

test "a report flags just the branches that are at or over the threshold" (
  sizes: [u8],
  sixteenths: Threshold,
) {
  tree = tree_of(Shape { bits: 128, hashes: 2 }, sizes.map(size => 1 + Int(size) % 40))
  check_report(tree, sixteenths)
}

test "a report flags just the batches whose overlapping parts add up to the threshold" (
  contents: [[u8]],
  sixteenths: Threshold,
) {
  var tree = Tree.new(Shape { bits: 16, hashes: 2 })
  for n, keys in contents {
    summary = added_singly(tree.shape(), keys.map(key => "{key % 20}"), 1 + n % 4)
    if not keys.is_empty() { tree.insert(Frozen.of(Batch { name: "b{n}", summary })) }
  }

  check_report(tree, sixteenths)
}

test "the rate that's reported is the one that strangers meet" {
  tree = tree_of(Shape.for_keys(100), List.filled(30, 10))
  root = report_on(tree, 0.1).saturated_branches[0]
  strangers = List.filled_by(10_000, n => hash_of("stranger {n}"))
  measured = F64(strangers.count(hash => tree.root.summary.filter.has_bits_for(hash))) / 10_000.0
  expect (measured - root.false_positive_rate).abs() < 0.02 and root.fill > root.false_positive_rate
}
