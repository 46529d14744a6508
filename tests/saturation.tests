// Tests what `Index.report` flags. report.tests tests a report's details, on a bare tree.

import sim
import tasks
import ../bloomtree { Index, Shape, Summary, birds }
import ../helpers { added_singly, parts_of }

test "a report stops flagging the root once the batch that filled it has gone" {
  var index = birds()
  index.put("census", List.filled_by(5000, n => "bird {n}"))
  expect index.report().saturated_branches.map(branch => branch.batches)
    == [["april", "census", "march"]]
  expect index.report().saturated_batches == ["census"]
  expect index.report(threshold: 1.0).saturated_batches == []
  index.remove("census")
  expect index.report().saturated_branches == []
}

test "a batch is flagged for the parts that cover one key, even if they only touch" {
  var index = Index.new(Shape { bits: 1000, hashes: 1 }, part_size: 2)
  index.put("cut", ["a", "d", "b", "c"])
  index.put_summary("nested", added_singly(index.shape(), ["a", "d", "b", "c"], 2))
  index.put_summary("touching", added_singly(index.shape(), ["a", "b", "c", "b"], 2))
  for (name, parts, rate) in [
    ("cut", "a-b (2), c-d (2)", 0.002),
    ("nested", "a-d (2), b-c (2)", 0.004),
    ("touching", "a-b (2), b-c (2)", 0.004),
  ] {
    summary = try index.summary(name)
    expect parts_of(summary) == parts and summary.false_positive_rate() == rate
  }

  expect index.report(0.003).saturated_branches.map(branch => branch.depth) == [0]
  expect index.report(0.003).saturated_batches == ["nested", "touching"]
  expect index.report(0.001).saturated_batches == ["cut", "nested", "touching"]
  expect "{index.report(0.005)}" == "0 of 1 branch saturated"
}

test "a batch of 100,000 keys saturates one filter, but not 100 parts" {
  set_time_limit(120s)
  even = List.filled_by(100_000, n => "k{(2 * (n * 7919 % 100_000)).zero_pad(6)}")
  odd = List.filled_by(100_000, n => "k{(2 * n + 1).zero_pad(6)}")
  shape = Shape.for_keys(1000, 0.01)
  var index = Index.new(shape, part_size: 1000), plain = Index.new(shape)
  index.put("large", even)
  plain.put("large", even)

  expect (try index.summary("large")).parts().size == 100
  expect even.all(key => index.candidates(key) == ["large"])
  expect odd.count(key => index.candidates(key) == ["large"]) == 1005
  expect index.report().saturated_batches == []
  expect odd.count(key => plain.candidates(key) == ["large"]) == 99_999
  expect plain.report().saturated_batches == ["large"]
}

test "by default, a branch is flagged once it lets through half of other keys" {
  var index = Index.new(Shape { bits: 100, hashes: 1 }), summary = Summary.new(index.shape())
  for n in 0..100 {
    summary.add("{n}")
    index.put_summary("growing", summary)
    expect index.report().saturated_branches.is_empty() == (summary.filter.bits_set() < 50)
  }

  expect summary.filter.bits_set() > 50
}

test "a threshold that's out of range panics" {
  sim.allow_panics(1)
  threshold = each(0.0, -0.5, 1.01, 0.0 / 0.0)
  expect tasks.isolated(() => birds().report(threshold)) fails tasks.StopReport { .. }
}
