// Tests which parts `Index.expire` drops, and what's left of the batch.

import ../bloomtree { Bounds, Index, Shape, Summary }
import ../filter { hash_of }
import ../helpers { added_singly, one_bit, parts_of }

fn three_parts() -> Index {
  var index = Index.new(one_bit, part_size: 2)
  index.put("one", ["b", "d", "m", "p", "x"])
  index
}

test "expiring drops the parts that are below the cutoff, once" {
  var index = three_parts()
  expect index.expire("one", "") == 0 and index.expire("one", "b") == 0
  expect index.expire("one", "e") == 1

  summary = try index.summary("one")
  expect parts_of(summary) == "m-p (2), x-x (1)"
  expect summary.bounds == Bounds { low: "m".bytes, high: "x".bytes }
  expect index.candidates("n") == ["one"]
  for key in ["b", "c", "d"] { expect index.candidates(key) == [] }
  expect index.expire("one", "e") == 0 and index.expire("one", "m") == 0
}

test "a batch whose parts have all expired is still registered" {
  var index = three_parts()
  expect index.expire("one", [0xff]) == 3 and index.size() == 1

  summary = try index.summary("one")
  expect parts_of(summary) == "" and summary.bounds is none and summary.part_size == 2
  expect index.candidates("x") == [] and "{index.report()}" == "0 of 1 branch saturated"
  expect index.expire("one", [0xff]) == 0 and index.remove("one")
}

test "old parts expire wherever they are, and what's left can be saved and added to" {
  var index = Index.new(one_bit, part_size: 2)
  index.put_summary("two", added_singly(one_bit, ["m", "p", "b", "d", "x"], 2))
  expect parts_of(try index.summary("two")) == "m-p (2), b-d (2), x-x (1)"
  expect index.expire("two", "e") == 1
  expect parts_of(try index.summary("two")) == "m-p (2), x-x (1)"
  expect index.expire("two", "q") == 1

  saved = (try index.summary("two")).to_bytes()
  expect saved == Summary.of(one_bit, ["x"], 2).to_bytes()

  var loaded = Summary.from_bytes(one_bit, saved)
  loaded.add("z")
  expect parts_of(loaded) == "x-z (2)"
}

test "a plain summary expires as one part, and a batch that isn't there gives none" {
  var index = Index.new(one_bit)
  index.put("old", ["b", "d"])
  index.put("new", ["m", "p"])
  expect index.expire("new", "e") == 0 and index.expire("old", "e") == 1
  expect (try index.summary("old")).to_bytes() == Summary.new(one_bit).to_bytes()
  expect index.candidates("c") == []
  expect index.expire("other", "z") is none and index.names() == ["new", "old"]
}

test "expiring clears the dropped parts' bits from the batch and the root" {
  var index = Index.new(Shape { bits: 1000, hashes: 1 }, part_size: 2)
  index.put("cut", ["a", "b", "c", "d"])
  expect index.report(0.003).saturated_branches.map(branch => branch.depth) == [0]
  expect index.report(0.003).saturated_batches == []
  expect index.expire("cut", "c") == 1 and (try index.summary("cut")).filter.bits_set() == 2
  expect "{index.report(0.003)}" == "0 of 1 branch saturated"
}

test "half of a batch of 100,000 keys expires" {
  set_time_limit(120s)
  keys = List.filled_by(200_000, n => "k{n.zero_pad(6)}")
  var index = Index.new(Shape.for_keys(1000, 0.01), part_size: 1000)
  index.put("large", List.filled_by(100_000, n => keys[2 * n]))
  expect index.expire("large", "k100000") == 50

  summary = try index.summary("large")
  expect summary.parts().size == 50
  expect summary.bounds == Bounds { low: "k100000".bytes, high: "k199998".bytes }
  expect keys[..100_000].all(key => index.candidates(key) == [])
  for at in 100_000..200_000 by 2 { expect index.candidates(keys[at]) == ["large"] }
}

// Returns 100 keys for each day from 2026-12-01 to 2026-12-30, day by day.
fn december() -> List<Text> {
  List.filled_by(3000, n => "2026-12-{(1 + n / 100).zero_pad(2)}/{hash_of("{n}").hex(16)}")
}

test "with the README's sizes for batches that expire, at most a day of deleted keys stays" {
  // Unless the first day is whole, each part straddles two days.
  keys = december()[each(0, 1, 99)..]
  var index = Index.new(Shape.for_keys(200), part_size: 100)
  index.put("month", keys)
  index.expire("month", "2026-12-30")
  expect keys.last_items(100).all(key => index.candidates(key) == ["month"])
  expect keys[..keys.size - 100].count(key => index.candidates(key) == ["month"]) < 100
}

test "keys that were added out of order may not expire, until they're put all at once" {
  keys = december()
  var index = Index.new(Shape.for_keys(200), part_size: 100)
  mixed = List.filled_by(3000, n => keys[n % 30 * 100 + n / 30])
  index.put_summary("month", added_singly(index.shape(), mixed, 100))
  expect index.expire("month", "2026-12-29") == 0

  index.put("month", mixed)
  expect index.expire("month", "2026-12-29") == 28
}

test "a part stays whole, and its keys are found, until the cutoff passes its greatest key" {
  (part_size, keys, cutoff, dropped, left, found) = each(
    (some(2), "b d m p", "b", 0, "b-d (2), m-p (2)", "b d m p"),
    (some(2), "b d m p", "c", 0, "b-d (2), m-p (2)", "b d m p"),
    (some(2), "b d m p", "d", 0, "b-d (2), m-p (2)", "b d m p"),
    (some(2), "b d m p", "d\0", 1, "m-p (2)", "m p"),
    (some(2), "b d m p", "e", 1, "m-p (2)", "m p"),
    (some(2), "b d m p", "p", 1, "m-p (2)", "m p"),
    (some(2), "b d m p", "q", 2, "", ""),
    (some(2), "b d", "c", 0, "b-d (2)", "b d"),
    (some(2), "b d", "d", 0, "b-d (2)", "b d"),
    (none, "b d", "c", 0, "b-d (unknown)", "b d"),
    (none, "b d", "d", 0, "b-d (unknown)", "b d"),
  )

  var index = Index.new(one_bit, part_size)
  index.put("one", keys.words().map(key => "{key}"))
  expect parts_of((try index.summary("one")).without_expired(cutoff)) == left
  expect index.expire("one", cutoff) == dropped and parts_of(try index.summary("one")) == left
  for key in keys.words() {
    expect index.candidates(key) == if found.contains(key) { ["one"] } else { [] }
  }
}

test "a deleted key can be read after an expiry, but not once the remaining keys are put" {
  (deleted, kept) = ("2026-12-31/ann@example.com", "2027-01-01/bo@example.com")
  var index = Index.new(one_bit, part_size: 2)
  index.put("mail", [deleted, kept])
  expect index.expire("mail", "2027") == 0
  expect (try index.summary("mail")).to_bytes().contains(deleted)
  expect index.report().saturated_branches[0].bounds?.low == deleted.bytes

  index.put("mail", [kept])
  expect not (try index.summary("mail")).to_bytes().contains(deleted)
  expect index.report().saturated_branches[0].bounds?.low == kept.bytes
}

test "an expired summary keeps its own part size, and its parts' unknown counts" {
  var index = Index.new(one_bit, each(none, 1)), summary = Summary.of(one_bit, ["a", "b"], 3)
  summary.add_all(Summary.of(one_bit, ["k", "m"]))
  index.put_summary("mixed", summary)
  expect index.expire("mixed", "c") == 1

  left = try index.summary("mixed")
  expect parts_of(left) == "k-m (unknown)" and left.part_size == 3
}

test "a part that's left alone by an expiry keeps its count, and takes in more keys" {
  var index = Index.new(one_bit), summary = Summary.of(one_bit, ["x"], 3)
  summary.add_all(Summary.of(one_bit, ["a"]))
  expect parts_of(summary) == "x-x (1), a-a (unknown)"
  index.put_summary("one", summary)
  expect index.expire("one", "b") == 1

  var left = copy (try index.summary("one"))
  left.add("z")
  expect parts_of(left) == "x-z (2)"
  expect left.to_bytes() == Summary.of(one_bit, ["x", "z"], 3).to_bytes()
}

test "an expired key that's added again is found once it's registered, and can expire again" {
  var index = Index.new(one_bit, part_size: 2)
  index.put("one", ["b", "d", "m", "p"])
  expect index.expire("one", "e") == 1

  var summary = copy (try index.summary("one"))
  summary.add("b")
  expect parts_of(summary) == "m-p (2), b-b (1)" and index.candidates("b") == []

  index.put_summary("one", summary)
  for key in ["b", "n"] { expect index.candidates(key) == ["one"] }
  for key in ["c", "d"] { expect index.candidates(key) == [] }
  expect index.expire("one", "e") == 1 and index.candidates("b") == []
}

test "parts that only touch expire one at a time, and the batch's rate falls" {
  var index = Index.new(one_bit)
  summary = added_singly(one_bit, ["a", "b", "c", "b"], 2)
  expect parts_of(summary) == "a-b (2), b-c (2)" and summary.false_positive_rate() == 2.0

  index.put_summary("one", summary)
  expect index.expire("one", "b") == 0 and index.expire("one", "c") == 1
  expect (try index.summary("one")).false_positive_rate() == 1.0
  for key in ["b", "c"] { expect index.candidates(key) == ["one"] }
  expect index.candidates("a") == []
}
