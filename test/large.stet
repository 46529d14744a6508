// Takes many batches, and a batch of many parts, through every call, in a built program.
import bloomtree { Index, Shape, Summary }
import ./checks { ensure }

const batch_count = 20_000

// Each batch shares half of its keys with the next.
fn keys_of(batch: Int) -> List<Text> { List.filled_by(20, nth => key_of(10 * batch + nth)) }

fn key_of(n: Int) -> Text { "order-{n.zero_pad(7)}" }

fn check_many_batches() {
  var index = Index.new(Shape.for_keys(500))
  order = List.filled_by(batch_count, n => n * 7919 % batch_count)
  for batch in order { index.put("{batch}", ["stale"]) }
  ensure(index.candidates("stale").size == batch_count, "a key in every batch finds them all")

  for batch in order {
    saved = Summary.of(index.shape(), keys_of(batch)).to_bytes()
    index.put_summary("{batch}", Summary.from_bytes(index.shape(), saved))
  }

  ensure(index.lookup_cost("stale") == 1, "replaced keys are gone from the root")

  for batch in 1..batch_count {
    key = key_of(10 * batch + 5)
    ensure(
      index.candidates(key) == ["{batch - 1}", "{batch}"].map(name => "{name}").sorted(),
      "both holders are found",
    )
    ensure(index.lookup_cost(key) <= 200, "a lookup tests under 1% of the summaries")
  }

  report = index.report()
  ensure(report.saturated_branches[0].batches.size == batch_count, "the root is flagged")
  ensure(report.saturated_batches.is_empty(), "no batch is flagged")

  cutoff = key_of(10 * batch_count / 2)
  dropped = order.sum(batch => index.expire("{batch}", cutoff) else panic("each batch is there"))
  ensure(dropped == batch_count / 2 - 1, "the batches that are wholly below the cutoff expire")
  ensure(index.candidates(cutoff).size == 2, "one that straddles the cutoff is still found")
  ensure(index.lookup_cost(key_of(0)) == 1, "expired keys are gone from the root")

  for batch in order { ensure(index.remove("{batch}"), "each batch can be removed") }
  ensure(index.size() == 0 and index.report().branch_count == 1, "nothing is left")
}

fn check_many_parts() {
  keys = List.filled_by(1_000_000, n => key_of(n * 7919 % 1_000_000))
  var index = Index.new(Shape.for_keys(10), part_size: 10)
  index.put("cut", keys)

  var singly = Summary.new(index.shape(), part_size: 5)
  for key in keys { singly.add(key) }
  var combined = Summary.new(index.shape(), index.part_size)
  combined.add_all(singly)
  index.put_summary("overlapping", Summary.from_bytes(index.shape(), combined.to_bytes()))

  ensure(index.summary("cut")?.parts().size == 100_000, "each part has ten keys")
  for at in 0..keys.size by 5003 {
    ensure(index.candidates(keys[at]) == ["cut", "overlapping"], "both holders are found")
  }

  ensure(index.report().saturated_batches == ["overlapping"], "only overlapping parts add up")

  cutoff = key_of(500_005)
  ensure(index.expire("cut", cutoff) == 50_000, "the part that straddles the cutoff stays")
  ensure(index.expire("overlapping", cutoff) is some(dropped) and dropped > 0, "some parts expire")
  for at in 0..keys.size by 5003 {
    found = index.candidates(keys[at])
    ensure(found.has("cut") == (keys[at] >= key_of(500_000)), "just the old parts are gone")
    ensure(found.has("overlapping") or keys[at] < cutoff, "a key that's left is found")
  }

  ensure(index.remove("cut") and index.remove("overlapping"), "each batch can be removed")
  ensure(index.candidates(keys[0]).is_empty(), "nothing is left")
}

fn main() {
  check_many_batches()
  check_many_parts()
}
