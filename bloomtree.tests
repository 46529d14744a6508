import random
import sim
import tasks
import ./helpers {
  added_singly, check_report, check_tree, lowest_groups, one_bit, parts_of, within_work,
}

fn birds() -> Index {
  var index = Index.new(Shape.for_keys(1000))
  index.put("march", ["gull", "heron"])
  index.put("april", ["heron", "tern"])
  index
}

test "a lookup names the batches that hold the key, in order" {
  expect birds().candidates("heron") == ["april", "march"]
  expect birds().candidates("gull") == ["march"]
  expect birds().candidates(each("", "auk", "ibis", "wren")) == []
}

test "a batch that's replaced loses its old keys" {
  var index = birds()
  index.put("march", ["wren"])
  expect index.candidates("gull") == [] and index.candidates("wren") == ["march"]
  expect index.names() == ["april", "march"]
}

test "a batch can only be removed once" {
  var index = birds()
  expect index.remove("april") and not index.remove("april")
  expect index.candidates("heron") == ["march"] and index.summary("april") is none
}

test "a batch with no keys is registered, but is never a candidate" {
  var index = birds()
  index.put("march", [])
  expect index.size() == 2 and index.candidates("heron") == ["april"]
  expect index.candidates("") == [] and index.remove("march")
}

test "a name or a key may be empty, and a key needn't be text" {
  var index = birds(), summary = Summary.new(index.shape())
  summary.add([])
  summary.add([0xff, 0])
  index.put_summary("", summary)
  expect index.candidates([]) == [""] and index.candidates([0xff, 0]) == [""]
}

test "a summary of another shape is refused, and the old batch stays" {
  var index = birds()
  given = each(Shape { bits: 9593, hashes: 6 }, Shape { bits: 9592, hashes: 7 })
  expect index.put_summary("march", Summary.of(given, ["wren"])) fails WrongShape { .. }
  expect index.candidates("gull") == ["march"]
}

test "a refusal says which shape is the index's, and which is the summary's" {
  var index = Index.new(Shape { bits: 64, hashes: 2 })
  summary = Summary.new(Shape { bits: 128, hashes: 3 })
  expect index.put_summary("march", summary) fails WrongShape {
    expected: Shape { bits: 64, hashes: 2 },
    given: Shape { bits: 128, hashes: 3 },
  }

  expect "{WrongShape { expected: index.shape(), given: summary.filter.shape }}"
    == "the summary has 128 bits and 3 hashes, but the index has 64 and 2"
}

test "a lookup's cost counts each branch and each batch that it tests" {
  expect birds().lookup_cost("wren") == 1  // The root rules it out.
  expect birds().lookup_cost(each("gull", "heron")) == 3

  // This makes a root over two branches, of three batches and of six.
  var index = Index.new(Shape.for_keys(1000))
  for key in ["a1", "a2", "a3", "z1", "z2", "z3", "z4", "z5", "z6"] { index.put(key, [key]) }
  expect index.lookup_cost("a2") == 1 + 2 + 3 and index.lookup_cost("z2") == 1 + 2 + 6
}

test "a copy of an index doesn't change with it" {
  var index = birds()
  before = copy index
  index.remove("march")
  expect before.candidates("gull") == ["march"] and index.candidates("gull") == []
}

test "a batch in parts is one batch, and isn't a candidate between them" {
  keys: List<Text> = ["m", "b", "x", "d", "b", "p"]
  var index = Index.new(one_bit, part_size: 2), plain = Index.new(one_bit)
  index.put("one", keys)
  plain.put("one", keys)
  expect parts_of(try index.summary("one")) == "b-d (2), m-p (2), x-x (1)"
  expect index.size() == 1 and index.names() == ["one"] and index.lookup_cost("c") == 2
  for key in ["c", "n", "x"] { expect index.candidates(key) == ["one"] }
  for key in ["a", "e", "q", "y"] { expect index.candidates(key) == [] }
  for key in ["c", "e", "n", "q", "x"] { expect plain.candidates(key) == ["one"] }

  index.put("one", ["e"])
  expect index.candidates("e") == ["one"]
  for key in ["c", "n", "x"] { expect index.candidates(key) == [] }

  index.put("one", [])
  expect index.names() == ["one"] and parts_of(try index.summary("one")) == ""
}

test "a summary is registered as it is, whatever the index's part size" {
  var index = Index.new(one_bit, each(none, 1, 100))
  index.put_summary("two", added_singly(one_bit, ["m", "d", "f", "t", "e", "b", "z", "m"], 3))
  expect parts_of(try index.summary("two")) == "d-t (3), b-z (2)"
  expect index.candidates("f") == ["two"]
  expect index.remove("two") and index.candidates("f") == []

  index.put_summary("plain", Summary.of(one_bit, ["a", "b", "c"]))
  expect parts_of(try index.summary("plain")) == "a-c (unknown)"
}

// Registers a summary, both as it is and once it has been saved and loaded, and looks keys up.
fn expect_candidate(summary: Summary, found: [Text], not_found: [Text]) {
  var index = Index.new(one_bit, part_size: 2)
  index.put_summary("one", each(copy summary, Summary.from_bytes(one_bit, summary.to_bytes())))
  for key in found { expect index.candidates(key) == ["one"] }
  for key in not_found { expect index.candidates(key) == [] }
}

test "a key is found in parts that are out of order" {
  summary = added_singly(one_bit, ["m", "p", "b", "d", "x"], 2)
  expect parts_of(summary) == "m-p (2), b-d (2), x-x (1)"
  expect_candidate(summary, ["b", "c", "n", "x"], ["a", "e", "q"])
}

test "a key is found in a part that began in order, and then grew over an earlier one" {
  summary = added_singly(one_bit, ["b", "d", "m", "a"], 2)
  expect parts_of(summary) == "b-d (2), a-m (2)"
  expect_candidate(summary, ["a", "c", "e", "m"], ["n"])
}

test "a key is found in a part that has another within it" {
  var summary = Summary.of(one_bit, ["a", "z"], 2)
  summary.add_all(Summary.of(one_bit, ["c", "d"], 2))
  expect parts_of(summary) == "a-z (2), c-d (2)"
  expect_candidate(summary, ["b", "c", "m", "z"], [])
}

fn three_parts() -> Index {
  var index = Index.new(one_bit, part_size: 2)
  index.put("one", ["b", "d", "m", "p", "x"])
  index
}

test "expiring drops the parts that are below the cutoff, once" {
  var index = three_parts()
  expect index.expire("one", "") == 0 and index.expire("one", "b") == 0
  expect index.expire("one", "e") == 1

  summary = try index.summary("one")
  expect parts_of(summary) == "m-p (2), x-x (1)"
  expect summary.bounds == Bounds { low: "m".bytes, high: "x".bytes }
  expect index.candidates("n") == ["one"]
  for key in ["b", "c", "d"] { expect index.candidates(key) == [] }
  expect index.expire("one", "e") == 0 and index.expire("one", "m") == 0
}

test "a batch whose parts have all expired is still registered" {
  var index = three_parts()
  expect index.expire("one", [0xff]) == 3 and index.size() == 1

  summary = try index.summary("one")
  expect parts_of(summary) == "" and summary.bounds is none and summary.part_size == 2
  expect index.candidates("x") == [] and "{index.report()}" == "0 of 1 branch saturated"
  expect index.expire("one", [0xff]) == 0 and index.remove("one")
}

test "old parts expire wherever they are, and what's left can be saved and added to" {
  var index = Index.new(one_bit, part_size: 2)
  index.put_summary("two", added_singly(one_bit, ["m", "p", "b", "d", "x"], 2))
  expect parts_of(try index.summary("two")) == "m-p (2), b-d (2), x-x (1)"
  expect index.expire("two", "e") == 1
  expect parts_of(try index.summary("two")) == "m-p (2), x-x (1)"
  expect index.expire("two", "q") == 1

  saved = (try index.summary("two")).to_bytes()
  expect saved == Summary.of(one_bit, ["x"], 2).to_bytes()

  var loaded = Summary.from_bytes(one_bit, saved)
  loaded.add("z")
  expect parts_of(loaded) == "x-z (2)"
}

test "a plain summary expires as one part, and a batch that isn't there gives none" {
  var index = Index.new(one_bit)
  index.put("old", ["b", "d"])
  index.put("new", ["m", "p"])
  expect index.expire("new", "e") == 0 and index.expire("old", "e") == 1
  expect (try index.summary("old")).to_bytes() == Summary.new(one_bit).to_bytes()
  expect index.candidates("c") == []
  expect index.expire("other", "z") is none and index.names() == ["new", "old"]
}

test "expiring clears the dropped parts' bits from the batch and the root" {
  var index = Index.new(Shape { bits: 1000, hashes: 1 }, part_size: 2)
  index.put("cut", ["a", "b", "c", "d"])
  expect index.report(0.003).saturated_branches.map(branch => branch.depth) == [0]
  expect index.report(0.003).saturated_batches == []
  expect index.expire("cut", "c") == 1 and (try index.summary("cut")).filter.bits_set() == 2
  expect "{index.report(0.003)}" == "0 of 1 branch saturated"
}

test "half of a batch of 100,000 keys expires" {
  set_time_limit(120s)
  keys = List.filled_by(200_000, n => "k{n.zero_pad(6)}")
  var index = Index.new(Shape.for_keys(1000, 0.01), part_size: 1000)
  index.put("large", List.filled_by(100_000, n => keys[2 * n]))
  expect index.expire("large", "k100000") == 50

  summary = try index.summary("large")
  expect summary.parts().size == 50
  expect summary.bounds == Bounds { low: "k100000".bytes, high: "k199998".bytes }
  expect keys[..100_000].all(key => index.candidates(key) == [])
  for at in 100_000..200_000 by 2 { expect index.candidates(keys[at]) == ["large"] }
}

// Returns 100 keys for each day from 2026-12-01 to 2026-12-30, day by day.
fn december() -> List<Text> {
  List.filled_by(3000, n => "2026-12-{(1 + n / 100).zero_pad(2)}/{filters.hash_of("{n}").hex(16)}")
}

test "with the README's sizes for batches that expire, at most a day of deleted keys stays" {
  // Unless the first day is whole, each part straddles two days.
  keys = december()[each(0, 1, 99)..]
  var index = Index.new(Shape.for_keys(200), part_size: 100)
  index.put("month", keys)
  index.expire("month", "2026-12-30")
  expect keys.last_items(100).all(key => index.candidates(key) == ["month"])
  expect keys[..keys.size - 100].count(key => index.candidates(key) == ["month"]) < 100
}

test "keys that were added out of order may not expire, until they're put all at once" {
  keys = december()
  var index = Index.new(Shape.for_keys(200), part_size: 100)
  mixed = List.filled_by(3000, n => keys[n % 30 * 100 + n / 30])
  index.put_summary("month", added_singly(index.shape(), mixed, 100))
  expect index.expire("month", "2026-12-29") == 0

  index.put("month", mixed)
  expect index.expire("month", "2026-12-29") == 28
}

test "a key at or above the cutoff is still found, even if its part begins below it" {
  var index = Index.new(one_bit, each(none, 2))
  index.put("one", ["b", "d"])
  expect index.expire("one", each("c", "d")) == 0 and index.candidates("d") == ["one"]
}

test "a part stays whole until the cutoff passes its greatest key" {
  var index = Index.new(one_bit, part_size: 2)
  index.put("one", ["b", "d", "m", "p"])
  expect index.expire("one", "c") == 0 and index.expire("one", "d") == 0
  for key in ["b", "d"] { expect index.candidates(key) == ["one"] }

  expect index.expire("one", "e") == 1 and index.candidates("m") == ["one"]
  for key in ["b", "d"] { expect index.candidates(key) == [] }
}

test "a deleted key can be read after an expiry, but not once the remaining keys are put" {
  (deleted, kept) = ("2026-12-31/ann@example.com", "2027-01-01/bo@example.com")
  var index = Index.new(one_bit, part_size: 2)
  index.put("mail", [deleted, kept])
  expect index.expire("mail", "2027") == 0
  expect (try index.summary("mail")).to_bytes().contains(deleted)
  expect index.report().saturated_branches[0].bounds?.low == deleted.bytes

  index.put("mail", [kept])
  expect not (try index.summary("mail")).to_bytes().contains(deleted)
  expect index.report().saturated_branches[0].bounds?.low == kept.bytes
}

test "an expired summary keeps its own part size, and its parts' unknown counts" {
  var index = Index.new(one_bit, each(none, 1)), summary = Summary.of(one_bit, ["a", "b"], 3)
  summary.add_all(Summary.of(one_bit, ["k", "m"]))
  index.put_summary("mixed", summary)
  expect index.expire("mixed", "c") == 1

  left = try index.summary("mixed")
  expect parts_of(left) == "k-m (unknown)" and left.part_size == 3
}

// The model keeps every batch's keys.
type Model = Map<Text, List<Text>>

fn expect_agrees(index: Index, model: Model, keys: [Text]) {
  names = model.keys().sorted()
  expect index.names() == names and index.size() == names.size
  expect check_tree(index.tree) == names.filter(name => not model[name].is_empty())
  for sixteenths in [1, 4, 8, 16] { check_report(index.tree, sixteenths) }

  own = names.map(name => (name, Summary.of(index.shape(), model[name], index.part_size)))
  for key in keys {
    found = index.candidates(key)
    expect names.all(name => found.has(name) or not model[name].has(key))
    expect found == own.filter(((_, summary)) => summary.may_hold(key)).map(((name, _)) => name)
  }
}

// Expires a batch in both. The model cuts its keys into runs, and keeps those with a key left.
fn expire_both(edit index: Index, edit model: Model, name: Str, cutoff: Text) {
  dropped = index.expire(name, cutoff)
  edit keys = model.get(name) else {
    expect dropped is none
    return
  }

  sorted = Set.of(keys).keys().sorted()
  runs = sorted.chunks(index.part_size else Int.max_value()).list()
  kept = runs.filter(run => run.any(key => key >= cutoff))
  expect dropped == runs.size - kept.size
  keys = kept.flat_map(run => copy run)
}

type Few = Int where 0 <= it < 24
type Step = put(Few, List<Few>) | reload(Few) | remove(Few) | expire(Few, Few)

test "it agrees with a map of every batch's keys" (steps: [Step], bits: Few) {
  var index = Index.new(Shape { bits: 1 + 4 * bits, hashes: 2 }, each(none, 2)), model = Model()
  for step in steps {
    match step {
      :put(name, keys) => {
        model["{name}"] = keys.map(key => "{key}")
        index.put("{name}", model["{name}"])
      }
      :reload(name) => if index.summary("{name}") is some(own) {
        index.put_summary("{name}", Summary.from_bytes(index.shape(), own.to_bytes()))
      }
      :remove(name) => expect index.remove("{name}") == (model.swap_remove("{name}") is not none)
      :expire(name, cutoff) => expire_both(edit index, edit model, "{name}", "{cutoff}")
    }

    expect check_tree(index.tree).size == model.count((_, keys) => not keys.is_empty())
  }

  expect_agrees(index, model, List.filled_by(25, key => "{key}"))
}

// Generated steps seldom build more than two levels.
test "it still agrees as a deep tree grows, churns and shrinks" {
  var rng = random.new(each(1, 2, 3))
  var index = Index.new(Shape { bits: 200, hashes: 2 }, each(none, 2)), model = Model(), tallest = 0
  for percent_removed in [5, 50, 95] {
    for turn in 0..1800 {
      name = "{rng.below(700)}"
      if rng.below(100) < percent_removed {
        expect index.remove(name) == (model.swap_remove(name) is not none)
      } else {
        start = rng.below(500)
        model[name] = List.filled_by(rng.below(6), _ => "{start + rng.below(30)}")
        index.put(name, model[name])
      }

      tallest = max(tallest, index.tree.root.height)
      if turn % 200 == 199 {
        expect_agrees(index, model, List.filled_by(20, _ => "{rng.below(530)}"))
      }
    }
  }

  expect tallest >= 4 and index.tree.root.height <= 3
}

test "it still agrees as a deep tree expires to nothing, and a repeat changes nothing" {
  var rng = random.new(each(1, 2))
  var index = Index.new(Shape { bits: 200, hashes: 2 }, each(none, 2)), model = Model()
  for name in 0..300 {
    start = 100 + rng.below(600)
    model["{name}"] = List.filled_by(rng.below(9), _ => "{start + rng.below(200)}")
    index.put("{name}", model["{name}"])
  }

  expect index.tree.root.height >= 3
  for cutoff in 100..=900 by 100 {
    for name in 0..=300 { expire_both(edit index, edit model, "{name}", "{cutoff}") }
    expect_agrees(index, model, List.filled_by(20, _ => "{100 + rng.below(800)}"))

    groups = lowest_groups(index.tree)
    for name in 0..300 { expect index.expire("{name}", "{cutoff}") == 0 }
    expect lowest_groups(index.tree) == groups
  }

  expect index.size() == 300 and index.tree.root.children.is_empty()
}

// How the 10,000 parts of a large batch lie. Its keys are between those of the small batches.
type Layout = rising | falling | one_stray | nested

fn large_summary(layout: Layout) -> Summary {
  numbers = List.filled_by(20_000, n => match layout {
    :rising => n
    :falling => 19_999 - n
    :one_stray => (n + 1) % 20_000
    :nested => if n % 2 == 0 { n } else { 20_000 - n }
  })

  added_singly(Shape.for_keys(20), numbers.map(n => "{n.zero_pad(5)}/large"), 2)
}

fn small_key(n: Few) -> Text { (800 * n).zero_pad(5) }

fn after_step(take index: Index, step: Step) -> Index {
  match step {
    :put(name, keys) => index.put("{name}", keys.first_items(6).map(n => small_key(n)))
    :reload(name) => if index.summary("{name}") is some(own) { index.put_summary("{name}", own) }
    :remove(name) => index.remove("{name}")
    :expire(name, cutoff) => index.expire("{name}", small_key(cutoff))
  }

  index
}

test "changing a batch doesn't take the work of reading another's parts" (
  layout: Layout,
  large_at: Few,
  steps: [Step],
) {
  var index = Index.new(Shape.for_keys(20), part_size: 2)
  for name in 0..24 {
    if name == large_at { index.put_summary("large", large_summary(layout)) }
    index = after_step(index, :put(name, List.filled_by(5, nth => (name + 5 * nth) % 24)))
  }

  for step in steps { index = within_work(100us, () => after_step(index, step)) }
}

// The next four tests fail if batches are grouped at random, or by the wrong half of their
// summaries.
test "batches with neighboring keys are grouped, in whatever order they come" {
  step = each(1, 999, 377)
  var index = Index.new(Shape { bits: 1, hashes: 1 })  // This filter is no help.
  for n in 0..1000 {
    day = (n * step % 1000).zero_pad(3)
    index.put(day, ["{day}/00:00", "{day}/23:59"])
  }

  for day in 0..1000 { expect index.lookup_cost("{day.zero_pad(3)}/12:00") <= 40 }
  expect index.lookup_cost("later") == 1
}

test "batches that share keys are grouped, even if all have the same bounds" {
  var index = Index.new(Shape.for_keys(2000)), rng = random.new(1)
  for n in 0..400 {
    topic = rng.below(20)
    index.put("{n}", ["!", "~"] + List.filled_by(30, _ => "{rng.below(60)} of {topic}"))
  }

  costs = List.filled_by(20, topic => index.lookup_cost("0 of {topic}"))
  expect costs.sum() / costs.size <= 50
}

// No two topics have a key in common, and their bounds don't tell them apart.
fn keys_about(topic: Size) -> List<Text> {
  List.filled_by(20, nth => filters.hash_of("{nth} of {topic}").hex(16))
}

test "batches that share keys are grouped, even if the top of the tree is saturated" {
  var index = Index.new(Shape.for_keys(200), each(none, 10))
  for n in 0..2000 { index.put("{n}", keys_about(n % 200)) }
  expect index.report().saturated_branches.any(branch => branch.depth == 1)

  costs = List.filled_by(200, topic => index.lookup_cost(keys_about(topic)[0]))
  expect costs.sum() / costs.size <= 80
}

test "a batch joins the one that it's nearly a copy of, however full the tree's filters are" (
  dozens: Few,
  room: Few,
  chosen: u16,
) {
  count = 1 + 12 * dozens
  var index = Index.new(Shape.for_keys(100 + 10 * room))
  for topic in 0..count { index.put("{topic}", keys_about(topic)) }

  // Its one new key may be its least or its greatest.
  original = Int(chosen) % count
  index.put("copy", keys_about(original) + [each("!", "8", "~")])
  expect lowest_groups(index.tree).any(names => names.has("copy") and names.has("{original}"))
}

test "a report stops flagging the root once the batch that filled it has gone" {
  var index = birds()
  index.put("census", List.filled_by(5000, n => "bird {n}"))
  expect index.report().saturated_branches.map(branch => branch.batches)
    == [["april", "census", "march"]]
  expect index.report().saturated_batches == ["census"]
  expect index.report(threshold: 1.0).saturated_batches == []
  index.remove("census")
  expect index.report().saturated_branches == []
}

test "a batch is flagged for the parts that cover one key, even if they only touch" {
  var index = Index.new(Shape { bits: 1000, hashes: 1 }, part_size: 2)
  index.put("cut", ["a", "d", "b", "c"])
  index.put_summary("nested", added_singly(index.shape(), ["a", "d", "b", "c"], 2))
  index.put_summary("touching", added_singly(index.shape(), ["a", "b", "c", "b"], 2))
  for (name, parts, rate) in [
    ("cut", "a-b (2), c-d (2)", 0.002),
    ("nested", "a-d (2), b-c (2)", 0.004),
    ("touching", "a-b (2), b-c (2)", 0.004),
  ] {
    summary = try index.summary(name)
    expect parts_of(summary) == parts and summary.false_positive_rate() == rate
  }

  expect index.report(0.003).saturated_branches.map(branch => branch.depth) == [0]
  expect index.report(0.003).saturated_batches == ["nested", "touching"]
  expect index.report(0.001).saturated_batches == ["cut", "nested", "touching"]
  expect "{index.report(0.005)}" == "0 of 1 branch saturated"
}

test "a batch of 100,000 keys saturates one filter, but not 100 parts" {
  set_time_limit(120s)
  even = List.filled_by(100_000, n => "k{(2 * (n * 7919 % 100_000)).zero_pad(6)}")
  odd = List.filled_by(100_000, n => "k{(2 * n + 1).zero_pad(6)}")
  shape = Shape.for_keys(1000, 0.01)
  var index = Index.new(shape, part_size: 1000), plain = Index.new(shape)
  index.put("large", even)
  plain.put("large", even)

  expect (try index.summary("large")).parts().size == 100
  expect even.all(key => index.candidates(key) == ["large"])
  expect odd.count(key => index.candidates(key) == ["large"]) == 1005
  expect index.report().saturated_batches == []
  expect odd.count(key => plain.candidates(key) == ["large"]) == 99_999
  expect plain.report().saturated_batches == ["large"]
}

test "by default, a branch is flagged once it lets through half of other keys" {
  var index = Index.new(Shape { bits: 100, hashes: 1 }), summary = Summary.new(index.shape())
  for n in 0..100 {
    summary.add("{n}")
    index.put_summary("growing", summary)
    expect index.report().saturated_branches.is_empty() == (summary.filter.bits_set() < 50)
  }

  expect summary.filter.bits_set() > 50
}

test "a threshold that's out of range panics" {
  sim.allow_panics(1)
  threshold = each(0.0, -0.5, 1.01, 0.0 / 0.0)
  expect tasks.isolated(() => birds().report(threshold)) fails tasks.StopReport { .. }
}
