// Tests that similar batches end up together. These fail if batches are grouped at random, or by
// the wrong half of their summaries.

import random
import ../bloomtree { Index, Shape, tree_of }
import ../filter { hash_of }
import ../helpers { lowest_groups, one_bit }
import ./steps { Few }

test "batches with neighboring keys are grouped, in whatever order they come" {
  step = each(1, 999, 377)
  var index = Index.new(one_bit)
  for n in 0..1000 {
    day = (n * step % 1000).zero_pad(3)
    index.put(day, ["{day}/00:00", "{day}/23:59"])
  }

  for day in 0..1000 { expect index.lookup_cost("{day.zero_pad(3)}/12:00") <= 40 }
  expect index.lookup_cost("later") == 1
}

test "batches that share keys are grouped, even if all have the same bounds" {
  var index = Index.new(Shape.for_keys(2000)), rng = random.new(1)
  for n in 0..400 {
    topic = rng.below(20)
    index.put("{n}", ["!", "~"] + List.filled_by(30, _ => "{rng.below(60)} of {topic}"))
  }

  costs = List.filled_by(20, topic => index.lookup_cost("0 of {topic}"))
  expect costs.sum() / costs.size <= 50
}

// No two topics have a key in common, and their bounds don't tell them apart.
fn keys_about(topic: Size) -> List<Text> {
  List.filled_by(20, nth => hash_of("{nth} of {topic}").hex(16))
}

test "batches that share keys are grouped, even if the top of the tree is saturated" {
  var index = Index.new(Shape.for_keys(200), each(none, 10))
  for n in 0..2000 { index.put("{n}", keys_about(n % 200)) }
  expect index.report().saturated_branches.any(branch => branch.depth == 1)

  costs = List.filled_by(200, topic => index.lookup_cost(keys_about(topic)[0]))
  expect costs.sum() / costs.size <= 80
}

test "a batch joins the one that it's nearly a copy of, however full the tree's filters are" (
  dozens: Few,
  room: Few,
  chosen: u16,
) {
  count = 1 + 12 * dozens
  var index = Index.new(Shape.for_keys(100 + 10 * room))
  for topic in 0..count { index.put("{topic}", keys_about(topic)) }

  // Its one new key may be its least or its greatest.
  original = Int(chosen) % count
  index.put("copy", keys_about(original) + [each("!", "8", "~")])
  expect lowest_groups(tree_of(index)).any(names => names.has("copy") and names.has("{original}"))
}
