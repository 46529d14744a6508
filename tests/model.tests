// Compares an index, its tree and its report with a model, through long series of changes.

import random
import ../bloomtree { Index, Shape, Summary, tree_of }
import ../helpers { check_report, check_tree, lowest_groups }
import ./steps { Few, Step, reload }

// The model keeps every batch's keys.
type Model = Map<Text, List<Text>>

fn expect_agrees(index: Index, model: Model, keys: [Text]) {
  names = model.keys().sorted()
  expect index.names() == names and index.size() == names.size
  expect check_tree(tree_of(index)) == names.filter(name => not model[name].is_empty())
  for sixteenths in [1, 4, 8, 16] { check_report(tree_of(index), sixteenths) }

  own = names.map(name => (name, Summary.of(index.shape(), model[name], index.part_size)))
  for key in keys {
    found = index.candidates(key)
    expect names.all(name => found.has(name) or not model[name].has(key))
    expect found == own.filter(((_, summary)) => summary.may_hold(key)).map(((name, _)) => name)
  }
}

// Expires a batch in both. The model cuts its keys into runs, and keeps those with a key left.
fn expire_both(edit index: Index, edit model: Model, name: Str, cutoff: Text) {
  dropped = index.expire(name, cutoff)
  edit keys = model.get(name) else {
    expect dropped is none
    return
  }

  sorted = Set.of(keys).keys().sorted()
  runs = sorted.chunks(index.part_size else Int.max_value()).list()
  kept = runs.filter(run => run.any(key => key >= cutoff))
  expect dropped == runs.size - kept.size
  keys = kept.flat_map(run => copy run)
}

test "an index agrees with a map of every batch's keys" (steps: [Step], bits: Few) {
  var index = Index.new(Shape { bits: 1 + 4 * bits, hashes: 2 }, each(none, 2)), model = Model()
  for step in steps {
    match step {
      :put(name, keys) => {
        model["{name}"] = keys.map(key => "{key}")
        index.put("{name}", model["{name}"])
      }
      :reload(name) => reload(edit index, "{name}")
      :remove(name) => expect index.remove("{name}") == (model.swap_remove("{name}") is not none)
      :expire(name, cutoff) => expire_both(edit index, edit model, "{name}", "{cutoff}")
    }

    expect check_tree(tree_of(index)).size == model.count((_, keys) => not keys.is_empty())
  }

  expect_agrees(index, model, List.filled_by(25, key => "{key}"))
}

// Generated steps seldom build more than two levels.
test "an index agrees with the map as a deep tree grows, churns and shrinks" {
  var rng = random.new(each(1, 2, 3))
  var index = Index.new(Shape { bits: 200, hashes: 2 }, each(none, 2)), model = Model(), tallest = 0
  for percent_removed in [5, 50, 95] {
    for turn in 0..1800 {
      name = "{rng.below(700)}"
      if rng.below(100) < percent_removed {
        expect index.remove(name) == (model.swap_remove(name) is not none)
      } else {
        start = rng.below(500)
        model[name] = List.filled_by(rng.below(6), _ => "{start + rng.below(30)}")
        index.put(name, model[name])
      }

      tallest = max(tallest, tree_of(index).root.height)
      if turn % 200 == 199 {
        expect_agrees(index, model, List.filled_by(20, _ => "{rng.below(530)}"))
      }
    }
  }

  expect tallest >= 4 and tree_of(index).root.height <= 3
}

test "an index agrees with the map as a deep tree expires to nothing, and a repeat changes nothing" {
  var rng = random.new(each(1, 2))
  var index = Index.new(Shape { bits: 200, hashes: 2 }, each(none, 2)), model = Model()
  for name in 0..300 {
    start = 100 + rng.below(600)
    model["{name}"] = List.filled_by(rng.below(9), _ => "{start + rng.below(200)}")
    index.put("{name}", model["{name}"])
  }

  expect tree_of(index).root.height >= 3
  for cutoff in 100..=900 by 100 {
    for name in 0..=300 { expire_both(edit index, edit model, "{name}", "{cutoff}") }
    expect_agrees(index, model, List.filled_by(20, _ => "{100 + rng.below(800)}"))

    groups = lowest_groups(tree_of(index))
    for name in 0..300 { expect index.expire("{name}", "{cutoff}") == 0 }
    expect lowest_groups(tree_of(index)) == groups
  }

  expect index.size() == 300 and tree_of(index).root.children.is_empty()
}
