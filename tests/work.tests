// Limits the work of changing a batch when another has many parts.

import ../bloomtree { Index, Shape, Summary }
import ../helpers { added_singly, within_work }
import ./steps { Few, Step, reload }

// How the 10,000 parts of a large batch lie. Its keys are between those of the small batches.
type Layout = rising | falling | one_stray | nested

fn large_summary(layout: Layout) -> Summary {
  numbers = List.filled_by(20_000, n => match layout {
    :rising => n
    :falling => 19_999 - n
    :one_stray => (n + 1) % 20_000
    :nested => if n % 2 == 0 { n } else { 20_000 - n }
  })

  added_singly(Shape.for_keys(20), numbers.map(n => "{n.zero_pad(5)}/large"), 2)
}

fn small_key(n: Few) -> Text { (800 * n).zero_pad(5) }

fn after_step(take index: Index, step: Step) -> Index {
  match step {
    :put(name, keys) => index.put("{name}", keys.first_items(6).map(n => small_key(n)))
    :reload(name) => reload(edit index, "{name}")
    :remove(name) => index.remove("{name}")
    :expire(name, cutoff) => index.expire("{name}", small_key(cutoff))
  }

  index
}

test "changing a batch doesn't take the work of reading another's parts" (
  layout: Layout,
  large_at: Few,
  steps: [Step],
) {
  var index = Index.new(Shape.for_keys(20), part_size: 2)
  for name in 0..24 {
    if name == large_at { index.put_summary("large", large_summary(layout)) }
    index = after_step(index, :put(name, List.filled_by(5, nth => (name + 5 * nth) % 24)))
  }

  for step in steps { index = within_work(100us, () => after_step(index, step)) }
}
