// Limits the work of finding a key among parts that are in order.

import ./helpers { added_singly, one_bit, within_work }

type Few = Int where 0 <= it < 16
type SmallSize = Int where 1 <= it <= 5

// Each of these leaves a summary's parts in order. A gap of 0 adds the latest key again.
type OrderlyStep = add_after(Few) | combine(Few, SmallSize?) | reload | expire(Few) | expire_stray

fn numbered(from: Size, count: Size) -> List<Text> {
  List.filled_by(count, n => "k{(from + n).zero_pad(5)}")
}

test "a key takes little work to find among 1,000 parts, however they came to be in order" (
  is_cut: Bool,
  part_size: SmallSize,
  steps: [OrderlyStep],
  wanted: u16,
) {
  var keys = numbered(0, 1000 * part_size), latest: Size = keys.size - 1
  var summary = if is_cut {
    Summary.of(one_bit, keys, part_size)
  } else {
    added_singly(one_bit, keys, part_size)
  }

  for step in steps.first_items(8) {
    match step {
      :add_after(gap) => {
        latest += gap
        keys.extend(numbered(latest, 1))
        summary.add(keys[keys.size - 1])
      }
      :combine(count, other_size) => {
        later = numbered(latest + 1, count)
        latest += count
        keys.extend(later)
        summary.add_all(Summary.of(one_bit, later, other_size))
      }
      :reload => summary = Summary.from_bytes(one_bit, summary.to_bytes())
      :expire(count) => {
        keys.remove_range(0, count)
        summary = summary.without_expired(keys[0])
      }
      :expire_stray => {
        summary.add_all(Summary.of(one_bit, ["a"]))
        summary = summary.without_expired("b")
      }
    }
  }

  // Reading every part takes over ten times this limit.
  for key in [keys[0], keys[Int(wanted) % keys.size], keys[keys.size - 1]] {
    expect within_work(1us, () => summary.may_hold(key))
  }

  for part in summary.parts().last_items(3) {
    between = part.bounds.high + [0]
    expect not within_work(1us, () => summary.may_hold(between))
  }
}
