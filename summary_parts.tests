// Tests the memory that parts take, and compares them with a model through every kind of change.

import math
import tasks
import ./helpers { added_singly, one_bit }

const wide = Shape { bits: 1 << 17, hashes: 3 }

test "a summary of no keys has no parts" {
  summary = Summary.new(one_bit, each(none, 1, 3))
  expect summary.parts().is_empty() and not summary.may_hold("")
}

// Keeps 40 summaries in the memory of 48 filters, which leaves some over for making them.
fn expect_one_filter_each(make: fn(Size) -> Summary) {
  limits = tasks.Limits { memory: 48 * wide.bits / 8 }
  expect tasks.isolated(limits: limits, () => List.filled_by(40, n => make(n)).size) == 40
}

test "a summary that was read back takes no more memory as keys are added" {
  expect_one_filter_each(n => {
    saved = Summary.of(wide, List.filled_by(10, nth => "old {n}/{nth}")).to_bytes()
    var summary = Summary.from_bytes(wide, saved)
    for nth in 0..100 { summary.add("new {n}/{nth}") }
    summary
  })
}

type Edit = add | add_all | reload | duplicate

test "a summary of one part takes one filter's memory, however it was made" (edits: [Edit; 5]) {
  part_size: Count? = each(none, 150)  // These keys all fit in one part.
  expect_one_filter_each(n => {
    var summary = Summary.new(wide, part_size)
    for nth, change in edits {
      match change {
        :add => summary.add("{n}/{nth}")
        :add_all => summary.add_all(
          added_singly(wide, List.filled_by(30, key => "{n}/{nth}/{key}"), part_size)
        )
        :reload => summary = Summary.from_bytes(wide, summary.to_bytes())
        :duplicate => summary = copy summary
      }
    }

    summary
  })
}

// The model follows README.md's table of what each call does with parts, and keeps each part's
// keys.
type Model { shape: Shape, part_size: Count?, parts: List<ModelPart> = [] }
type ModelPart { keys: List<List<u8>>, count: Int? }

fn Model.of(shape: Shape, keys: [List<u8>], part_size: Count?) -> Model {
  var model = Model { shape, part_size }
  for run in Set.of(keys).keys().sorted().chunks(part_size else Int.max_value()) {
    model.parts.push(ModelPart { keys: run, count: part_size.map(_ => run.size) })
  }

  model
}

fn Model.add(edit self, key: List<u8>) {
  if @parts.last() is some(last) and plain_summary(@shape, last.keys).may_hold(key) { return }
  @add_part(ModelPart { keys: [key], count: 1 })
}

fn Model.add_part(edit self, part: ModelPart) {
  if @part_size is none {
    @parts = [ModelPart { keys: @parts.flat_map(own => own.keys) + part.keys, count: none }]
  } else if edit @parts.last() is some(last)
      and (last.count, part.count, @part_size) is (some(ours), some(theirs), some(limit))
      and ours + theirs <= limit {
    last.keys.extend(part.keys)
    last.count = ours + theirs
  } else {
    @parts.push(part)
  }
}

// A part stays, whole, if it has any key left.
fn Model.expire(edit self, cutoff: List<u8>) -> Int {
  before = @parts.size
  @parts.retain(part => part.keys.any(key => key >= cutoff))
  before - @parts.size
}

fn plain_summary(shape: Shape, keys: [List<u8>]) -> Summary { Summary.of_byte_keys(shape, keys) }

// Compares a summary that was given these keys with its model, and with a plain summary of them.
fn expect_agrees(summary: Summary, model: Model, given: [List<u8>]) {
  parts = summary.parts()
  expected = model.parts.map(part => plain_summary(model.shape, part.keys))
  expect summary.part_size == model.part_size and parts.size == expected.size
  for at, part in parts {
    expect part.count == model.parts[at].count and part.bounds == expected[at].bounds
    expect part.filter.shape == model.shape and part.filter.words() == expected[at].filter.words()
  }

  sums = Set.of(given).map(key => {
    covering = parts.filter(part => part.bounds.low <= key <= part.bounds.high)
    math.exact_sum(covering.map(part => part.filter.false_positive_rate()))
  })

  expect summary.false_positive_rate() == (sums.max() else 0.0)

  plain = plain_summary(model.shape, given)
  expect summary.bounds == plain.bounds and summary.filter.words() == plain.filter.words()
  expect given.all(key => summary.may_hold(key))
  for n in 0..16 {
    key = key_of(n)
    expect summary.may_hold(key) == expected.any(part => part.may_hold(key))
    expect plain.may_hold(key) or not summary.may_hold(key)
  }
}

type Few = Int where 0 <= it < 16
type SmallSize = Int where 1 <= it <= 5
type Step = add(Few) | combine(List<Few>, SmallSize?) | reload | expire(Few)

// The keys include an empty one, prefixes of each other and bytes that aren't text.
fn key_of(n: Few) -> List<u8> { List.filled(n % 4, u8(n / 4 * 85)) }

test "parts agree with a model, however they're cut, added to, combined, saved and expired" (
  first: [Few],
  part_size: SmallSize?,
  steps: [Step],
  bits: Few,
) {
  var given = first.map(n => key_of(n))
  var model = Model.of(Shape { bits: 1 + bits * bits, hashes: 2 }, given, part_size)
  var summary = Summary.of_byte_keys(model.shape, given, part_size)
  expect_agrees(summary, model, given)
  for step in steps {
    match step {
      :add(n) => {
        summary.add(key_of(n))
        model.add(key_of(n))
        given.push(key_of(n))
      }
      :combine(numbers, other_size) => {
        keys = numbers.map(n => key_of(n))
        summary.add_all(Summary.of_byte_keys(model.shape, keys, other_size))
        for part in Model.of(model.shape, keys, other_size).parts { model.add_part(part) }
        given.extend(keys)
      }
      :reload => summary = Summary.from_bytes(model.shape, summary.to_bytes())
      :expire(n) => {
        expect summary.count_expired(key_of(n)) == model.expire(key_of(n))
        summary = summary.without_expired(key_of(n))

        // An old key is only forgotten with its part, and a newer one never is.
        given.retain(key => key >= key_of(n) or model.parts.any(part => part.keys.has(key)))
      }
    }

    expect_agrees(summary, model, given)
  }
}
