import codec
import math
import ./helpers { added_singly, one_bit, parts_of, within_work }

test "a summary of no keys has no parts" {
  summary = Summary.new(one_bit, each(none, 1, 3))
  expect summary.parts().is_empty() and not summary.may_hold("")
}

test "a key is skipped, joins the last part or begins a new one" {
  summary = added_singly(one_bit, ["m", "d", "f", "t", "e", "b", "z", "m"], 3)
  expect parts_of(summary) == "d-t (3), b-z (2)"
  expect summary.bounds == Bounds { low: "b".bytes, high: "z".bytes }
}

test "a key that only an earlier part lets through is added again" {
  expect parts_of(added_singly(one_bit, ["a", "b", "c", "b"], 2)) == "a-b (2), b-c (2)"
}

test "parts join if their counts fit, and never if either is unknown" {
  var summary = Summary.of(one_bit, ["a", "b", "c", "d"], 3)
  summary.add_all(Summary.of(one_bit, ["v", "w", "x"], 2))
  expect parts_of(summary) == "a-c (3), d-w (3), x-x (1)" and summary.part_size == 3

  summary.add_all(Summary.of(one_bit, ["k"]))
  summary.add_all(Summary.new(one_bit, each(none, 2)))
  summary.add("z")
  expect parts_of(summary) == "a-c (3), d-w (3), x-x (1), k-k (unknown), z-z (1)"
  expect not summary.may_hold("y")
}

test "a lone part whose count is unknown stays so when it's loaded, and no key joins it" {
  var combined = Summary.new(one_bit, 3)
  combined.add_all(Summary.of(one_bit, ["b", "d"]))

  var summary = each(copy combined, Summary.from_bytes(one_bit, combined.to_bytes()))
  expect parts_of(summary) == "b-d (unknown)"
  summary.add("c")
  expect summary.to_bytes() == combined.to_bytes()
  summary.add("e")
  expect parts_of(summary) == "b-d (unknown), e-e (1)"
}

test "a plain summary stays plain, whatever is combined into it" {
  var summary = Summary.of(one_bit, ["k"])
  summary.add_all(Summary.of(one_bit, ["a", "b", "c", "d"], 3))
  expect summary.part_size is none and parts_of(summary) == "a-k (unknown)"
  expect summary.to_bytes() == Summary.of(one_bit, ["a", "b", "c", "d", "k"]).to_bytes()
}

test "a part that's larger than the part size is taken whole, and doesn't grow" {
  var summary = Summary.of(one_bit, ["k"], 2)
  summary.add_all(Summary.of(one_bit, ["a", "b", "c"], 3))
  summary.add("z")
  expect parts_of(summary) == "k-k (1), a-c (3), z-z (1)"
}

test "keys given at once are sorted, rid of repeats and cut" {
  keys: List<Text> = ["m", "b", "x", "d", "b", "p"]
  expect parts_of(Summary.of(one_bit, keys, 2)) == "b-d (2), m-p (2), x-x (1)"
  expect parts_of(Summary.of(one_bit, keys, each(5, 6, 1 << 56))) == "b-x (5)"
  expect parts_of(Summary.of(one_bit, ["é", "z", "", "z", ""], 1)) == "- (1), z-z (1), é-é (1)"
  expect parts_of(Summary.of(one_bit, [], 2)) == ""
}

test "a loaded summary goes on as the original would" {
  saved = added_singly(one_bit, ["m", "d", "f", "t", "e", "b"], 3).to_bytes()
  var summary = Summary.from_bytes(one_bit, saved)
  summary.add("z")
  summary.add("m")
  expect parts_of(summary) == "d-t (3), b-z (2)"
}

// If this fails then summaries that users have saved would be lost, so don't just update it.
test "parts that the first version with them saved still load" {
  shape = Shape { bits: 64, hashes: 2 }
  saved = try codec.from_hex(
    "83e5440f8318fc821b8d8cfd18400202a3035e9745e43df682d0252084456372616e65446775"
      + "6c6c02eb01000009000800000482d0252084456865726f6e456865726f6e01eb010000000802"
      + "00000082d02520844361756b4361756be0eb0100004000000000803c0f3c58d543b000"
  )
  var summary = Summary.of(shape, ["crane", "gull", "heron"], 2)
  summary.add_all(Summary.of(shape, ["auk"]))
  expect codec.hex(summary.to_bytes()) == codec.hex(saved)

  loaded = Summary.from_bytes(shape, saved)
  expect parts_of(loaded) == "crane-gull (2), heron-heron (1), auk-auk (unknown)"
  expect loaded.part_size == 2 and loaded.may_hold(each("auk", "crane", "gull", "heron"))
}

// The model follows README.md's table of a summary's calls, and keeps each part's keys.
type Model { shape: Shape, part_size: Count?, parts: List<ModelPart> = [] }
type ModelPart { keys: List<List<u8>>, count: Int? }

fn Model.of(shape: Shape, keys: [List<u8>], part_size: Count?) -> Model {
  var model = Model { shape, part_size }
  for run in Set.of(keys).keys().sorted().chunks(part_size else Int.max_value()) {
    model.parts.push(ModelPart { keys: run, count: part_size.map(_ => run.size) })
  }

  model
}

fn Model.add(edit self, key: List<u8>) {
  if @parts.last() is some(last) and plain_summary(@shape, last.keys).may_hold(key) { return }
  @add_part(ModelPart { keys: [key], count: 1 })
}

fn Model.add_part(edit self, part: ModelPart) {
  if @part_size is none {
    @parts = [ModelPart { keys: @parts.flat_map(own => own.keys) + part.keys, count: none }]
  } else if edit @parts.last() is some(last)
      and (last.count, part.count, @part_size) is (some(ours), some(theirs), some(limit))
      and ours + theirs <= limit {
    last.keys.extend(part.keys)
    last.count = ours + theirs
  } else {
    @parts.push(part)
  }
}

// A part stays, whole, if it has any key left.
fn Model.expire(edit self, cutoff: List<u8>) -> Int {
  before = @parts.size
  @parts.retain(part => part.keys.any(key => key >= cutoff))
  before - @parts.size
}

fn plain_summary(shape: Shape, keys: [List<u8>]) -> Summary { Summary.of_byte_keys(shape, keys) }

// Compares a summary that was given these keys with its model, and with a plain summary of them.
fn expect_agrees(summary: Summary, model: Model, given: [List<u8>]) {
  parts = summary.parts()
  expected = model.parts.map(part => plain_summary(model.shape, part.keys))
  expect summary.part_size == model.part_size and parts.size == expected.size
  for at, part in parts {
    expect part.count == model.parts[at].count and part.bounds == expected[at].bounds
    expect part.filter.shape == model.shape and part.filter.words() == expected[at].filter.words()
  }

  sums = Set.of(given).map(key => {
    covering = parts.filter(part => part.bounds.low <= key <= part.bounds.high)
    math.exact_sum(covering.map(part => part.filter.false_positive_rate()))
  })

  expect summary.false_positive_rate() == (sums.max() else 0.0)

  plain = plain_summary(model.shape, given)
  expect summary.bounds == plain.bounds and summary.filter.words() == plain.filter.words()
  expect given.all(key => summary.may_hold(key))
  for n in 0..16 {
    key = key_of(n)
    expect summary.may_hold(key) == expected.any(part => part.may_hold(key))
    expect plain.may_hold(key) or not summary.may_hold(key)
  }
}

type Few = Int where 0 <= it < 16
type SmallSize = Int where 1 <= it <= 5
type Step = add(Few) | combine(List<Few>, SmallSize?) | reload | expire(Few)

// The keys include an empty one, prefixes of each other and bytes that aren't text.
fn key_of(n: Few) -> List<u8> { List.filled(n % 4, u8(n / 4 * 85)) }

test "parts agree with a model, however they're cut, added to, combined, saved and expired" (
  first: [Few],
  part_size: SmallSize?,
  steps: [Step],
  bits: Few,
) {
  var given = first.map(n => key_of(n))
  var model = Model.of(Shape { bits: 1 + bits * bits, hashes: 2 }, given, part_size)
  var summary = Summary.of_byte_keys(model.shape, given, part_size)
  expect_agrees(summary, model, given)
  for step in steps {
    match step {
      :add(n) => {
        summary.add(key_of(n))
        model.add(key_of(n))
        given.push(key_of(n))
      }
      :combine(numbers, other_size) => {
        keys = numbers.map(n => key_of(n))
        summary.add_all(Summary.of_byte_keys(model.shape, keys, other_size))
        for part in Model.of(model.shape, keys, other_size).parts { model.add_part(part) }
        given.extend(keys)
      }
      :reload => summary = Summary.from_bytes(model.shape, summary.to_bytes())
      :expire(n) => {
        expect summary.count_expired(key_of(n)) == model.expire(key_of(n))
        summary = summary.without_expired(key_of(n))

        // An old key is only forgotten with its part, and a newer one never is.
        given.retain(key => key >= key_of(n) or model.parts.any(part => part.keys.has(key)))
      }
    }

    expect_agrees(summary, model, given)
  }
}

// Each of these leaves a summary's parts in order. A gap of 0 adds the latest key again.
type OrderlyStep = add_after(Few) | combine(Few, SmallSize?) | reload | expire(Few) | expire_stray

fn numbered(from: Size, count: Size) -> List<Text> {
  List.filled_by(count, n => "k{(from + n).zero_pad(5)}")
}

test "a key takes little work to find among 1,000 parts, however they came to be in order" (
  is_cut: Bool,
  part_size: SmallSize,
  steps: [OrderlyStep],
  wanted: u16,
) {
  var keys = numbered(0, 1000 * part_size), latest: Size = keys.size - 1
  var summary = if is_cut {
    Summary.of(one_bit, keys, part_size)
  } else {
    added_singly(one_bit, keys, part_size)
  }

  for step in steps.first_items(8) {
    match step {
      :add_after(gap) => {
        latest += gap
        keys.extend(numbered(latest, 1))
        summary.add(keys[keys.size - 1])
      }
      :combine(count, other_size) => {
        later = numbered(latest + 1, count)
        latest += count
        keys.extend(later)
        summary.add_all(Summary.of(one_bit, later, other_size))
      }
      :reload => summary = Summary.from_bytes(one_bit, summary.to_bytes())
      :expire(count) => {
        keys.remove_range(0, count)
        summary = summary.without_expired(keys[0])
      }
      :expire_stray => {
        summary.add_all(Summary.of(one_bit, ["a"]))
        summary = summary.without_expired("b")
      }
    }
  }

  // Reading every part takes over ten times this limit.
  for key in [keys[0], keys[Int(wanted) % keys.size], keys[keys.size - 1]] {
    expect within_work(1us, () => summary.may_hold(key))
  }

  for part in summary.parts().last_items(3) {
    between = part.bounds.high + [0]
    expect not within_work(1us, () => summary.may_hold(between))
  }
}
