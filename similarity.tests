import ./filter { Shape }

const shape = Shape { bits: 8192, hashes: 4 }

fn numbered(prefix: Str, from: Size, to: Size) -> Summary {
  Summary.of(shape, List.filled_by(to - from, n => "{prefix}{(from + n).zero_pad(4)}"))
}

// These keys are spread so widely that the bounds say nothing.
fn scattered(from: Size, to: Size) -> Summary {
  Summary.of(shape, ["!", "~"] + List.filled_by(to - from, n => "{from + n}"))
}

test "shared keys count for more than chance, even against a group that's nearly full" {
  newcomer = scattered(0, 100)
  expect distance(scattered(80, 180), newcomer) < distance(scattered(1000, 6000), newcomer)
  expect distance(scattered(20, 120), newcomer) < distance(scattered(80, 180), newcomer)
}

test "with no keys in common, the nearer bounds win, however long their prefix is" {
  prefix = each("", "logs/".repeat(100))
  newcomer = numbered(prefix, 500, 510)
  near = distance(numbered(prefix, 520, 530), newcomer)
  expect near < distance(numbered(prefix, 540, 550), newcomer)
  expect near < distance(numbered(prefix, 100, 110), newcomer)
  expect distance(Summary.of(shape, ["{prefix}0", "{prefix}9"]), newcomer) < near
}

test "if nothing else decides, the emptier group wins" {
  newcomer = Summary.of(shape, ["a", "b"])
  expect distance(scattered(0, 10), newcomer) < distance(scattered(0, 500), newcomer)
}

test "a distance is always a number" (a: [List<u8>], b: [List<u8>], is_tiny: Bool) {
  var group = Summary.new(if is_tiny { Shape { bits: 3, hashes: 2 } } else { shape })
  var newcomer = copy group
  for key in a { group.add(key) }
  for key in b { newcomer.add(key) }
  found = distance(group, newcomer)
  expect 0.0 <= found.unshared <= 1.0 and not found.stretch.is_nan()
}

test "what counts is the share of the newcomer's keys, and not of the group's" {
  expect distance(scattered(0, 1000), scattered(0, 100)).unshared == 0.0
  expect 0.8 < distance(scattered(0, 100), scattered(0, 1000)).unshared < 0.95
}

test "keys can be shared if the bounds just touch, but not if they're apart" {
  newcomer = Summary.of(shape, ["m"])
  expect distance(Summary.of(shape, each(["a", "m"], ["m", "z"])), newcomer).unshared == 0.0

  apart = distance(Summary.of(shape, each(["a", "l"], ["n", "z"])), newcomer)
  expect apart.unshared == 1.0 and apart.crowding == 0
}

test "keys that only differ by trailing zeros still have a gap between them" {
  expect log_gap([7], [7, 0]) > log_gap([7], [7])
}
