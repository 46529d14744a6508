// Tests registering, removing and looking up plain batches. The index's other tests are in tests/,
// with a file for each subject.

// Lets the tests in tests/ look inside an index.
pub fn tree_of(index: Index) -> read Tree { index.tree }

pub fn birds() -> Index fails ShapeError {
  var index = Index.new(Shape.for_keys(1000))
  index.put("march", ["gull", "heron"])
  index.put("april", ["heron", "tern"])
  index
}

test "a lookup names the batches that hold the key, in order" {
  expect birds().candidates("heron") == ["april", "march"]
  expect birds().candidates("gull") == ["march"]
  expect birds().candidates(each("", "auk", "ibis", "wren")) == []
}

test "a batch that's replaced loses its old keys" {
  var index = birds()
  index.put("march", ["wren"])
  expect index.candidates("gull") == [] and index.candidates("wren") == ["march"]
  expect index.names() == ["april", "march"]
}

test "a batch can only be removed once" {
  var index = birds()
  expect index.remove("april") and not index.remove("april")
  expect index.candidates("heron") == ["march"] and index.summary("april") is none
}

test "a batch with no keys is registered, but is never a candidate" {
  var index = birds()
  index.put("march", [])
  expect index.size() == 2 and index.candidates("heron") == ["april"]
  expect index.candidates("") == [] and index.remove("march")
}

test "a name or a key may be empty, and a key needn't be text" {
  var index = birds(), summary = Summary.new(index.shape())
  summary.add([])
  summary.add([0xff, 0])
  index.put_summary("", summary)
  expect index.candidates([]) == [""] and index.candidates([0xff, 0]) == [""]
}

test "a summary of another shape is refused, and the old batch stays" {
  var index = birds()
  given = each(Shape { bits: 9593, hashes: 6 }, Shape { bits: 9592, hashes: 7 })
  expect index.put_summary("march", Summary.of(given, ["wren"])) fails WrongShape { .. }
  expect index.candidates("gull") == ["march"]
}

test "a refusal says which shape is the index's, and which is the summary's" {
  var index = Index.new(Shape { bits: 64, hashes: 2 })
  summary = Summary.new(Shape { bits: 128, hashes: 3 })
  expect index.put_summary("march", summary) fails WrongShape {
    expected: Shape { bits: 64, hashes: 2 },
    given: Shape { bits: 128, hashes: 3 },
  }

  expect "{WrongShape { expected: index.shape(), given: summary.filter.shape }}"
    == "the summary has 128 bits and 3 hashes, but the index has 64 and 2"
}

test "a lookup's cost counts each branch and each batch that it tests" {
  expect birds().lookup_cost("wren") == 1  // The root rules it out.
  expect birds().lookup_cost(each("gull", "heron")) == 3

  // This makes a root over two branches, of three batches and of six.
  var index = Index.new(Shape.for_keys(1000))
  for key in ["a1", "a2", "a3", "z1", "z2", "z3", "z4", "z5", "z6"] { index.put(key, [key]) }
  expect index.lookup_cost("a2") == 1 + 2 + 3 and index.lookup_cost("z2") == 1 + 2 + 6
}

test "a copy of an index doesn't change with it" {
  var index = birds()
  before = copy index
  index.remove("march")
  expect before.candidates("gull") == ["march"] and index.candidates("gull") == []
}
