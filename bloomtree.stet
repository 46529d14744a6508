// Finds which of many batches might hold a key, without storing their keys.
//
//     var index = bloomtree.Index.new(bloomtree.Shape.for_keys(100_000))
//     index.put("march", ["gull", "heron"])
//     index.put("april", ["heron", "tern"])
//     index.candidates("heron")  // ["april", "march"]
//
// A key is any bytes, and text can be passed as one. A candidate may turn out not to have the key,
// but a batch that has it is always a candidate.

pub module

must not panic
must terminate
must be proved

part proofs/bloomtree

import ./filter as filters
import ./report as reports
import ./summary as summaries
import ./tree {
  Batch, Tree, batches_in, copies, count_is_in_list, is_compact, max_batches, max_height,
}

pub type Count = filters.Count
pub type Shape = filters.Shape
pub type ShapeError = filters.ShapeError
pub type Filter = filters.Filter
pub type Bounds = summaries.Bounds
pub type Summary = summaries.Summary
pub type Part = summaries.Part
pub type LoadError = summaries.LoadError
pub type Report = reports.Report
pub type SaturatedBranch = reports.SaturatedBranch

// The map and the tree share each batch, so its filter is only stored once.
pub type Index { batches: Map<Text, Frozen<Batch>>, tree: Tree, pub readonly part_size: Count? }
  claim every name, batch in @batches {
    batch.name == name and batch.summary.filter.shape == @tree.shape()
  }
  // The tree has each registered batch once and nothing else, but leaves out any that has no keys.
  claim every batch: Batch {
    @tree.count(batch) == if belongs_in_tree(@batches, batch) { 1 } else { 0 }
  }

spec fn belongs_in_tree(batches: Map<Text, Frozen<Batch>>, batch: Batch) -> Bool {
  batches.get(batch.name) is some(known)
    and identical(known.value, batch)
    and batch.summary.bounds is not none
}

// A summary can't be registered in an index whose filters have another shape.
pub data WrongShape { expected: Shape, given: Shape }

WrongShape is Shown {
  fn text(self) -> Text {
    "the summary has {@given.bits} bits and {@given.hashes} hashes, "
      + "but the index has {@expected.bits} and {@expected.hashes}"
  }
}

// Returns an empty index, all of whose filters will have this shape. With a part size, `put` cuts
// each batch's keys into parts of up to that many, each with its own bounds and filter.
pub fn Index.new(shape: Shape, part_size: Count? = none) -> Index {
  claim result.shape() == shape and result.part_size == part_size
  claim every name: Text { result.summary(name) is none }

  Index { batches: Map(), tree: Tree.new(shape), part_size }
}

pub fn Index.shape(self) -> Shape { @tree.shape() }

// Returns how many batches are registered.
pub fn Index.size(self) -> Size {
  claim result == @names().size

  @batches.size
}

// Returns the names of all the batches, sorted.
pub fn Index.names(self) -> List<Text> {
  claim every name: Text {
    result.count_of(name) == if @summary(name) is none { 0 } else { 1 }
  }

  claim result.is_sorted()

  @batches.keys().sorted()
}

// Returns all that the index keeps of a batch, or none if no batch has this name.
pub fn Index.summary(self, name: Str) -> read Summary? {
  from self

  (try @batches.get(name)).summary
}

// Registers a batch with its keys. It replaces any batch that has the same name.
pub fn Index.put(edit self, name: Str, keys: [Text]) {
  claim @summary(name) is some(own) and every key in keys { own.may_hold(key) }
  claim @summary(name) is some(own) and identical(own, Summary.of(@shape(), keys, @part_size))
  claim @only_differs_in(old self, name)

  @register(name, Summary.of(@shape(), keys, @part_size))
}

// Does the same with a summary that the caller has built, which suits keys that aren't text or that
// are read a few at a time. The summary keeps its own parts, whatever the index's part size is.
pub fn Index.put_summary(edit self, name: Str, take summary: Summary) fails WrongShape {
  claim fails == ((old summary).filter.shape != (old self).shape())
  claim if fails WrongShape(wrong) {
    wrong.expected == @shape() and wrong.given == (old summary).filter.shape
  }

  claim if succeeds {
    @summary(name) is some(own) and identical(own, old summary)
  } else {
    identical(self, old self)
  }

  claim @only_differs_in(old self, name)

  if summary.filter.shape != @shape() {
    fail WrongShape { expected: @shape(), given: summary.filter.shape }
  }

  @register(name, summary)
}

fn Index.register(edit self, name: Str, take summary: Summary) {
  proved require summary.filter.shape == @shape()
  claim @summary(name) is some(own) and identical(own, old summary)
  claim @only_differs_in(old self, name)

  @remove(name)
  proof tree_is_small(self)
  batch = Frozen.of(Batch { name, summary })
  if batch.summary.bounds is not none { @tree.insert(batch) }
  @batches[name] = batch
}

// Removes a batch, and returns false if no batch had this name.
pub fn Index.remove(edit self, name: Str) -> ignorable Bool {
  claim result == ((old self).summary(name) is not none) and @summary(name) is none
  claim @only_differs_in(old self, name)

  batch = @batches.swap_remove(name) else return false
  if batch.summary.bounds is not none { @tree.remove(batch.value) }
  true
}

// Drops each of a batch's parts whose keys are all below the cutoff, and keeps the others whole.
// Returns how many it dropped, or none if no batch has this name.
pub fn Index.expire(edit self, name: Str, cutoff: [u8]) -> ignorable Size? {
  claim (result is none) == ((old self).summary(name) is none)
  claim if (old self).summary(name) is some(before) {
    @summary(name) is some(after)
      and after.part_size == before.part_size
      and identical(after.all_parts(), summaries.unexpired(before.all_parts(), cutoff))
      and after.only_lost_keys_below(before, cutoff)
      and result is some(count)
      and count == before.all_parts().size - after.all_parts().size
  }

  claim if result is none or result == 0 { identical(self, old self) }
  claim @only_differs_in(old self, name)

  summary = try @summary(name)
  dropped = summary.count_expired(cutoff)

  // Registering it again could move it in the tree, so that's only done if it has changed.
  if dropped > 0 { @register(name, summary.without_expired(cutoff)) }
  dropped
}

// Returns the names of the batches that might hold a key, sorted.
pub fn Index.candidates(self, key: [u8]) -> List<Text> {
  // They're exactly the batches whose own summaries let the key through, and none is named twice.
  claim every name: Text {
    result.has(name) == (@summary(name) is some(own) and own.may_hold(key))
  }

  claim every name: Text { result.count_of(name) <= 1 }
  claim result.is_sorted()

  proof tree_is_small(self)
  var found = List<Frozen<Batch>>()
  @tree.root.search(key, filters.hash_of(key), edit found)
  prove every batch in found { copies(found, batch.value) >= 1 }
  prove every batch in found {
    belongs_in_tree(@batches, batch.value) and batch.summary.may_hold(key)
  }

  var names = found.map(batch => batch.name)
  prove every name: Text { names.count_of(name) <= 1 } by {
    if @batches.get(name) is some(batch) { named_once_per_copy(found, batch.value) }
  }

  names.sort()
  names
}

// Returns how many summaries a lookup of this key tests. Without the tree, that would be `size()`.
pub fn Index.lookup_cost(self, key: [u8]) -> Int {
  claim result == @tree.root.tests_for(key, filters.hash_of(key))

  proof tree_is_small(self)
  var found = List<Frozen<Batch>>()
  @tree.root.search(key, filters.hash_of(key), edit found)
}

// Flags each branch whose filter lets through at least this share of the keys that it doesn't hold,
// and each batch whose summary's `false_positive_rate` is at least that. The cure is a shape with
// more bits, or for a batch, smaller parts that don't overlap.
pub fn Index.report(self, threshold: F64 = 0.5) -> Report {
  require 0.0 < threshold <= 1.0
  claim reports.is_true_report(result, @tree, threshold)

  // However batches came and went, each level more takes three times as many of them.
  claim result.height == 1 or 2 * 3.power(result.height - 1) <= @size()
  claim every name: Text {
    result.saturated_batches.has(name)
      == (@summary(name) is some(own)
        and own.bounds is not none
        and reports.is_saturated_batch(own, threshold))
  }

  proof tree_is_small(self)
  proof lists_what_is_registered(self)
  reports.report_on(@tree, threshold)
}

// Whether the index is as it was before, apart from the batch with this name.
pub spec fn Index.only_differs_in(self, before: Index, name: Str) -> Bool {
  @shape() == before.shape() and @part_size == before.part_size and every other: Text {
    other == name or identical(@summary(other), before.summary(other))
  }
}
