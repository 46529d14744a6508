// The rules in NOTES.md, in their order there. Each heading names any claims elsewhere that prove
// its rule, and is followed by those that span several calls or restate a type's claim. This file
// is only here for its proofs, and the package's users can't import it.

part proofs/proved

import ./bloomtree { Count, Index, Shape, Summary }
import ./filter { hash_of }
import ./summary {
  Mark, answers_as_its_parts_do, more_marks_lose_no_key, none_grew_past, reads_back,
}
import ./tree { Branch, Tree }

// Rule 1: No key is lost.
// See also `Summary.add` and `Summary.add_all`, `reads_back` for saving, and rule 9 for expiry.

// A batch that holds the key is among the candidates, whatever is then done to other batches.
pub fn holder_is_found(
  edit index: Index,
  name: Text,
  keys: [Text],
  at: Size,
  later: [Change],
) -> Bool {
  require at < keys.size
  claim result

  index.put(name, keys)
  change_others(edit index, name, later)
  index.candidates(keys[at]).has(name)
}

// The same is true if its summary was built a key at a time, saved and read back.
pub fn saved_holder_is_found(
  edit index: Index,
  name: Text,
  keys: [List<u8>],
  at: Size,
  part_size: Count?,
  later: [Change],
) -> Bool {
  require at < keys.size
  claim succeeds and result

  var summary = Summary.new(index.shape(), part_size)
  for key in keys { summary.add(key) }

  proof reads_back(summary)
  index.put_summary(name, Summary.from_bytes(index.shape(), summary.to_bytes()))
  change_others(edit index, name, later)
  index.candidates(keys[at]).has(name)
}

// Rule 2: The candidates are exact.
// `Index.candidates` claims that. These say which keys a batch's own summary lets through.

// A summary lets a key through exactly if one of the parts that a user can read does.
pub proof fn parts_decide(summary: Summary, key: List<u8>) {
  claim summary.may_hold(key) == any part in summary.parts() { part.may_hold(key) }

  answers_as_its_parts_do(summary)
}

// A batch's bounds are no wider than its keys: they're the least of them and the greatest.
pub proof fn bounds_are_real_keys(shape: Shape, keys: [Text], part_size: Count?) {
  spec summary = Summary.of(shape, keys, part_size)

  claim (summary.bounds is none) == keys.is_empty()
  claim if summary.bounds is some(bounds) {
    (every key in keys { bounds.low <= key.bytes <= bounds.high })
      and (any key in keys { key.bytes == bounds.low })
      and (any key in keys { key.bytes == bounds.high })
  }

  if summary.bounds is some(bounds) {
    prove summary.has(:starts_by(bounds.low)) and summary.has(:reaches(bounds.high))
  }
}

// A summary rules out every key that's outside its bounds, however full its filter is.
pub proof fn outsider_is_ruled_out(summary: Summary, key: List<u8>) {
  claim if summary.may_hold(key) {
    summary.bounds is some(bounds) and bounds.low <= key <= bounds.high
  }
}

// A batch's summary rules a key out if that would set a bit which none of its own keys do.
pub proof fn stranger_is_ruled_out(
  shape: Shape,
  keys: [Text],
  part_size: Count?,
  stranger: [u8],
  bit: Int,
) {
  require shape.sets(hash_of(stranger), bit)
  require every key in keys { not shape.sets(hash_of(key), bit) }
  claim not Summary.of(shape, keys, part_size).may_hold(stranger)

  prove not Summary.of(shape, keys, part_size).has(:bit(bit))
}

// A filter can't fill up faster than its shape says.
pub proof fn few_keys_set_few_bits(shape: Shape, keys: [Text], part_size: Count?) {
  claim if Summary.of(shape, keys, part_size) returns summary {
    range_list(0, shape.bits).count(bit => summary.filter.has_bit(bit)) <= shape.hashes * keys.size
  }

  if Summary.of(shape, keys, part_size) returns summary {
    ones = range_list(0, shape.bits).filter(bit => summary.filter.has_bit(bit))
    prove every bit in ones { summary.has(:bit(bit)) }
    pigeonhole(ones, bit => bit, all_positions(shape, keys))
  }
}

// Rule 3: Each parent is a union.
// These follow from the claims on `Branch` and `Summary`.

// In any branch that can exist, a bit is set exactly if it's set in one of the children.
pub proof fn filter_is_the_union(parent: Branch, bit: Int) {
  claim parent.summary.filter.has_bit(bit)
    == any child in parent.children { child.summary().filter.has_bit(bit) }

  prove parent.summary.has(:bit(bit))
    == any child in parent.children { child.summary().has(:bit(bit)) }
}

// A summary's own bounds and filter are the union of those of the parts that a user can read.
pub proof fn is_the_union_of_its_parts(summary: Summary) {
  claim every mark: Mark {
    summary.has(mark) == any part in summary.parts() { part.has(mark) }
  }
}

// Rule 4: A change touches one batch.
// Each of the index's changes claims `only_differs_in`, and `Tree.insert` that it tests no part.

// A batch that was removed is never a candidate, whatever is then done to other batches.
pub fn removed_stays_gone(edit index: Index, name: Text, key: [u8], later: [Change]) -> Bool {
  claim result

  index.remove(name)
  change_others(edit index, name, later)
  not index.candidates(key).has(name)
}

// Rule 5: The tree stays balanced.
// See also `Index.report`, which limits the height by the number of batches.

// The README's numbers are written out here, so that the tree's constants can't drift from them.
pub proof fn is_balanced(tree: Tree, parent: Branch) {
  claim tree.root.children.size <= 8
  claim every child in parent.children {
    match child {
      :leaf(_) => parent.height == 1
      :branch(below) => below.height == parent.height - 1 and 3 <= below.children.size <= 8
    }
  }
}

// Rule 6: The report is exact.
// `Index.report` claims all of this.

// Rule 7: Parts never add a candidate.

// However a summary is cut, added to, combined, saved or expired, it lets through no key that a
// plain one wouldn't, if that was given the same keys and cutoffs.
pub fn parts_add_no_candidate(
  shape: Shape,
  keys: [List<u8>],
  part_size: Count,
  steps: [Step],
  key: List<u8>,
) -> Bool {
  require every step in steps {
    if step is :combine(other) { other.filter.shape == shape }
  }

  claim succeeds and result

  var in_parts = Summary.of_byte_keys(shape, keys, part_size)
  var plain = Summary.of_byte_keys(shape, keys)
  for step in steps {
    // The plain one's bounds and bits cover the other's, and parts can only rule more keys out.
    invariant every mark: Mark {
      if in_parts.has(mark) { plain.has(mark) }
    }

    match step {
      :add(added) => {
        in_parts.add(added)
        plain.add(added)
      }
      :combine(other) => {
        in_parts.add_all(other)
        plain.add_all(other)
      }
      :reload => reload(edit in_parts)
      :expire(cutoff) => expire_both(edit in_parts, edit plain, cutoff)
    }
  }

  proof more_marks_lose_no_key(plain, in_parts, key, hash_of(key))
  plain.may_hold(key) or not in_parts.may_hold(key)
}

// Rule 8: Parts keep to the part size.
// See also `Summary.add_all`, and `Summary.of` and `of_byte_keys` for keys given all at once.

// Adding a key takes no part past the part size.
pub fn add_within_part_size(edit summary: Summary, key: [u8]) {
  claim if summary.part_size is some(size) {
    none_grew_past(size, (old summary).all_parts(), summary.all_parts())
  }

  summary.add(key)
}

// Rule 9: Expiring only takes away, once.
// See also `Index.expire`, which says just which parts it drops.

// Expiring hides no batch from a key that the user kept, and adds no candidate for any key.
pub fn expire_only_old_keys(
  edit index: Index,
  name: Text,
  cutoff: [u8],
  key: List<u8>,
  batch: Text,
) {
  claim if (old index).candidates(key).has(batch) and (key >= cutoff or batch != name) {
    index.candidates(key).has(batch)
  }

  claim if index.candidates(key).has(batch) { (old index).candidates(key).has(batch) }

  index.expire(name, cutoff)
}

// Expiring a batch again with the same cutoff drops nothing and changes nothing. This returns the
// index after each call, and what the second one dropped.
pub fn expire_again(take index: Index, name: Text, cutoff: [u8]) -> (Index, Index, Size?) {
  claim identical(result.0, result.1)
  claim result.2 == if (old index).summary(name) is none { none } else { some(0) }

  index.expire(name, cutoff)
  once = copy index
  dropped = index.expire(name, cutoff)
  (once, index, dropped)
}

// Rule 10: Parts in order are searched quickly.
// `PartList` claims to know whether they're in order. The time is only tested, in
// summary_search.tests.
