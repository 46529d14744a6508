// Helpers for the rules in proved.stet.

part of proved

// One call that changes an index.
pub type Change =
  | put(Text, List<Text>)
  | put_summary(Text, Summary)
  | remove(Text)
  | expire(Text, List<u8>)

fn change_others(edit index: Index, name: Text, changes: [Change]) {
  claim identical(index.summary(name), (old index).summary(name))

  for change in changes {
    match change {
      :put(other, keys) => if other != name { index.put(other, keys) }
      :put_summary(other, summary) => if other != name {
        index.put_summary(other, summary) catch _ {}
      }
      :remove(other) => if other != name { index.remove(other) }
      :expire(other, cutoff) => if other != name { index.expire(other, cutoff) }
    }
  }
}

// One call that changes a summary.
pub type Step = add(List<u8>) | combine(Summary) | reload | expire(List<u8>)

fn reload(edit summary: Summary) {
  claim succeeds and summary.filter.shape == (old summary).filter.shape
  claim every mark: Mark { summary.has(mark) == (old summary).has(mark) }

  proof reads_back(summary)
  saved = summary.to_bytes()
  summary = Summary.from_bytes(summary.filter.shape, saved)
}

// A plain summary only expires if all its keys are old, and then so are all of the other's parts.
fn expire_both(edit in_parts: Summary, edit plain: Summary, cutoff: List<u8>) {
  proved require plain.part_size is none
  proved require every mark: Mark {
    if in_parts.has(mark) { plain.has(mark) }
  }

  claim in_parts.filter.shape == (old in_parts).filter.shape
  claim plain.filter.shape == (old plain).filter.shape and plain.part_size is none
  claim every mark: Mark {
    if in_parts.has(mark) { plain.has(mark) }
  }

  proof is_the_union_of_its_parts(in_parts)
  prove if in_parts.has(:reaches(cutoff)) { plain.has(:reaches(cutoff)) }
  in_parts = in_parts.without_expired(cutoff)
  plain = plain.without_expired(cutoff)
  proof is_the_union_of_its_parts(in_parts)
}

spec fn all_positions(shape: Shape, keys: [Text]) -> [Int] {
  claim result.size == shape.hashes * keys.size
  claim every key in keys {
    every bit: Int {
      if shape.sets(hash_of(key), bit) { result.has(bit) }
    }
  }

  last = keys.last() else return []
  all_positions(shape, keys[..keys.size - 1])
    + range_list(0, shape.hashes).map(nth => shape.position(hash_of(last), nth))
}
