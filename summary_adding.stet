// Adds a key, or all of another summary, to a summary.

part of summary

// Adds a key to the last part, or to a new one if that's full. Nothing changes if the last part
// already lets it through.
pub fn Summary.add(edit self, key: [u8]) {
  claim @filter.shape == old @filter.shape and @part_size == old @part_size and @may_hold(key)
  claim if @part_size is some(size) { took_key((old self).all_parts(), @all_parts(), key, size) }
  claim every other: List<u8> {
    if (old self).may_hold(other) { @may_hold(other) }
  }

  claim every mark: Mark {
    @has(mark) == ((old self).has(mark) or leaves(@filter.shape, key, mark))
  }

  if @part_size is some(part_size) {
    hash = hash_of(key)
    if not (@last_part() is some(last) and last.may_hold_hashed(key, hash)) {
      @add_to_parts(:key(key, hash), part_size)
    }

    proof adding_loses_no_key(old self, self, key, part_size)
  } else {
    widen(edit @bounds, key, key)
    @filter.add(hash_of(key))
  }
}

// Makes this a summary of the other's keys too. Each of the other's parts joins the last one here
// if there's room, as there always is in a plain summary, and otherwise goes at the end.
pub fn Summary.add_all(edit self, other: Summary) {
  require other.filter.shape == @filter.shape
  claim @filter.shape == old @filter.shape and @part_size == old @part_size
  claim every mark: Mark { @has(mark) == ((old self).has(mark) or other.has(mark)) }
  claim every key: List<u8> {
    if (old self).may_hold(key) or other.may_hold(key) { @may_hold(key) }
  }

  claim if @part_size is some(size) {
    none_grew_past(size, (old self).all_parts() + other.all_parts(), @all_parts())
  }

  if @part_size is some(part_size) {
    proof answers_as_its_parts_do(other)
    for done in 0..other.part_count() {
      invariant every mark: Mark {
        @has(mark) == ((old self).has(mark) or any_has(other.all_parts()[..done], mark))
      }

      invariant every key: List<u8> {
        if (old self).may_hold(key) or any_part_may_hold(other.all_parts()[..done], key) {
          @may_hold(key)
        }
      }

      spec before = self
      @add_to_parts(:part(other.part_at(done)), part_size)
      proof combining_loses_no_key(before, self, other.all_parts()[done], part_size)
    }
  } else {
    if other.bounds is some(bounds) { widen(edit @bounds, bounds.low, bounds.high) }
    @filter.add_all(other.filter)
  }
}

// Joins an addition to the last part if their counts are known and there's room, and otherwise
// makes it a new part. It's inline so that each caller's kind of addition is known.
inline fn Summary.add_to_parts(edit self, added: Addition, part_size: Count) {
  proved require added.suits(@filter.shape) and @part_size is not none
  proved require if added is :key(key, _) and @all_parts().last() is some(last) {
    not last.may_hold(key)
  }

  claim @filter.shape == old @filter.shape and @part_size == old @part_size
  claim every mark: Mark {
    @has(mark) == ((old self).has(mark) or added.has(@filter.shape, mark))
  }

  claim match added {
    :key(key, _) => took_key((old self).all_parts(), @all_parts(), key, part_size)
    :part(part) => took_in((old self).all_parts(), @all_parts(), part.to_part(), part_size)
  }

  if (@last_part()?.count, added.count()) is (some(ours), some(theirs))
      and ours + theirs <= part_size {
    @grow_last_part(added, ours + theirs)
  } else {
    @push_part(added.to_part(@filter.shape))
  }
}

// What's being added to a summary's parts: a key with its hash, or a part of another summary. A key
// isn't made into a Part first, since that would take a whole filter.
type Addition = key([u8], u64) | part(PartView)

fn Addition.count(self) -> Count? {
  match self {
    :key(_, _) => 1
    :part(part) => part.count
  }
}

// Widens the bounds and sets the bits, so that they cover this addition too.
fn Addition.merge_into(self, edit bounds: Bounds, edit filter: Filter) {
  proved require @suits(filter.shape)
  proved require bounds.low <= bounds.high and filter.has_bits_for(hash_of(bounds.low))
  claim bounds.low <= bounds.high and filter.has_bits_for(hash_of(bounds.low))
  claim filter.shape == (old filter).shape
  claim if self is :key(key, hash) {
    bounds.low <= key <= bounds.high and filter.has_bits_for(hash)
  }

  claim every mark: Mark {
    has_mark(bounds, filter, mark)
      == (has_mark(old bounds, old filter, mark) or @has(filter.shape, mark))
  }

  match self {
    :key(key, hash) => {
      bounds.widen(key, key)
      filter.add(hash)
    }
    :part(part) => {
      bounds.widen(part.bounds.low, part.bounds.high)
      filter.add_all(part.filter)
    }
  }
}

inline fn Addition.to_part(self, shape: Shape) -> Part {
  proved require @suits(shape)
  claim result.filter.shape == shape and result.count == @count()
  claim if self is :key(key, _) { result.may_hold(key) }
  claim every mark: Mark { result.has(mark) == @has(shape, mark) }

  match self {
    :key(key, hash) => {
      var filter = Filter.new(shape)
      filter.add(hash)
      Part { bounds: Bounds { low: key, high: key }, filter, count: 1 }
    }
    :part(part) => part.to_part()
  }
}

// The claims are written in terms of these definitions.

// Whether it can be added to a summary of this shape.
spec fn Addition.suits(self, shape: Shape) -> Bool {
  match self {
    :key(key, hash) => hash == hash_of(key)
    :part(part) => part.filter.shape == shape
  }
}

spec fn Addition.has(self, shape: Shape, mark: Mark) -> Bool {
  match self {
    :key(key, _) => leaves(shape, key, mark)
    :part(part) => has_mark(part.bounds, part.filter, mark)
  }
}

// Whether each part is within the part size, unless it's one that already existed.
internal spec fn none_grew_past(part_size: Int, existing: [Part], parts: [Part]) -> Bool {
  every part in parts {
    (part.count is some(count) and count <= part_size)
      or any was in existing { identical(was, part) }
  }
}

// Whether a key was skipped if the last part let it through, joined that if there was room, and
// otherwise began a new part.
internal spec fn took_key(before: [Part], after: [Part], key: [u8], part_size: Int) -> Bool {
  if before.last() is some(last) and last.may_hold_any_size(key) { return identical(after, before) }
  kept = before.size - if has_room(before, 1, part_size) { 1 } else { 0 }
  if after.size != kept + 1 or not identical(after[..kept], before[..kept]) { return false }

  part = after[kept]
  part.may_hold_any_size(key)
    and if before.get(kept) is some(was) {
      part.filter.shape == was.filter.shape
        and (part.count, was.count) is (some(total), some(earlier))
        and total == earlier + 1
        and every mark: Mark {
          part.has(mark) == (was.has(mark) or leaves(part.filter.shape, key, mark))
        }
    } else {
      part.count == 1
        and every mark: Mark { part.has(mark) == leaves(part.filter.shape, key, mark) }
    }
}

// Whether a part joined the last one if there was room, and otherwise went at the end.
spec fn took_in(before: [Part], after: [Part], part: Part, part_size: Int) -> Bool {
  if not has_room(before, part.count, part_size) { return identical(after, before + [part]) }
  last = before.size - 1
  after.size == before.size
    and (every at in 0..last { identical(after[at], before[at]) })
    and is_join_of(after[last], before[last], part)
}

spec fn has_room(parts: [Part], added: Count?, part_size: Int) -> Bool {
  parts.last() is some(last)
    and last.count is some(ours)
    and added is some(theirs)
    and ours + theirs <= part_size
}

spec fn is_join_of(joined: Part, first: Part, second: Part) -> Bool {
  joined.filter.shape == first.filter.shape
    and joined.filter.shape == second.filter.shape
    and (joined.count, first.count, second.count) is (some(total), some(ours), some(theirs))
    and total == ours + theirs
    and every mark: Mark { joined.has(mark) == (first.has(mark) or second.has(mark)) }
}
