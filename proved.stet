// The spec's rules, stated about the package as a whole. This file is only here for its proofs, and
// the package's users can't import it.

import ./bloomtree { Index, Summary }
import ./tree { Branch }

pub type Change = put(Text, List<Text>) | put_summary(Text, Summary) | remove(Text)

// A batch that holds the key is among the candidates, whatever is then done to other batches.
pub fn holder_is_found(
  edit index: Index,
  name: Text,
  keys: [Text],
  at: Size,
  later: [Change],
) -> Bool {
  require at < keys.size
  claim result

  index.put(name, keys)
  change_others(edit index, name, later)
  index.candidates(keys[at]).has(name)
}

// A batch that was removed is never a candidate, whatever is then done to other batches.
pub fn removed_stays_gone(edit index: Index, name: Text, key: [u8], later: [Change]) -> Bool {
  claim result

  index.remove(name)
  change_others(edit index, name, later)
  not index.candidates(key).has(name)
}

fn change_others(edit index: Index, name: Text, changes: [Change]) {
  claim identical(index.summary(name), (old index).summary(name))

  for change in changes {
    match change {
      :put(other, keys) => if other != name { index.put(other, keys) }
      :put_summary(other, summary) => if other != name {
        index.put_summary(other, summary) catch _ {}
      }
      :remove(other) => if other != name { index.remove(other) }
    }
  }
}

// In any branch that can exist, a bit is set exactly if it's set in one of the children.
pub proof fn filter_is_the_union(parent: Branch, bit: Int) {
  claim parent.summary.filter.has_bit(bit)
    == any child in parent.children { child.summary().filter.has_bit(bit) }

  prove parent.summary.has(:bit(bit))
    == any child in parent.children { child.summary().has(:bit(bit)) }
}
