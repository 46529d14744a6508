// The changes that generated tests make to an index.

import ../bloomtree { Index, Summary }

// With so few names and keys, steps often meet.
pub type Few = Int where 0 <= it < 24
pub type Step = put(Few, List<Few>) | reload(Few) | remove(Few) | expire(Few, Few)

// Saves a batch's summary, loads it and registers it again, if there's such a batch.
pub fn reload(edit index: Index, name: Str) {
  saved = (index.summary(name) else return).to_bytes()
  index.put_summary(name, Summary.from_bytes(index.shape(), saved))
}
