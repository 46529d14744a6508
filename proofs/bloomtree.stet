// Lemmas for the index's claims.

part of bloomtree

proof fn named_once_per_copy(found: [Frozen<Batch>], batch: Batch) {
  require every each in found {
    if each.name == batch.name { identical(each.value, batch) }
  }

  claim found.map(each => each.name).count_of(batch.name) == copies(found, batch)
}

// The batches at the tree's leaves are the registered ones that have keys.
proof fn lists_what_is_registered(index: Index) {
  spec listed = batches_in(index.tree.root.children)

  claim every batch in listed { belongs_in_tree(index.batches, batch) }
  claim every _, batch in index.batches {
    if batch.summary.bounds is not none {
      any each in listed { identical(each, batch.value) }
    }
  }

  prove every batch: Batch {
    index.tree.count(batch) == listed.count(each => identical(each, batch))
  } by {
    count_is_in_list(index.tree.root.children, batch)
  }
}

// The tree has no more batches than the map, which limits its height and its size.
proof fn tree_is_small(index: Index) {
  claim index.tree.root.height < max_height and index.tree.root.node_count() <= 2 * max_batches
  claim index.tree.root.height == 1 or 2 * 3.power(index.tree.root.height - 1) <= index.batches.size

  listed = batches_in(index.tree.root.children)
  lists_what_is_registered(index)
  prove every batch in listed { listed.count(each => identical(each, batch)) == 1 } by {
    count_is_in_list(index.tree.root.children, batch)
  }

  pigeonhole(listed, batch => batch.name, index.batches.keys())
  is_compact(index.tree)
}
