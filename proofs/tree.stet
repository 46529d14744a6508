// Lemmas for the tree's claims.

part of tree

// This is why a search can skip a branch that rules the key out.
proof fn rules_out_all_below(branch: Branch, key: List<u8>, hash: u64) {
  require not branch.summary.may_hold_hashed(key, hash)
  claim every batch: Batch {
    if batch.summary.may_hold_hashed(key, hash) { count_in(branch.children, batch) == 0 }
  }

  prove every batch: Batch {
    if count_in(branch.children, batch) > 0 and batch.summary.may_hold_hashed(key, hash) {
      branch.summary.may_hold_hashed(key, hash)
    }
  } by {
    lets_through_all_below(branch, batch, key, hash)
  }
}

proof fn lets_through_all_below(branch: Branch, batch: Batch, key: List<u8>, hash: u64) {
  require count_in(branch.children, batch) > 0 and batch.summary.may_hold_hashed(key, hash)
  claim branch.summary.may_hold_hashed(key, hash)

  if branch.children.first_where(child => child.count(batch) > 0) is some(child) {
    if child is :branch(below) { lets_through_all_below(below, batch, key, hash) }
    more_marks_lose_no_key(branch.summary, child.summary(), key, hash)
  }
}

// Counting a batch down the tree gives the same as counting it in the list of all batches.
pub proof fn count_is_in_list(nodes: [Node], batch: Batch) {
  claim count_in(nodes, batch) == batches_in(nodes).count(each => identical(each, batch))

  if nodes.last() is some(last) {
    count_is_in_list(nodes[..nodes.size - 1], batch)
    if last is :branch(below) { count_is_in_list(below.children, batch) }
  }
}

// Balance keeps a tree shallow, and gives it fewer branches than batches.
pub proof fn is_compact(tree: Tree) {
  spec size = batches_in(tree.root.children).size

  claim tree.root.height == 1 or 2 * min_children.power(tree.root.height - 1) <= size
  claim tree.root.node_count() <= 2 * size + 1

  siblings_are_compact(tree.root.children, tree.shape(), tree.root.height - 1)
}

proof fn siblings_are_compact(nodes: [Node], shape: Shape, height: Int) {
  require height >= 0 and are_siblings(nodes, shape, height)
  decreases (height, nodes.size)
  claim nodes.size * min_children.power(height) <= batches_in(nodes).size
  claim nodes.sum(node => node.node_count()) <= 2 * batches_in(nodes).size - nodes.size

  if nodes.last() is some(last) {
    siblings_are_compact(nodes[..nodes.size - 1], shape, height)
    if last is :branch(below) { siblings_are_compact(below.children, shape, height - 1) }
  }
}

proof fn tests_add_up(nodes: [Node], at: Int, key: [u8], hash: u64) {
  require 0 <= at < nodes.size
  claim nodes[..at].sum(node => node.tests_for(key, hash)) >= 0
  claim nodes[..at].sum(node => node.tests_for(key, hash)) + nodes[at].node_count()
    <= nodes.sum(node => node.node_count())
}
