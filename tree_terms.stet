// The definitions that the tree's claims are written in. None of this is built into a program.

part of tree

// How many times a batch is in the tree.
pub spec fn Tree.count(self, batch: Batch) -> Int { count_in(@root.children, batch) }

pub spec fn count_in(nodes: [Node], batch: Batch) -> Int {
  claim result >= 0

  nodes.sum(node => node.count(batch))
}

spec fn Node.count(self, batch: Batch) -> Int {
  claim result >= 0

  match self {
    :leaf(own) => one_if_same(own.value, batch)
    :branch(branch) => branch.children.sum(child => child.count(batch))
  }
}

// All the batches that are in or below these nodes.
pub spec fn batches_in(nodes: [Node]) -> [Batch] { nodes.flat_map(node => node.batches()) }

pub spec fn Node.batches(self) -> [Batch] {
  match self {
    :leaf(own) => [own.value]
    :branch(branch) => branch.children.flat_map(child => child.batches())
  }
}

// How many branches and batches there are from here down.
pub spec fn Branch.node_count(self) -> Int {
  claim result >= 1

  1 + @children.sum(child => child.node_count())
}

pub spec fn Node.node_count(self) -> Int {
  claim result >= 1

  match self {
    :leaf(_) => 1
    :branch(branch) => branch.node_count()
  }
}

// A lookup tests a branch's summary, and then its children's unless that ruled the key out. The
// key's size is tested for the reason given at `Part.may_hold_any_size`.
pub spec fn Branch.tests_for(self, key: [u8], hash: u64) -> Int {
  claim 1 <= result <= @node_count()

  if key.size <= Size.max_items() and @summary.may_hold_hashed(key, hash) {
    1 + @children.sum(child => child.tests_for(key, hash))
  } else {
    1
  }
}

spec fn Node.tests_for(self, key: [u8], hash: u64) -> Int {
  claim 1 <= result <= @node_count()

  match self {
    :leaf(_) => 1
    :branch(branch) => branch.tests_for(key, hash)
  }
}

pub spec fn copies(batches: [Frozen<Batch>], batch: Batch) -> Int {
  batches.sum(each => one_if_same(each.value, batch))
}

pub spec fn one_if_same(a: Batch, b: Batch) -> Int {
  if identical(a, b) { 1 } else { 0 }
}

spec fn any_has(nodes: [Node], mark: Mark) -> Bool {
  any node in nodes { node.summary().has(mark) }
}

// Whether nodes can share a parent: they have one shape and one height, and each that's a branch
// has neither too few children nor too many.
spec fn are_siblings(nodes: [Node], shape: Shape, height: Int) -> Bool {
  every node in nodes {
    node.summary().filter.shape == shape and match node {
      :leaf(_) => height == 0
      :branch(branch) =>
        branch.height == height and min_children <= branch.children.size <= max_children
    }
  }
}
