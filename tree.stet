// A balanced tree with batches at its leaves, in which each branch summarizes all that's below it.
// It splits and merges as a B-tree does, but a branch's children are in no order. The guesses at
// where a batch belongs are in tree_placing.stet, and the claims' terms are in tree_terms.stet.

part tree_placing, tree_terms, proofs/tree

import ./filter { Shape, hash_of }
import ./summary { Mark, PartView, Summary, least_key_gets_through, more_marks_lose_no_key }

// A wider branch would fill its filter sooner, and narrower ones would need more filters.
const min_children = 3
const max_children = 8

// These never refuse anything. An index's Map has room for fewer than 2^32 batches, which need at
// most 20 levels, and `insert` wants one to spare.
pub const max_batches = 1 << 32
pub const max_height = 21

pub type Height = Int where 1 <= it <= max_height

pub data Batch { name: Text, summary: Summary }

pub type Node = leaf(Frozen<Batch>) | branch(Branch)

pub type Branch {
  pub readonly height: Height,  // This is 1 if the children are batches.
  pub readonly summary: Summary,
  pub readonly children: List<Node>,
}
  // Its filter is the union of its children's, and its bounds are the narrowest around theirs.
  claim every mark: Mark { @summary.has(mark) == any_has(@children, mark) }
  // It doesn't keep its batches' parts.
  claim @summary.part_size is none
  // Every batch is the same number of levels down.
  claim are_siblings(@children, @summary.filter.shape, @height - 1)

pub type Tree { pub readonly root: Branch }
  // The root may have fewer children than other branches, but it doesn't add a needless level.
  claim @root.children.size <= max_children and (@root.height == 1 or @root.children.size >= 2)

pub fn Tree.new(shape: Shape) -> Tree {
  claim result.shape() == shape
  claim every batch: Batch { result.count(batch) == 0 }

  Tree { root: Branch.over([], shape, 1) }
}

pub fn Tree.shape(self) -> Shape { @root.summary.filter.shape }

pub fn Tree.insert(edit self, take batch: Frozen<Batch>) {
  proved require batch.summary.filter.shape == @shape()
  proved require @root.height < max_height
  claim @shape() == (old self).shape()
  claim every other: Batch {
    @count(other) == (old self).count(other) + one_if_same(old batch.value, other)
  }

  // Placing a batch never tests a key against another's parts, of which there may be any number.
  claim PartView.may_hold_hashed never called

  @root.insert(batch)
  if @root.children.size <= max_children { return }

  // The tree only grows at the top, which keeps every batch at the same depth.
  (shape, height) = (@root.summary.filter.shape, @root.height)
  var halves = List<Node>()
  adopt(edit halves, replace(edit @root, Branch.over([], shape, 1)))
  @root = Branch.over(halves, shape, height + 1)
}

// Removes a batch that's in the tree. Its least key leads the way to it, as in a search, so nothing
// has to keep track of where batches are.
pub fn Tree.remove(edit self, batch: Batch) {
  proved require @count(batch) > 0
  proved require every other: Batch {
    if @count(other) > 0 and other.name == batch.name { identical(other, batch) }
  }

  require batch.summary.bounds is not none
  claim @shape() == (old self).shape()
  claim every other: Batch {
    @count(other) == (old self).count(other) - one_if_same(batch, other)
  }

  proof least_key_gets_through(batch.summary)
  key = (batch.summary.bounds else never).low
  _ = @root.remove(batch.name, key, hash_of(key))

  // The tree only shrinks at the top too.
  if @root.height > 1 and @root.children.size == 1 { @root = take_branch(edit @root.children, 0) }
}

// Adds each batch below this branch whose own summary lets the key through, and returns how many
// summaries it tested.
pub fn Branch.search(self, key: [u8], hash: u64, edit found: List<Frozen<Batch>>) -> ignorable Int {
  proved require @node_count() <= 2 * max_batches
  decreases @height
  claim every batch: Batch {
    copies(found, batch)
      == copies(old found, batch)
        + if batch.summary.may_hold_hashed(key, hash) { count_in(@children, batch) } else { 0 }
  }

  claim result == @tests_for(key, hash)

  if not @summary.may_hold_hashed(key, hash) {
    proof rules_out_all_below(self, key, hash)
    return 1
  }

  var tested = 1
  for done, child in @children {
    invariant every batch: Batch {
      copies(found, batch)
        == copies(old found, batch)
          + if batch.summary.may_hold_hashed(key, hash) {
            count_in(@children[..done], batch)
          } else {
            0
          }
    }

    invariant tested == 1 + @children[..done].sum(each => each.tests_for(key, hash))

    proof tests_add_up(@children, done, key, hash)
    tested += match child {
      :leaf(batch) => {
        if batch.summary.may_hold_hashed(key, hash) { found.push(batch) }
        1
      }
      :branch(branch) => {
        limit_recursion(branch, @height)
        branch.search(key, hash, edit found)
      }
    }
  }

  tested
}

// Each recursion down the tree calls this before it enters a child. It's proved never to fail, but
// don't remove it. The compiler doesn't read `are_siblings` when it limits a recursion's depth, so
// this is how it sees that the height falls, and that the stack can't run out.
pub fn limit_recursion(child: Branch, parent_height: Height) {
  require child.height < parent_height
}

pub fn Node.summary(self) -> read Summary {
  match self {
    :leaf(batch) => batch.summary
    :branch(branch) => branch.summary
  }
}

fn Branch.over(take children: List<Node>, shape: Shape, height: Height) -> Branch {
  proved require are_siblings(children, shape, height - 1)
  claim identical(result.children, old children)
  claim result.height == height and result.summary.filter.shape == shape

  Branch { height, summary: union_of(children, shape), children }
}

fn union_of(nodes: [Node], shape: Shape) -> Summary {
  proved require every node in nodes { node.summary().filter.shape == shape }
  claim result.filter.shape == shape and result.part_size is none
  claim every mark: Mark { result.has(mark) == any_has(nodes, mark) }

  var union = Summary.new(shape)
  for node in nodes { union.add_all(node.summary()) }

  union
}

// Puts a batch beside the ones that it's most like. This may leave the branch with one child too
// many, for its parent to deal with.
fn Branch.insert(edit self, take batch: Frozen<Batch>) {
  proved require batch.summary.filter.shape == @summary.filter.shape
  proved require @height == 1 or @children.size > 0
  decreases @height
  claim terminates
  claim @height == old @height and @summary.filter.shape == old @summary.filter.shape
  claim old @children.size <= @children.size <= old @children.size + 1
  claim every mark: Mark {
    @summary.has(mark) == ((old @summary).has(mark) or (old batch).summary.has(mark))
  }

  claim every other: Batch {
    count_in(@children, other)
      == count_in(old @children, other) + one_if_same(old batch.value, other)
  }

  @summary.add_all(batch.summary)
  if @height == 1 { return @children.push(:leaf(batch)) }

  var child = take_branch(edit @children, nearest(@children, batch.summary))
  limit_recursion(child, @height)
  child.insert(batch)
  adopt(edit @children, child)
}

// Removes a batch that has this name and lets this key through. This may leave the branch with one
// child too few, for its parent to deal with.
fn Branch.remove(edit self, name: Str, key: [u8], hash: u64) -> Frozen<Batch>? {
  proved require @height == 1 or @children.size >= 2
  decreases @height
  claim terminates
  claim @height == old @height and @summary.filter.shape == old @summary.filter.shape
  claim old @children.size - 1 <= @children.size <= old @children.size
  claim if result is some(removed) {
    removed.name == name and every other: Batch {
      count_in(@children, other)
        == count_in(old @children, other) - one_if_same(removed.value, other)
    }
  } else {
    identical(self, old self) and every other: Batch {
      if other.name == name and other.summary.may_hold_hashed(key, hash) {
        count_in(@children, other) == 0
      }
    }
  }

  if not @summary.may_hold_hashed(key, hash) {
    proof rules_out_all_below(self, key, hash)
    return none
  }

  for at in 0..@children.size {
    invariant identical(self, old self)
    invariant every other: Batch {
      if other.name == name and other.summary.may_hold_hashed(key, hash) {
        count_in(@children[..at], other) == 0
      }
    }

    removed = match edit @children[at] {
      :leaf(batch) => if batch.name == name { some(copy batch) } else { none }
      :branch(child) => {
        limit_recursion(child, @height)
        child.remove(name, key, hash)
      }
    }

    if removed is none { continue }
    match @children[at] {
      :leaf(_) => @children.remove(at)
      :branch(child) => if child.children.size < min_children { merge(edit @children, at) }
    }

    // Bits can't just be cleared, since other batches may have set them too.
    @summary = union_of(@children, @summary.filter.shape)
    return removed
  }

  none
}

// Merges a branch that has too few children with the sibling that it's most like.
fn merge(edit siblings: List<Node>, at: Size) {
  require at < siblings.size and siblings.size >= 2
  proved require siblings[at] is :branch(small)
    and small.children.size < min_children
    and are_siblings(siblings.without(at), small.summary.filter.shape, small.height)
  claim (old siblings)[at] is :branch(small)
    and are_siblings(siblings, small.summary.filter.shape, small.height)
  claim old siblings.size - 1 <= siblings.size <= old siblings.size
  claim every batch: Batch { count_in(siblings, batch) == count_in(old siblings, batch) }

  small = take_branch(edit siblings, at)
  var merged = take_branch(edit siblings, nearest(siblings, small.summary))
  merged.summary.add_all(small.summary)
  merged.children.append(small.children)
  adopt(edit siblings, merged)
}

fn take_branch(edit nodes: List<Node>, at: Size) -> Branch {
  require at < nodes.size
  proved require nodes[at] is :branch(_)
  claim identical(nodes, (old nodes).without(at))
    and (old nodes)[at] is :branch(branch)
    and identical(branch, result)

  :branch(branch) = nodes.remove(at) else never
  branch
}

// Adds a branch to its siblings, as two branches if it has too many children.
fn adopt(edit siblings: List<Node>, take branch: Branch) {
  proved require min_children <= branch.children.size <= 2 * max_children
  proved require are_siblings(siblings, branch.summary.filter.shape, branch.height)
  claim are_siblings(siblings, (old branch).summary.filter.shape, (old branch).height)
  claim siblings.size
    == old siblings.size + if (old branch).children.size > max_children { 2 } else { 1 }
  claim every mark: Mark {
    any_has(siblings, mark) == (any_has(old siblings, mark) or (old branch).summary.has(mark))
  }

  claim every batch: Batch {
    count_in(siblings, batch)
      == count_in(old siblings, batch) + count_in((old branch).children, batch)
  }

  if branch.children.size <= max_children { return siblings.push(:branch(branch)) }

  Branch { height, summary, children } = take branch
  (first, second) = split(children)
  siblings.push(:branch(Branch.over(first, summary.filter.shape, height)))
  siblings.push(:branch(Branch.over(second, summary.filter.shape, height)))
}
