import ./tree { Branch, Tree }

// Checks the rules of a whole tree, and returns the names of its batches, sorted.
pub fn check_tree(tree: Tree) -> List<Text> {
  expect tree.root.children.size <= 8 and (tree.root.height == 1 or tree.root.children.size >= 2)
  check_branch(tree.root).sorted()
}

// Checks the rules of a branch and of all that's below it, and returns the names of its batches.
pub fn check_branch(branch: Branch) -> List<Text> {
  summaries = branch.children.map(child => copy child.summary())
  for bit in 0..branch.summary.filter.shape.bits {
    expect branch.summary.filter.has_bit(bit) == summaries.any(each => each.filter.has_bit(bit))
  }

  expect branch.summary.bounds?.low == summaries.filter_map(each => each.bounds?.low).min()
  expect branch.summary.bounds?.high == summaries.filter_map(each => each.bounds?.high).max()

  var names = List<Text>()
  for child in branch.children {
    match child {
      :leaf(batch) => {
        expect branch.height == 1
        names.push(batch.name)
      }
      :branch(below) => {
        expect below.height == branch.height - 1 and 3 <= below.children.size <= 8
        names.append(check_branch(below))
      }
    }
  }

  names
}
