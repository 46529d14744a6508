import tasks
import ./filter { Count, Filter, Shape }
import ./report { report_on }
import ./summary { Summary }
import ./tree { Branch, Tree }

// This filter is no help, so only bounds rule keys out.
pub const one_bit = Shape { bits: 1, hashes: 1 }

// Returns a summary of keys that were added one at a time.
pub fn added_singly(shape: Shape, keys: [Text], part_size: Count?) -> Summary {
  var summary = Summary.new(shape, part_size)
  for key in keys { summary.add(key) }
  summary
}

// Writes each part as its bounds and its count, as in "b-d (2), k-k (unknown)".
pub fn parts_of(summary: Summary) -> Text {
  summary.parts()
    .map(part => {
      count = part.count.map(known => "{known}") else "unknown"
      "{part.bounds.low.utf8_lossy()}-{part.bounds.high.utf8_lossy()} ({count})"
    })
    .join(", ")
}

// Fails the test if the work goes over a limit. A test counts calls and loop passes in place of
// time, so the outcome is the same on any machine.
pub fn within_work<R: Copy + Owned>(limit: Duration, work: concurrent fn() -> R) -> R {
  tasks.isolated(limits: tasks.Limits { cpu: :total(limit) }, work)
}

// Checks the rules of a whole tree, and returns the names of its batches, sorted.
pub fn check_tree(tree: Tree) -> List<Text> {
  expect tree.root.children.size <= 8 and (tree.root.height == 1 or tree.root.children.size >= 2)
  check_branch(tree.root).sorted()
}

// Checks the rules of a branch and of all that's below it, and returns the names of its batches.
pub fn check_branch(branch: Branch) -> List<Text> {
  expect branch.summary.part_size is none
  summaries = branch.children.map(child => copy child.summary())
  for bit in 0..branch.summary.filter.shape.bits {
    expect branch.summary.filter.has_bit(bit) == summaries.any(each => each.filter.has_bit(bit))
  }

  expect branch.summary.bounds?.low == summaries.filter_map(each => each.bounds?.low).min()
  expect branch.summary.bounds?.high == summaries.filter_map(each => each.bounds?.high).max()

  var names = List<Text>()
  for child in branch.children {
    match child {
      :leaf(batch) => {
        expect branch.height == 1
        names.push(batch.name)
      }
      :branch(below) => {
        expect below.height == branch.height - 1 and 3 <= below.children.size <= 8
        names.append(check_branch(below))
      }
    }
  }

  names
}

// Checks all of the report on a tree whose filters have two hashes, at a threshold in sixteenths.
pub fn check_report(tree: Tree, sixteenths: Int) {
  report = report_on(tree, F64(sixteenths) / 16.0)
  branches = all_branches(tree.root, 0)
  expect report.branch_count == branches.size
  expect report.height == 1 + (branches.map(((depth, _)) => depth).max() else 0)

  expected = branches.filter(((_, branch)) => is_too_full([branch.summary.filter], sixteenths))
  expect report.saturated_branches.map(flagged => (flagged.depth, flagged.batches))
    == expected.map(((depth, branch)) => (depth, check_branch(branch).sorted()))

  for at, (_, branch) in expected {
    flagged = report.saturated_branches[at]
    fill = F64(count_ones(branch.summary.filter)) / F64(tree.shape().bits)
    expect flagged.fill == fill and (flagged.false_positive_rate - fill * fill).abs() < 1e-15
    expect flagged.bounds == branch.summary.bounds
  }

  var names = List<Text>()
  for (_, branch) in branches {
    for child in branch.children {
      if child is :leaf(batch) and has_crowded_key(batch.summary, sixteenths) {
        names.push(batch.name)
      }
    }
  }

  expect report.saturated_batches == names.sorted()
}

// Whether the parts that cover some key are too full between them. The worst key is a part's bound.
fn has_crowded_key(summary: Summary, sixteenths: Int) -> Bool {
  parts = summary.parts()
  parts.flat_map(part => [part.bounds.low, part.bounds.high]).any(key => {
    covering = parts.filter(part => part.bounds.low <= key <= part.bounds.high)
    is_too_full(covering.map(part => part.filter), sixteenths)
  })
}

// A stranger gets through if both of its bits are set, so the rate is the square of the fill.
fn is_too_full(filters: [Filter], sixteenths: Int) -> Bool {
  16 * filters.sum(filter => count_ones(filter).pow(2)) >= sixteenths * filters[0].shape.bits.pow(2)
}

fn count_ones(filter: Filter) -> Int {
  List.filled_by(filter.shape.bits, bit => filter.has_bit(bit)).count(is_set => is_set)
}

// Returns the names of the batches in each of the lowest branches.
pub fn lowest_groups(tree: Tree) -> List<List<Text>> {
  all_branches(tree.root, 0)
    .filter(((_, branch)) => branch.height == 1)
    .map(((_, branch)) => branch.children.filter_map(child => {
      :leaf(batch) = child else return none
      some(copy batch.name)
    }))
}

// Lists every branch with its depth, parents first.
fn all_branches(branch: Branch, depth: Size) -> List<(Size, Branch)> {
  var all: List<(Size, Branch)> = [(depth, branch)]
  for child in branch.children {
    if child is :branch(below) { all.append(all_branches(below, depth + 1)) }
  }

  all
}
