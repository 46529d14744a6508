// Finds the branches and batches whose filters are too full to rule much out.

part proofs/report

import ./filter { Filter }
import ./summary { Bounds, Summary }
import ./tree { Batch, Branch, Node, Tree, batches_in, limit_recursion, max_batches, max_height }

pub data Report {
  // How many branches there are in all, and on the way from the root to each batch.
  branch_count: Size,
  height: Size,
  // Each of these comes before any that's below it.
  saturated_branches: List<SaturatedBranch>,
  // The batches whose own rates reach the threshold, sorted. These turn up as false candidates.
  saturated_batches: List<Text>,
}

// A saturated branch makes lookups slower, but doesn't change what they find. Its bounds may still
// rule keys out.
pub data SaturatedBranch {
  depth: Size,               // The root's is 0.
  fill: F64,                 // The share of its bits that are set.
  false_positive_rate: F64,  // The share of other keys that its filter lets through.
  bounds: Bounds?,
  batches: List<Text>,  // All the batches that are below it, sorted.
}

Report is Shown {
  fn text(self) -> Text {
    var text =
      "{@saturated_branches.size} of {@branch_count.with_noun("branch", "branches")} saturated"
    for branch in @saturated_branches { text.add("\n{"  ".repeat(branch.depth + 1)}{branch}") }
    if not @saturated_batches.is_empty() {
      text.add("\nsaturated batches: {@saturated_batches.join(", ")}")
    }

    text
  }
}

SaturatedBranch is Shown {
  fn text(self) -> Text {
    names = @batches.first_items(3).join(", ") + if @batches.size > 3 { ", ..." } else { "" }
    "{@batches.size.with_noun("batch", "batches")} ({names}): {percent(@fill)} full, "
      + "lets through {percent(@false_positive_rate)}"
  }
}

fn percent(share: F64) -> Text { "{(100.0 * share).to_fixed(1)}%" }

pub fn report_on(tree: Tree, threshold: F64) -> Report {
  proved require tree.root.node_count() <= 2 * max_batches
  claim is_true_report(result, tree, threshold)
  claim every name: Text {
    result.saturated_batches.has(name) == any batch in batches_in(tree.root.children) {
      batch.name == name and is_saturated_batch(batch.summary, threshold)
    }
  }

  var report = Report {
    branch_count: 0,
    height: tree.root.height,
    saturated_branches: [],
    saturated_batches: [],
  }

  report.add(tree.root, 0, threshold)
  proof names_each_saturated_batch(batches_in(tree.root.children), threshold)
  report.saturated_batches.sort()
  report
}

fn Report.add(edit self, branch: Branch, depth: Size, threshold: F64) {
  proved require @branch_count + branch.node_count() <= 2 * max_batches
  proved require depth + branch.height <= max_height
  decreases branch.height
  claim @branch_count <= old @branch_count + branch.node_count()
  claim @gained(old self, branches_from(branch, depth), batches_in(branch.children), threshold)

  // `stet add` would warn users that `+= 1` could panic, though it's proved not to.
  @branch_count = 1 + @branch_count
  filter = branch.summary.filter
  false_positive_rate = filter.false_positive_rate()
  if false_positive_rate >= threshold {
    var batches = List<Text>()
    add_names(branch, edit batches)
    batches.sort()
    @saturated_branches.push(SaturatedBranch {
      depth,
      fill: filter.fill(),
      false_positive_rate,
      bounds: branch.summary.bounds,
      batches,
    })
  }

  for done, child in branch.children {
    invariant @gained(
      old self,
      [Placed { depth, branch }] + branches_in(branch.children[..done], depth + 1),
      batches_in(branch.children[..done]),
      threshold,
    )

    invariant @branch_count
      <= old @branch_count + 1 + branch.children[..done].sum(each => each.node_count())

    spec before = self
    match child {
      :leaf(batch) => if batch.summary.false_positive_rate() >= threshold {
        @saturated_batches.push(batch.name)
      }
      :branch(below) => {
        limit_recursion(below, branch.height)
        @add(below, depth + 1, threshold)
      }
    }

    proof gains_add_up(
      old self,
      before,
      self,
      [Placed { depth, branch }] + branches_in(branch.children[..done], depth + 1),
      batches_in(branch.children[..done]),
      child,
      depth + 1,
      threshold,
    )
  }
}

fn add_names(branch: Branch, edit names: List<Text>) {
  decreases branch.height
  claim names == old names + names_of(batches_in(branch.children))

  for child in branch.children {
    match child {
      :leaf(batch) => names.push(batch.name)
      :branch(below) => {
        limit_recursion(below, branch.height)
        add_names(below, edit names)
      }
    }
  }
}

// The claims are written in terms of these definitions.

// Whether a report flags each of a tree's saturated branches and batches once, and nothing else.
pub spec fn is_true_report(report: Report, tree: Tree, threshold: F64) -> Bool {
  branches = branches_from(tree.root, 0)
  report.height == tree.root.height
    and report.branch_count == branches.size
    and describe(report.saturated_branches, saturated(branches, threshold))
    and is_sorting_of(
      report.saturated_batches,
      saturated_names(batches_in(tree.root.children), threshold),
    )
}

// Whether a report is an earlier one with these branches and batches added.
spec fn Report.gained(
  self,
  before: Report,
  branches: [Placed],
  batches: [Batch],
  threshold: F64,
) -> Bool {
  kept = before.saturated_branches.size
  @height == before.height
    and @branch_count == before.branch_count + branches.size
    and @saturated_batches == before.saturated_batches + saturated_names(batches, threshold)
    and kept <= @saturated_branches.size
    and identical(@saturated_branches[..kept], before.saturated_branches[..])
    and describe(@saturated_branches[kept..], saturated(branches, threshold))
}

spec fn is_saturated(filter: Filter, threshold: F64) -> Bool {
  opaque
  filter.false_positive_rate() >= threshold
}

pub spec fn is_saturated_batch(summary: Summary, threshold: F64) -> Bool {
  opaque
  summary.false_positive_rate() >= threshold
}

spec data Placed { depth: Int, branch: Branch }

// A branch and all those below it, parents first.
spec fn branches_from(branch: Branch, depth: Int) -> [Placed] {
  [Placed { depth, branch }] + branch.children.flat_map(child => branches_of(child, depth + 1))
}

spec fn branches_in(nodes: [Node], depth: Int) -> [Placed] {
  nodes.flat_map(node => branches_of(node, depth))
}

spec fn branches_of(node: Node, depth: Int) -> [Placed] {
  match node {
    :leaf(_) => []
    :branch(branch) => branches_from(branch, depth)
  }
}

spec fn saturated(branches: [Placed], threshold: F64) -> [Placed] {
  branches.filter(each => is_saturated(each.branch.summary.filter, threshold))
}

spec fn describe(flagged: [SaturatedBranch], branches: [Placed]) -> Bool {
  flagged.size == branches.size
    and every at in 0..flagged.size { describes(flagged[at], branches[at]) }
}

spec fn describes(flagged: SaturatedBranch, placed: Placed) -> Bool {
  opaque
  summary = placed.branch.summary
  flagged.depth == placed.depth
    and identical(flagged.fill, summary.filter.fill())
    and identical(flagged.false_positive_rate, summary.filter.false_positive_rate())
    and flagged.bounds == summary.bounds
    and is_sorting_of(flagged.batches, names_of(batches_in(placed.branch.children)))
}

spec fn is_sorting_of(sorted: [Text], names: [Text]) -> Bool {
  is_permutation(sorted, names) and every at in 1..sorted.size { sorted[at - 1] <= sorted[at] }
}

spec fn names_of(batches: [Batch]) -> [Text] { batches.map(batch => batch.name) }

spec fn saturated_names(batches: [Batch], threshold: F64) -> [Text] {
  names_of(batches.filter(batch => is_saturated_batch(batch.summary, threshold)))
}
