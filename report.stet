// Finds the parts of a tree whose filters are too full to rule much out.

import ./summary { Bounds }
import ./tree { Branch, Tree }

pub data Report {
  // How many branches there are in all, and on the way from the root to each batch.
  branch_count: Size,
  height: Size,
  // Each of these comes before any that's below it.
  saturated_branches: List<SaturatedBranch>,
  // The batches whose own filters are saturated, sorted. These turn up as false candidates.
  saturated_batches: List<Text>,
}

// A saturated branch makes lookups slower, but doesn't change what they find. Its bounds may still
// rule keys out.
pub data SaturatedBranch {
  depth: Size,               // The root's is 0.
  fill: F64,                 // The share of its bits that are set.
  false_positive_rate: F64,  // The share of other keys that its filter lets through.
  bounds: Bounds?,
  batches: List<Text>,  // All the batches that are below it, sorted.
}

Report is Shown {
  fn text(self) -> Text {
    var text =
      "{@saturated_branches.size} of {@branch_count.with_noun("branch", "branches")} saturated"
    for branch in @saturated_branches { text.add("\n{"  ".repeat(branch.depth + 1)}{branch}") }
    if not @saturated_batches.is_empty() {
      text.add("\nsaturated batches: {@saturated_batches.join(", ")}")
    }

    text
  }
}

SaturatedBranch is Shown {
  fn text(self) -> Text {
    names = @batches.first_items(3).join(", ") + if @batches.size > 3 { ", ..." } else { "" }
    "{@batches.size.with_noun("batch", "batches")} ({names}): {percent(@fill)} full, "
      + "lets through {percent(@false_positive_rate)}"
  }
}

fn percent(share: F64) -> Text { "{(100.0 * share).to_fixed(1)}%" }

pub fn report_on(tree: Tree, threshold: F64) -> Report {
  var report = Report {
    branch_count: 0,
    height: tree.root.height,
    saturated_branches: [],
    saturated_batches: [],
  }

  report.add(tree.root, 0, threshold)
  report.saturated_batches.sort()
  report
}

fn Report.add(edit self, branch: Branch, depth: Size, threshold: F64) {
  @branch_count += 1
  filter = branch.summary.filter
  false_positive_rate = filter.false_positive_rate()
  if false_positive_rate >= threshold {
    var batches = List<Text>()
    add_names(branch, edit batches)
    batches.sort()
    @saturated_branches.push(SaturatedBranch {
      depth,
      fill: filter.fill(),
      false_positive_rate,
      bounds: branch.summary.bounds,
      batches,
    })
  }

  for child in branch.children {
    match child {
      :leaf(batch) => if batch.summary.filter.false_positive_rate() >= threshold {
        @saturated_batches.push(batch.name)
      }
      :branch(below) => @add(below, depth + 1, threshold)
    }
  }
}

fn add_names(branch: Branch, edit names: List<Text>) {
  for child in branch.children {
    match child {
      :leaf(batch) => names.push(batch.name)
      :branch(below) => add_names(below, edit names)
    }
  }
}
