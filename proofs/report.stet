// Lemmas for the report's claims.

part of report

proof fn gains_add_up(
  first: Report,
  second: Report,
  third: Report,
  branches: [Placed],
  batches: [Batch],
  node: Node,
  depth: Int,
  threshold: F64,
) {
  require second.gained(first, branches, batches, threshold)
  require third.gained(second, branches_of(node, depth), node.batches(), threshold)
  claim third.gained(
    first,
    branches + branches_of(node, depth),
    batches + node.batches(),
    threshold,
  )
}

proof fn names_each_saturated_batch(batches: [Batch], threshold: F64) {
  claim every name: Text {
    saturated_names(batches, threshold).has(name) == any batch in batches {
      batch.name == name and is_saturated_batch(batch.summary, threshold)
    }
  }
}
