// Guesses where in the tree a batch belongs. The tree relies on nothing here but the claims, so a
// poor guess can slow a lookup down, but can't change what it finds or unbalance the tree.

part of tree

import ./similarity { Distance, distance }

// Placing a newcomer tests at most this many summaries for each key that it looks for in a branch.
// Otherwise, filling a saturated tree would take time that grew with the square of its size.
const max_probes = 256

// Returns the position of the node that a newcomer fits best.
fn nearest(nodes: [Node], newcomer: Summary) -> Size {
  require nodes.size > 0
  claim result < nodes.size

  nodes.find_min_by(node => node.distance_to(newcomer)) else never
}

// A saturated filter can't show which keys it shares. But the newcomer's bounds are two of its
// keys, so a branch also counts as near if either leads to a batch in it that's like the newcomer.
fn Node.distance_to(self, newcomer: Summary) -> Distance {
  whole = distance(@summary(), newcomer)
  if not whole.shares_keys() and self is :branch(branch) and newcomer.bounds is some(bounds) {
    for key in [bounds.low[..], bounds.high[..]] {
      hash = hash_of(key)
      if not branch.summary.may_hold_overall(key, hash) { continue }
      var probes: Size = max_probes
      batch = branch.first_candidate(key, hash, edit probes) else continue
      own = distance(batch.summary, newcomer)
      if own.shares_many_keys() { return own }
    }
  }

  whole
}

// Returns the first batch below this branch whose overall bounds and filter let the key through,
// since those are all that `distance` compares. Each child that's tested uses up a probe, and it
// gives up when there are none left.
fn Branch.first_candidate(self, key: [u8], hash: u64, edit probes: Size) -> Frozen<Batch>? {
  decreases @height

  for child in @children {
    if probes == 0 { return none }
    probes -= 1
    if not child.summary().may_hold_overall(key, hash) { continue }
    match child {
      :leaf(batch) => return batch
      :branch(branch) => {
        limit_recursion(branch, @height)
        if branch.first_candidate(key, hash, edit probes) is some(batch) { return batch }
      }
    }
  }

  none
}

// Divides nodes into two groups of similar ones. It chains each node to the one that's most like
// it, starting from the lowest, and cuts the weakest link that leaves both groups a valid size.
fn split(take nodes: List<Node>) -> (List<Node>, List<Node>) {
  require max_children < nodes.size <= 2 * max_children
  claim is_permutation(result.0 + result.1, old nodes)
  claim min_children <= result.0.size <= max_children
    and min_children <= result.1.size <= max_children

  var chain: List<Node> = [nodes.remove(lowest(nodes))], links = List<Distance>()
  while not nodes.is_empty() {
    invariant is_permutation(chain + nodes, old nodes) and chain.size == links.size + 1

    distances = nodes.map(node => distance(chain[chain.size - 1].summary(), node.summary()))
    next = distances.find_min_by(link => link) else never
    links.push(distances[next])
    chain.push(nodes.remove(next))
  }

  fewest = max(min_children, chain.size - max_children)
  cut = links[fewest - 1..chain.size - fewest].find_max_by(link => link) else never
  second = chain.split_off(fewest + cut)
  (chain, second)
}

fn lowest(nodes: [Node]) -> Size {
  require nodes.size > 0
  claim result < nodes.size

  nodes.find_min_by(node => node.summary().bounds?.low else []) else never
}
