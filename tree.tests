import ./filter { hash_of }
import ./helpers { check_branch, check_tree }

const shape = Shape { bits: 128, hashes: 2 }

fn batch_of(name: Str, keys: [Text]) -> Frozen<Batch> {
  Frozen.of(Batch { name, summary: Summary.of(shape, keys) })
}

fn expect_holds(tree: Tree, batches: [Frozen<Batch>]) {
  expect check_tree(tree) == batches.map(batch => batch.name).sorted()
}

fn names_found(tree: Tree, key: Str) -> List<Text> {
  var found = List<Frozen<Batch>>()
  tree.root.search(key, hash_of(key), edit found)
  found.map(batch => batch.name).sorted()
}

test "a ninth batch splits the root between the two kinds" {
  var tree = Tree.new(shape)
  for n in 0..9 {
    tree.insert(batch_of("{n}", [if n % 3 == 0 { "a{n}" } else { "z{n}" }]))
  }

  [:branch(first), :branch(second)] = tree.root.children else panic("the root didn't split in two")
  expect check_branch(first).sorted() == ["0", "3", "6"] and second.children.size == 6
}

test "a search finds what testing every batch would" (contents: [[u8; 3]], key: u8) {
  var tree = Tree.new(shape), batches = List<Frozen<Batch>>()
  for n, keys in contents {
    batches.push(batch_of("{n}", keys.map(each => "{each}")))
    tree.insert(batches[n])
    expect_holds(tree, batches)
  }

  expected = batches.filter(batch => batch.summary.may_hold("{key}")).map(batch => batch.name)
  expect names_found(tree, "{key}") == expected.sorted()
}

test "the tree stays balanced if keys rise, fall, jump about or never change" {
  step = each(1, 999, 377, 0)
  batches = List.filled_by(200, n => batch_of("{n}", [(n * step % 1000).zero_pad(3)]))
  var tree = Tree.new(shape)
  for batch in batches { tree.insert(batch) }
  expect_holds(tree, batches)
  expect 3 <= tree.root.height <= 5
}

test "removing a batch clears only the bits that no other batch has" {
  var tree = Tree.new(shape)
  (first, second) = (batch_of("first", ["gull", "tern"]), batch_of("second", ["gull"]))
  tree.insert(first)
  tree.insert(second)
  tree.remove(first.value)
  expect_holds(tree, [second])
  expect names_found(tree, "gull") == ["second"] and not tree.root.summary.may_hold("tern")
}

fn branch_of(names: [Text]) -> Node {
  :branch(Branch.over(names.map(name => Node.leaf(batch_of(name, [name]))), shape, 1))
}

test "a branch that's too small merges with the sibling that it's most like, wherever that is" {
  var siblings: List<Node> = [branch_of(["a1", "a2", "a3"]), branch_of(["z1", "z2", "z3"])]
  siblings.insert(each(0..=2), branch_of(["m1", "m2", "m3"]))
  siblings.insert(each(0..=3), branch_of(["m4", "m5", "m6"]))
  var tree = Tree { root: Branch.over(siblings, shape, 2) }
  tree.remove(batch_of("m6", ["m6"]).value)

  groups = tree.root.children.map(child => {
    :branch(branch) = child else panic("the root's children are branches")
    check_branch(branch).sorted().join(" ")
  })

  expect groups.sorted() == ["a1 a2 a3", "m1 m2 m3 m4 m5", "z1 z2 z3"]
}

test "looking for a candidate gives up when its probes run out" {
  root = Branch.over([branch_of(["a1", "a2", "a3"]), branch_of(["z1", "z2", "z3"])], shape, 2)
  allowed: Size = each(0..=6)
  var probes = allowed
  found = root.first_candidate("z2", hash_of("z2"), edit probes)
  expect found?.name == if allowed >= 4 { some("z2") } else { none }
  expect probes == max(0, allowed - 4)
}

test "a saturated branch is near if a batch in it shares many keys, but not just a header" {
  roomy = Shape { bits: 20_000, hashes: 16 }  // Even one shared key stands out from chance.
  (ours, theirs) = (List.filled_by(20, n => "a{n}"), List.filled_by(20, n => "b{n}"))
  leaves = [ours + ["!"], List.filled_by(10_000, n => "c{n}")].map(
    keys => Node.leaf(Frozen.of(Batch { name: keys[0], summary: Summary.of(roomy, keys) }))
  )
  node = Node.branch(Branch.over(leaves, roomy, 1))
  expect node.distance_to(Summary.of(roomy, ours[..5] + theirs[5..] + ["!"])).shares_keys()

  stranger = Summary.of(roomy, theirs + ["!"])
  expect leaves[0].distance_to(stranger).shares_keys()
  expect not node.distance_to(stranger).shares_keys()
}

test "the tree stays balanced as it shrinks to nothing, in any order" {
  // With a step of 0, every batch has the same key, so only its name tells it apart.
  (key_step, removal_step) = (each(1, 377, 0), each(0, 1, 7))
  var batches = List.filled_by(90, n => batch_of("{n}", [(n * key_step % 1000).zero_pad(3)]))
  var tree = Tree.new(shape)
  for batch in batches { tree.insert(batch) }
  for turn in 0..90 {
    tree.remove(batches.remove(turn * removal_step % batches.size).value)
    expect_holds(tree, batches)
  }

  expect tree.root.height == 1 and tree.root.summary.filter.bits_set() == 0
}
