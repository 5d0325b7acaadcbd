fn Trees.depth(self, root: Root) -> Int {
  node = root else return 0
  1 + max(@depth(@nodes[node].left), @depth(@nodes[node].right))
}

test "putting each number in its place sorts them" (numbers: [u8]) {
  var trees = Trees.new(), root: Root = none
  for number in numbers {
    (early, late) = trees.split(root, node => numbers[node] < number)
    expect trees.last(early).map(node => numbers[node] < number) != false
    expect trees.first(late).map(node => numbers[node] >= number) != false
    root = trees.join(trees.join(early, trees.add()), late)
  }

  var nodes = List<Int>()
  trees.list(root, edit nodes)
  expect nodes.map(node => numbers[node]) == numbers.sorted()
}

test "a sequence that only grows at one end stays shallow" {
  var trees = Trees.new(), root: Root = none
  for _ in 0..10_000 { root = trees.join(root, trees.add()) }
  expect trees.depth(root) < 50
}
