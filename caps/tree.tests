fn Trees.depth(self, root: Root) -> Int {
  node = root else return 0
  1 + max(@depth(@nodes[node].left), @depth(@nodes[node].right))
}

test "putting each number in its place sorts them" (numbers: [u8]) {
  var trees = Trees.new(), root: Root = none
  for number in numbers {
    (early, late) = trees.split(root, node => numbers[node] < number)
    expect trees.last(early).map(node => numbers[node] < number) != false
    expect trees.first(late).map(node => numbers[node] >= number) != false
    root = trees.join(trees.join(early, trees.add()), late)
  }

  var nodes = List<Int>()
  trees.list(root, edit nodes)
  expect nodes.map(node => numbers[node]) == numbers.sorted()
}

test "a sequence that only grows at one end stays shallow" {
  var trees = Trees.new(), root: Root = none
  for _ in 0..10_000 { root = trees.join(root, trees.add()) }
  expect trees.depth(root) < 50
}

test "pruning leaves no node that's gone beside the place, and all the others" (
  gone: [Bool],
  place: u8,
) {
  var trees = Trees.new(), root: Root = none
  for _ in gone { root = trees.join(root, trees.add()) }
  root = trees.pruned(root, node => gone[node], node => node < place)

  var nodes = List<Int>()
  trees.list(root, edit nodes)
  expect nodes.is_sorted() and nodes.count(node => not gone[node]) == gone.count(it => not it)
  (early, late) = trees.split(root, node => node < place)
  expect [trees.last(early), trees.first(late)].all(end => end.map(node => gone[node]) != true)
}
