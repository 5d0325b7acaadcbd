// Sequences of numbered nodes that can be split and joined in logarithmic time. Each is a treap,
// and is named by its root.

import splitmix

pub type Root = Int?

type Node { left: Root = none, right: Root = none }

pub type Trees { nodes: List<Node> = [] }

pub fn Trees.new() -> Trees { Trees {} }

pub fn Trees.clear(edit self) { @nodes.clear() }

// Returns a new node, which is a sequence by itself. Nodes are numbered from 0.
pub fn Trees.add(edit self) -> Int {
  @nodes.push(Node {})
  @nodes.size - 1
}

// A hash keeps the tree shallow, and gives it the same shape in every run.
fn priority(node: Int) -> u64 { splitmix.mix(u64(node)) }

pub fn Trees.join(edit self, first: Root, second: Root) -> Root {
  a = first else return second
  b = second else return first
  if priority(a) > priority(b) {
    // allow(may-not-terminate): each call goes one level down a shallow tree.
    right = @join(@nodes[a].right, b)
    @nodes[a].right = right
    a
  } else {
    left = @join(a, @nodes[b].left)
    @nodes[b].left = left
    b
  }
}

// Returns the nodes that are early, which have to be at the start, and the rest.
pub fn Trees.split(edit self, root: Root, is_early: fn(Int) -> Bool) -> (Root, Root) {
  node = root else return (none, none)
  if is_early(node) {
    // allow(may-not-terminate): each call goes one level down a shallow tree.
    (early, late) = @split(@nodes[node].right, is_early)
    @nodes[node].right = early
    (root, late)
  } else {
    (early, late) = @split(@nodes[node].left, is_early)
    @nodes[node].left = late
    (early, root)
  }
}

// Removes the nodes that are gone from the way to where `split` would divide the sequence. The
// nodes on both sides of that place are on the way.
pub fn Trees.pruned(
  edit self,
  root: Root,
  is_gone: fn(Int) -> Bool,
  is_early: fn(Int) -> Bool,
) -> Root {
  var node = try root
  while is_gone(node) { node = try @join(@nodes[node].left, @nodes[node].right) }
  if is_early(node) {
    // allow(may-not-terminate): each call goes one level down a shallow tree.
    right = @pruned(@nodes[node].right, is_gone, is_early)
    @nodes[node].right = right
  } else {
    left = @pruned(@nodes[node].left, is_gone, is_early)
    @nodes[node].left = left
  }

  node
}

pub fn Trees.first(self, root: Root) -> Int? {
  var node = try root
  while @nodes[node].left is some(left) { node = left }
  node
}

pub fn Trees.last(self, root: Root) -> Int? {
  var node = try root
  while @nodes[node].right is some(right) { node = right }
  node
}

// Adds a sequence's nodes to `out`, in order.
pub fn Trees.list(self, root: Root, edit out: List<Int>) {
  node = root else return

  // allow(may-not-terminate): each call goes one level down a shallow tree.
  @list(@nodes[node].left, edit out)
  out.push(node)
  @list(@nodes[node].right, edit out)
}
