// A list that can be cut and joined in expected logarithmic time. It's a treap: a binary tree
// that's in list order from side to side, and a heap of random priorities from top to bottom.
//
// The sweep can't use a SortedMap, since its edges have no key. They're only in order along the
// sweep line, and are found by asking which side of each a point is on.

import random

pub type Sequence<T: Owned + Copy> { root: Box<Node<T>>? }

type Node<T: Owned + Copy> { item: T, priority: u64, before: Sequence<T>, after: Sequence<T> }

pub fn Sequence.new() -> Sequence<T> { Sequence { root: none } }

pub fn Sequence.first(self) -> T? {
  node = @root else return none
  node.before.first() else node.item
}

pub fn Sequence.last(self) -> T? {
  node = @root else return none
  node.after.last() else node.item
}

// Calls `visit` with each item, in order.
pub fn Sequence.each(self, visit: fn(T)) {
  node = @root else return
  node.before.each(visit)
  visit(node.item)
  node.after.each(visit)
}

pub fn Sequence.push(edit self, take item: T, edit rng: random.Rng) {
  node = Node { item, priority: rng.next(), before: Sequence.new(), after: Sequence.new() }
  @append(Sequence { root: Box.of(node) })
}

pub fn Sequence.append(edit self, take other: Sequence<T>) {
  claim terminates
  claim identical(@items(), (old self).items() + (old other).items())
  decreases @items().size + other.items().size

  var theirs = other.root.take() else return
  if edit @root is some(ours) and ours.priority >= theirs.priority {
    // allow(deep-input): the random priorities keep the tree's height logarithmic.
    ours.after.append(Sequence { root: theirs })
    return
  }

  @append(replace(edit theirs.before, Sequence.new()))
  theirs.before.root = @root.take()
  @root = theirs
}

// Keeps the items that pass the test, which have to come first, and returns the rest.
pub fn Sequence.split_off(edit self, stays: fn(T) -> Bool) -> Sequence<T> {
  claim terminates
  claim identical(@items() + result.items(), (old self).items())
  decreases @items().size

  // allow(deep-input): the random priorities keep the tree's height logarithmic.
  if edit @root is some(kept) and stays(kept.item) { return kept.after.split_off(stays) }

  var node = @root.take() else return Sequence.new()
  @root = node.before.root.take()
  node.before = @split_off(stays)
  Sequence { root: node }
}

spec fn Sequence.items(self) -> [T] {
  node = @root else return []
  node.before.items() + [node.item] + node.after.items()
}
