// Keeps a rectangle for each rank, and finds the lowest rank whose rectangle meets another. A
// search skips whole branches by place and by rank, so it stays quick where thousands of labels
// pile up.
import ./geometry { Rect }

// Stands for all the rectangles below it in the tree.
data Node { rect: Rect, lowest: Int }

// A binary tree in a list. The root is node 1, the children of node k are 2k and 2k + 1, and the
// second half of the list holds the leaves, one for each rank. A node with nothing below it is
// none.
pub type SpaceIndex { nodes: List<Node?>, leaf_of: List<Int> }
  claim @nodes.size == 2 * @leaf_of.size
  claim every leaf in @leaf_of { @leaf_of.size <= leaf < @nodes.size }
  claim every a, leaf in @leaf_of {
    every b in 0..a { @leaf_of[b] != leaf }
  }
  claim every rank, leaf in @leaf_of {
    if @nodes[leaf] is some(node) { node.lowest == rank }
  }
  claim every leaf in @leaf_of.size..@nodes.size {
    if @nodes[leaf] is some(node) { @leaf_of.get(node.lowest) == leaf }
  }
  claim every at in 2..@nodes.size { stands_for(@nodes[at / 2], @nodes[at]) }

spec fn stands_for(above: Node?, below: Node?) -> Bool {
  inner = below else return true
  above is some(outer) and outer.rect.covers(inner.rect) and outer.lowest <= inner.lowest
}

pub spec fn SpaceIndex.size(self) -> Int { @leaf_of.size }

pub spec fn SpaceIndex.rect_of(self, rank: Int) -> Rect? {
  if 0 <= rank < @size() and @nodes[@leaf_of[rank]] is some(node) { node.rect } else { none }
}

// Gives rank i the rectangle `rects[i]`.
pub fn SpaceIndex.new(rects: [Rect]) -> SpaceIndex {
  claim result.size() == rects.size
  claim every rank, rect in rects { result.rect_of(rank) == rect }

  order = by_locality(rects)
  var leaf_of = List.filled(rects.size, 0)
  for slot, rank in order {
    invariant every done in order[..slot] {
      rects.size <= leaf_of[done] < 2 * rects.size and order[leaf_of[done] - rects.size] == done
    }

    leaf_of[rank] = rects.size + slot
  }

  var index = SpaceIndex { nodes: List<Node?>.filled(2 * rects.size, none), leaf_of }
  for rank, rect in rects { index.put(rank, rect) }

  index
}

// Returns the rectangles' indexes, with those that are near each other together.
pub fn by_locality(rects: [Rect]) -> List<Int> {
  claim result.size == rects.size and every at in result { 0 <= at < rects.size }
  claim every at in 0..rects.size { result.has(at) }

  keys = rects.map(rect => locality(rect))
  var order = List.filled_by(rects.size, at => at)
  order.sort_by_int(at => keys[at])
  order
}

// A sort key that brings together rectangles of about the same size and place, by a Z-order curve
// for each class of size. It only affects speed.
fn locality(rect: Rect) -> Int {
  var size_class = 0, step = 1
  while step * 16 < max(rect.width(), rect.height()) {
    size_class += 1
    step *= 4
  }

  (x, y) = (rect.left.floor_div(step), rect.top.floor_div(step))
  var key = size_class
  for bit in reverse 0..28 { key = key * 4 + ((x >> bit) & 1) * 2 + ((y >> bit) & 1) }
  key
}

// Replaces a rank's rectangle, or removes it.
pub fn SpaceIndex.put(edit self, rank: Int, rect: Rect?) {
  claim @size() == (old self).size() and @rect_of(rank) == rect
  claim every other in 0..@size() {
    other == rank or @rect_of(other) == (old self).rect_of(other)
  }

  var at = @leaf_of[rank]
  @nodes[at] = if rect is some(given) { Node { rect: given, lowest: rank } } else { none }
  while at > 1 {
    invariant every k in 2..@nodes.size { k == at or stands_for(@nodes[k / 2], @nodes[k]) }

    at /= 2
    summary = merged(@nodes[2 * at], @nodes[2 * at + 1])
    if summary == @nodes[at] { return }
    @nodes[at] = summary
  }
}

fn merged(first: Node?, second: Node?) -> Node? {
  claim stands_for(result, first) and stands_for(result, second)

  a = first else return second
  b = second else return first
  Node { rect: a.rect.joined(b.rect), lowest: min(a.lowest, b.lowest) }
}

// Returns the lowest rank in `from..below` whose rectangle meets `rect`, or else `below`.
pub fn SpaceIndex.first_meeting(self, rect: Rect, from: Int, below: Int) -> Int {
  claim result == below or from <= result < below
  claim every rank in from..result { not (@rect_of(rank) is some(held) and held.meets(rect)) }

  proof if @size() > 0 {
    prove every leaf in @leaf_of { is_under(leaf, 1) } by { under_root(leaf) }
  }

  if @leaf_of.is_empty() { below } else { @search(1, rect, from, below) }
}

fn SpaceIndex.search(self, at: Int, rect: Rect, from: Int, below: Int) -> Int {
  require 1 <= at < @nodes.size
  claim terminates
  decreases @nodes.size - at
  claim result == below or from <= result < below
  claim every leaf in @leaf_of.size..@nodes.size {
    if is_under(leaf, at) and @nodes[leaf] is some(found) and found.rect.meets(rect) {
      not (from <= found.lowest < result)
    }
  }

  prove every leaf in @leaf_of.size..@nodes.size {
    if is_under(leaf, at) {
      stands_for(@nodes[at], @nodes[leaf])
        and (leaf == at
          or (2 * at <= leaf and (is_under(leaf, 2 * at) or is_under(leaf, 2 * at + 1))))
    }
  } by {
    follow_down(self, leaf, at)
  }

  node = @nodes[at] else return below
  if node.lowest >= below or not node.rect.meets(rect) { return below }
  if at >= @leaf_of.size {
    return if node.lowest >= from { node.lowest } else { below }
  }

  // The child with the lowest rank goes first, since what it finds may rule out the other.
  (left, right) = (2 * at, 2 * at + 1)
  (first, second) = if @nodes[left]?.lowest == node.lowest { (left, right) } else { (right, left) }
  @search(second, rect, from, @search(first, rect, from, below))
}

pub spec fn are_rising(ranks: [Int]) -> Bool {
  every i, rank in ranks {
    every earlier in 0..i { ranks[earlier] < rank }
  }
}

// Returns, in order, the ranks under `below` whose rectangles meet `rect`.
pub fn SpaceIndex.all_meeting(self, rect: Rect, below: Int) -> List<Int> {
  claim are_rising(result)
  claim every rank in 0..below {
    if @rect_of(rank) is some(held) and held.meets(rect) { result.has(rank) }
  }

  proof if @size() > 0 {
    prove every leaf in @leaf_of { is_under(leaf, 1) } by { under_root(leaf) }
  }

  var ranks = List<Int>()
  if not @leaf_of.is_empty() { @gather(1, rect, below, edit ranks) }
  ranks.sort()
  ranks
}

fn SpaceIndex.gather(self, at: Int, rect: Rect, below: Int, edit ranks: List<Int>) {
  require 1 <= at < @nodes.size
  claim terminates
  decreases @nodes.size - at
  claim every rank in old ranks { ranks.has(rank) }

  // No rank is gathered twice.
  proved require are_distinct(ranks) and every rank in ranks { not @has_under(rank, at) }
  claim are_distinct(ranks)
    and every rank in ranks { (old ranks).has(rank) or @has_under(rank, at) }
  claim every leaf in @leaf_of.size..@nodes.size {
    if is_under(leaf, at) and @nodes[leaf] is some(found) and found.rect.meets(rect) {
      found.lowest >= below or ranks.has(found.lowest)
    }
  }

  prove every leaf in @leaf_of.size..@nodes.size {
    if is_under(leaf, at) {
      stands_for(@nodes[at], @nodes[leaf])
        and (leaf == at
          or (2 * at <= leaf and (is_under(leaf, 2 * at) or is_under(leaf, 2 * at + 1))))
    }
  } by {
    follow_down(self, leaf, at)
  }

  node = @nodes[at] else return
  if node.lowest >= below or not node.rect.meets(rect) { return }
  if at >= @leaf_of.size { return ranks.push(node.lowest) }
  prove every leaf in @leaf_of {
    Int(is_under(leaf, 2 * at)) + Int(is_under(leaf, 2 * at + 1)) <= Int(is_under(leaf, at))
  } by {
    under_one_child(leaf, at)
  }

  @gather(2 * at, rect, below, edit ranks)
  @gather(2 * at + 1, rect, below, edit ranks)
}

spec fn is_under(node: Int, top: Int) -> Bool {
  node == top or (node > top >= 1 and is_under(node / 2, top))
}

spec fn SpaceIndex.has_under(self, rank: Int, top: Int) -> Bool {
  0 <= rank < @size() and is_under(@leaf_of[rank], top)
}

spec fn are_distinct(ranks: [Int]) -> Bool {
  every i, rank in ranks {
    every earlier in 0..i { ranks[earlier] != rank }
  }
}

proof fn under_one_child(node: Int, top: Int) {
  require top >= 1
  claim Int(is_under(node, 2 * top)) + Int(is_under(node, 2 * top + 1)) <= Int(is_under(node, top))

  if node > 2 * top + 1 { under_one_child(node / 2, top) }
}

proof fn under_root(node: Int) {
  claim if node >= 1 { is_under(node, 1) }

  if node > 1 { under_root(node / 2) }
}

// A node stands for everything under it, and all of that is under one of its children.
proof fn follow_down(index: SpaceIndex, node: Int, top: Int) {
  claim if 1 <= top and node < index.nodes.size and is_under(node, top) {
    top <= node
      and stands_for(index.nodes[top], index.nodes[node])
      and (node == top
        or (2 * top <= node and (is_under(node, 2 * top) or is_under(node, 2 * top + 1))))
  }

  if node > top >= 1 { follow_down(index, node / 2, top) }
}
