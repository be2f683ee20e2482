// Keeps a rectangle for each rank, and finds the lowest rank whose rectangle meets another. A
// search skips whole branches by place and by rank, so it stays quick where thousands of labels
// pile up.
import ./geometry { Rect }

// Stands for all the rectangles below it in the tree.
data Node { rect: Rect, lowest: Int }

// A binary tree in a list. The root is node 1, the children of node k are 2k and 2k + 1, and the
// second half of the list holds the leaves, one for each rank. A node with nothing below it is
// none.
pub type SpaceIndex { nodes: List<Node?>, leaf_of: List<Int> }

// Gives rank i the rectangle `rects[i]`.
pub fn SpaceIndex.new(rects: [Rect]) -> SpaceIndex {
  keys = rects.map(rect => locality(rect))
  var order = List.filled_by(rects.size, rank => rank)
  order.sort_by_int(rank => keys[rank])

  var leaf_of = List.filled(rects.size, 0)
  for slot, rank in order { leaf_of[rank] = rects.size + slot }

  var index = SpaceIndex { nodes: List<Node?>.filled(2 * rects.size, none), leaf_of }
  for rank, rect in rects { index.put(rank, rect) }
  index
}

// A sort key that brings together rectangles of about the same size and place, by a Z-order curve
// for each class of size. It only affects speed.
fn locality(rect: Rect) -> Int {
  var size_class = 0, step = 1
  while step * 16 < max(rect.width(), rect.height()) {
    size_class += 1
    step *= 4
  }

  (x, y) = (rect.left.floor_div(step), rect.top.floor_div(step))
  var key = size_class
  for bit in reverse 0..28 { key = key * 4 + ((x >> bit) & 1) * 2 + ((y >> bit) & 1) }
  key
}

// Replaces a rank's rectangle, or removes it.
pub fn SpaceIndex.put(edit self, rank: Int, rect: Rect?) {
  var at = @leaf_of[rank]
  @nodes[at] = if rect is some(given) { Node { rect: given, lowest: rank } } else { none }
  while at > 1 {
    at /= 2
    summary = merged(@nodes[2 * at], @nodes[2 * at + 1])
    if summary == @nodes[at] { return }
    @nodes[at] = summary
  }
}

fn merged(first: Node?, second: Node?) -> Node? {
  a = first else return second
  b = second else return first
  Node { rect: a.rect.joined(b.rect), lowest: min(a.lowest, b.lowest) }
}

// Returns the lowest rank in `from..below` whose rectangle meets `rect`, or else `below`.
pub fn SpaceIndex.first_meeting(self, rect: Rect, from: Int, below: Int) -> Int {
  if @leaf_of.is_empty() { below } else { @search(1, rect, from, below) }
}

fn SpaceIndex.search(self, at: Int, rect: Rect, from: Int, below: Int) -> Int {
  node = @nodes[at] else return below
  if node.lowest >= below or not node.rect.meets(rect) { return below }
  if at >= @leaf_of.size {
    return if node.lowest >= from { node.lowest } else { below }
  }

  // The child with the lowest rank goes first, since what it finds may rule out the other.
  (left, right) = (2 * at, 2 * at + 1)
  (first, second) = if @nodes[left]?.lowest == node.lowest { (left, right) } else { (right, left) }
  @search(second, rect, from, @search(first, rect, from, below))
}
