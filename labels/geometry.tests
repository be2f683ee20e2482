import random
import ./plain_geometry

fn turned(x: Int, y: Int, along_x: Int, along_y: Int, thickness: Int) -> Cell {
  Cell {
    corner: Point { x, y },
    along: Point { x: along_x, y: along_y },
    down: Point { x: -along_y.sign() * thickness, y: along_x.sign() * thickness },
  }
}

fn random_cell(edit rng: random.Rng) -> Cell {
  along_x = rng.between(-8, 8)
  along_y = if along_x == 0 { rng.between(1, 8) } else { rng.between(-8, 8) }
  turned(rng.between(-8, 8), rng.between(-8, 8), along_x, along_y, rng.between(2, 5))
}

test "cells may share an edge, unless there's a gap to keep" {
  cell = Cell.upright(0, 0, 10, 5)
  expect cell.clashes(Cell.upright(9, 4, 10, 5), 0)
  expect not cell.clashes(Cell.upright(10, 0, 10, 5), 0)
  expect cell.clashes(Cell.upright(12, 0, 10, 5), 3)
  expect not cell.clashes(Cell.upright(13, 0, 10, 5), 3)
}

test "slanted cells can lie side by side, though their bounds overlap" {
  far = each(0, 1_000_000_000_000)
  expect not turned(far, far, 100, 100, 5).clashes(turned(far + 10, far, 100, 100, 5), 0)
  expect turned(far, far, 100, 100, 5).clashes(turned(far + 9, far, 100, 100, 5), 0)
}

test "cells clash exactly when a move within the gap gives them a common area" (seed: u32) {
  var rng = random.new(seed)
  for _ in 0..10 {
    (a, b) = (random_cell(edit rng), random_cell(edit rng))
    gap = Size(rng.below(3))
    var can_overlap = false
    for dx in -gap..=gap {
      for dy in -gap..=gap {
        moved = Cell { ..b, corner: Point { x: b.corner.x + dx, y: b.corner.y + dy } }
        if plain_geometry.overlap(a, moved) { can_overlap = true }
      }
    }

    expect a.clashes(b, gap) == can_overlap and b.clashes(a, gap) == can_overlap
  }
}
