// The masks are compared with plain lists of cells.
import random
import ./cells { cells_in, cells_where }

// Few coordinates, so that shapes often meet, and among them both ends of a full mask.
type Column = Int where 0 <= it <= 5
type Near = Int where -1 <= it <= 1
type Shift = Int where -64 <= it <= 64
data Dot { column: Column, y: Near, z: Near }
type Dots = List<Dot> where it.size > 0

fn cells_of(dots: [Dot]) -> List<Vector> {
  dots.map(dot => Vector { x: [0, 1, 2, 31, 62, 63][dot.column], y: dot.y, z: dot.z })
}

test "a shape has just the cells that it was made of" (dots: Dots) {
  expect Set.of(cells_in(Shape.of(cells_of(dots)))) == Set.of(cells_of(dots))
}

test "two shapes meet when they share a cell" (first: Dots, second: Dots, y: Near, z: Near) {
  (a, b) = (cells_of(first), cells_of(second))
  (shape_a, shape_b) = (Shape.of(a), Shape.of(b))
  origin = Vector { x: -7, y: 3, z: 11 }
  for x in -65..=65 {
    shift = Vector { x, y, z }
    expect shape_a.meets(origin, shape_b, origin.plus(shift)) == b.any(it => a.has(it.plus(shift)))
  }
}

test "a part meets what one of its own cells does" (first: Dots, second: Dots, corners: Dots) {
  (a, b) = (cells_of(first), cells_of(second))
  part = Shape.of(a).bounds.common(Shape.of(cells_of(corners)).bounds)
  expect Shape.of(a).part_meets(part, Vector {}, Shape.of(b), Vector {})
    == cells_where(part, cell => a.has(cell)).any(cell => b.has(cell))
}

test "a shape rises into what's level with one of its cells, or above it" (
  first: Dots,
  second: Dots,
  y: Near,
) {
  (a, b) = (cells_of(first), cells_of(second))
  for x in [-63, -31, -1, 0, 1, 62] {
    for z in -4..=4 {
      at = Vector { x, y, z }
      expect Shape.of(a).rises_into(at, Shape.of(b), Vector {}) == a.any(
        low => b.any(high => (low.x + x, low.y + y) == (high.x, high.y) and low.z + z <= high.z)
      )
    }
  }
}

// Rows are compared in blocks of eight, and the dots above never fill one.
test "deep shapes meet and rise into each other as their cells do" (seed: u16) {
  var rng = random.new(Int(seed))
  clouds = List.filled_by(2, _ => List.filled_by(12, _ => Vector {
    x: rng.below(2),
    y: rng.below(27),
    z: rng.below(6),
  }))

  (a, b) = (Shape.of(clouds[0]), Shape.of(clouds[1]))
  for y in -27..=27 {
    for z in -7..=7 {
      at = Vector { y, z }
      moved = clouds[0].map(cell => cell.plus(at))
      expect a.meets(at, b, Vector {}) == moved.any(cell => clouds[1].has(cell))
      expect a.rises_into(at, b, Vector {}) == moved.any(
        low => clouds[1].any(high => (low.x, low.y) == (high.x, high.y) and low.z <= high.z)
      )
    }
  }
}

test "a shape meets a box that holds one of its cells" (dots: Dots, x: Shift, y: Near, z: Near) {
  cells = cells_of(dots)
  shape = Shape.of(cells)
  for width in [0, 1, 2, 63, 64, 200] {
    box = Bounds { low: Vector { x, y, z }, high: Vector { x: x + width, y: y + 2, z: z + 1 } }
    expect shape.meets_box(Vector { x: 1 }, box)
      == cells.any(cell => x <= cell.x + 1 < x + width and y <= cell.y < y + 2 and cell.z == z)
  }
}

test "joined shapes have the cells of both" (first: Dots, second: Dots) {
  (a, b) = (cells_of(first), cells_of(second))
  expect Shape.of(a).joined(Shape.of(b)) == Shape.of(a + b)
}

test "a peg inside a ring doesn't meet it" {
  square = Bounds { low: Vector {}, high: Vector { x: 3, y: 3, z: 1 } }
  ring = Shape.of(cells_where(square, cell => cell != Vector { x: 1, y: 1 }))
  peg = Shape.of([Vector {}])
  expect not ring.meets(Vector {}, peg, Vector { x: 1, y: 1 })
  expect ring.meets(Vector {}, peg, Vector { x: 2, y: 1 })
}
