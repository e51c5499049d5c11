import ./cells { cells_in, cells_where, has_cell }
import ./space { mm }

fn row(xs: [Int]) -> List<Vector> { xs.map(x => Vector { x }) }

fn Prize.cells_on(self, side: Side) -> List<Vector> {
  cells_where(@half(side), cell => has_cell(@shape, cell))
}

test "a prize is moved to its origin, and a repeated cell counts once" {
  prize = Prize.new("rod", 10, 50, Shape.of(row([-9, -8, -8, -8, -7, -6])))
  expect cells_in(prize.shape) == row([0, 1, 2, 3])
  expect prize.center_of_mass == Vector { x: 10 * mm, y: cell_size / 2, z: cell_size / 2 }
}

test "a lopsided prize is split at its center of mass" {
  prize = Prize.new("club", 10, 50, Shape.of(row([0, 1, 2, 3, 4, 8])))
  expect prize.cells_on(:left) == row([0, 1, 2, 3])
  expect prize.cells_on(:right) == row([3, 4, 8])
  expect prize.cells_on(:front) == cells_in(prize.shape)
}

fn plain_mean(cells: [Vector], coordinate: fn(Vector) -> Int) -> Int {
  cells.sum(cell => coordinate(cell)) * cell_size / cells.size + cell_size / 2
}

fn is_on(side: Side, cell: Vector, center: Vector) -> Bool {
  match side {
    :left => cell.x * cell_size <= center.x
    :right => (cell.x + 1) * cell_size >= center.x
    :front => cell.y * cell_size <= center.y
    :back => (cell.y + 1) * cell_size >= center.y
  }
}

type Across = Int where -32 <= it < 32
type Near = Int where -2 <= it <= 2
type Dots = List<(Across, Near, Near)> where it.size > 0

test "a prize's center and halves are those of its cells" (dots: Dots) {
  prize = Prize.new("toy", 10, 50, Shape.of(dots.map(((x, y, z)) => Vector { x, y, z })))
  cells = cells_in(prize.shape)
  expect prize.center_of_mass == Vector {
    x: plain_mean(cells, cell => cell.x),
    y: plain_mean(cells, cell => cell.y),
    z: plain_mean(cells, cell => cell.z),
  }

  for side in Side.all {
    expect prize.cells_on(side) == cells.filter(cell => is_on(side, cell, prize.center_of_mass))
  }
}
