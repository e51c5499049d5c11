import ./space { mm }

fn row(xs: [Int]) -> List<Vector> { xs.map(x => Vector { x }) }

test "a prize is moved to its origin, and a repeated cell counts once" {
  prize = Prize.new("rod", 10, 50, row([-9, -8, -8, -8, -7, -6]))
  expect prize.shape.cells() == row([0, 1, 2, 3])
  expect prize.center_of_mass == Vector { x: 10 * mm, y: cell_size / 2, z: cell_size / 2 }
}

test "a lopsided prize is split at its center of mass" {
  prize = Prize.new("club", 10, 50, row([0, 1, 2, 3, 4, 8]))
  expect prize.half(:left).cells() == row([0, 1, 2, 3])
  expect prize.half(:right).cells() == row([3, 4, 8])
  expect prize.half(:front).cells() == prize.shape.cells()
}
