import ./cabinet_file
import ./space { mm_per_second }

// Lets a ball of 12 cells go in the standard cabinet, whose guard is at x = 40. Returns where it
// stops or leaves the cabinet, and after how many ticks.
fn let_go(start: Vector, speed: Vector = Vector {}) -> (Vector, Int) {
  built = cabinet_file.parse("prize ball\ngrams 50\nfriction 50\nat 400 300\nball 60 60 60")
  var at = start, motion = Motion.falling(Fall { speed }), ticks = 0
  while motion is not :lying and at.z > -20 {
    (at, motion) = advance(
      built.prize(0),
      at,
      motion,
      (part, cell) => built.blocks_part(built.prize(0).shape, part, cell),
    )
    ticks += 1
  }

  (at, ticks)
}

test "a fall of 490 mm takes about a third of a second" {
  expect let_go(Vector { x: 70, y: 70, z: 98 }) == (Vector { x: 70, y: 70 }, 33)
}

test "a prize keeps its sideways speed until it meets a wall" {
  speed = Vector { x: 500 * mm_per_second }
  expect let_go(Vector { x: 60, y: 70, z: 98 }, speed).0 == Vector { x: 92, y: 70 }
  expect let_go(Vector { x: 100, y: 70, z: 98 }, speed).0 == Vector { x: 108, y: 70 }
}

test "a ball that lands on the guard slides off toward its center of mass" {
  expect let_go(Vector { x: 33, y: 10, z: 50 }).0.z <= -20
  expect let_go(Vector { x: 36, y: 10, z: 50 }).0 == Vector { x: 41, y: 10 }
}
