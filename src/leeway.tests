test "a box can't reach what its leeway avoids" {
  box = Bounds { low: Vector {}, high: Vector { x: 3, y: 2, z: 2 } }
  obstacle = box.moved(Vector { x: each(-8..9), y: each(-7..8), z: each(-2, -1, 9) })
  var room = Leeway.of(4)
  is_avoided = room.avoid(box, obstacle)
  expect is_avoided == not box.and_above().meets(obstacle)
  expect is_avoided == not room.sweep(box).meets(obstacle)
}
