import ./cells { has_cell }

type Length = Int where 10 <= it <= 60
type Reach = Int where 6 <= it <= 30

test "every finger reaches from its tip to the hub without a gap" (length: Length, open: Reach) {
  claw = Claw.new(length, open)
  for finger in 0..finger_count {
    for opening in [closed, open / 2, open] {
      pose = claw.finger(finger, opening)
      expect pose.meets(Vector {}, claw.hub, Vector {})
      expect pose.bounds.low.z == 0
      for z in 0..length {
        layer = Bounds {
          low: Vector { ..claw.bounds.low, z },
          high: Vector { x: 99, y: 99, z: z + 1 },
        }

        expect pose.meets_box(Vector {}, layer)
      }
    }
  }
}

test "a fingertip moves in a cell at a time" {
  claw = Claw.new(22, 16)
  for opening in closed..=16 {
    expect has_cell(claw.finger(0, opening), Vector { y: opening })
    expect not has_cell(claw.finger(0, opening), Vector { y: opening - 2 })
  }
}

test "the bounds hold the open claw" {
  expect Claw.new(22, 16).bounds
    == Bounds { low: Vector { x: -15, y: -9 }, high: Vector { x: 15, y: 17, z: 26 } }
}

fn plain_finger(joints: [Vector; 3]) -> Shape {
  samples = 256  // Even the longest finger gets several in each cell.
  var cells = List<Vector>()
  for bone in 0..2 {
    for sample in 0..=samples {
      sum = joints[bone].times(samples - sample).plus(joints[bone + 1].times(sample))
      corner = Vector {
        x: space.nearest_cell(sum.x / samples),
        y: space.nearest_cell(sum.y / samples),
        z: sum.z / samples / cell_size,
      }

      for (x, y) in [(0, 0), (0, 1), (1, 0), (1, 1)] { cells.push(corner.minus(Vector { x, y })) }
    }
  }

  Shape.of(cells)
}

test "a finger's posts hold the cells along its bones" (length: Length, open: Reach) {
  claw = Claw.new(length, open)
  for finger in 0..finger_count {
    for opening in [closed, open / 2, open] {
      expect claw.finger(finger, opening) == plain_finger(claw.joints(finger, opening))
    }
  }
}
