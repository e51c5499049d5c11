type Length = Int where 10 <= it <= 60
type Reach = Int where 6 <= it <= 30

test "every finger reaches from its tip to the hub without a gap" (length: Length, open: Reach) {
  claw = Claw.new(length, open)
  for finger in 0..finger_count {
    for opening in [closed, open / 2, open] {
      pose = claw.finger(finger, opening)
      expect pose.meets(Vector {}, claw.hub, Vector {})
      expect pose.bounds.low.z == 0
      for z in 0..length {
        layer = Bounds {
          low: Vector { ..claw.bounds.low, z },
          high: Vector { x: 99, y: 99, z: z + 1 },
        }

        expect pose.meets_box(Vector {}, layer)
      }
    }
  }
}

test "a fingertip moves in a cell at a time" {
  claw = Claw.new(22, 16)
  for opening in closed..=16 {
    expect claw.finger(0, opening).has(Vector { y: opening })
    expect not claw.finger(0, opening).has(Vector { y: opening - 2 })
  }
}

test "the bounds hold the open claw" {
  expect Claw.new(22, 16).bounds
    == Bounds { low: Vector { x: -15, y: -9 }, high: Vector { x: 15, y: 17, z: 26 } }
}
