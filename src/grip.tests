import ./cabinet_file

// Closes the standard claw on a prize that's `x` cells to the right of its axis, with the
// fingertips `z` cells above the prize's underside.
fn grip_on(parts: Str, x: Int = 0, z: Int = 0) -> Grip {
  built = cabinet_file.parse("prize toy\ngrams 50\nfriction 50\nat 400 300\n{parts}")
  prize = built.prize(0)
  size = prize.shape.bounds.size()
  offset = Vector { x: x - size.x / 2, y: -size.y / 2, z: -z }
  var openings = [built.claw.open; finger_count]
  for finger in 0..finger_count {
    while openings[finger] > claw.closed
        and not built.claw.finger(finger, openings[finger] - 1)
          .meets(Vector {}, prize.shape, offset) {
      openings[finger] -= 1
    }
  }

  feel(built.claw, openings, prize, offset)
}

test "fingers hook under a ball, pinch a can, and slide off a ball's shoulder" {
  expect grip_on("ball 80 80 80").slopes.all(contact => contact is some(slope) and slope > 0)
  expect grip_on("can 60 60 60").slopes == [0, 0, 0]
  expect grip_on("ball 80 80 80", z: 14).slopes.all(contact => contact is some(slope) and slope < 0)
  expect grip_on("ball 80 80 80", z: 17) == no_contact
}

test "a grip that's off to one side is off center" {
  expect grip_on("can 60 60 60").off_center < 3 * mm
  expect grip_on("can 60 60 60", x: 4).off_center > 8 * mm
}

test "support comes from friction and slope" {
  expect Grip { slopes: [0, 0, 0], off_center: 0 }.support(1000, 50) == 1500
  expect Grip { slopes: [4, none, 2], off_center: 0 }.support(1000, 50) == 2500
  expect Grip { slopes: [-4, -1, 0], off_center: 0 }.support(1000, 50) == 750
  expect Grip { slopes: [4, none, none], off_center: 0 }.support(1000, 50) == 0
}

test "load comes from weight, acceleration, twist and a stretched cable" {
  expect no_contact.load(100, Pull {}) == 981
  expect no_contact.load(100, Pull { upward: gravity / 2, sideways: gravity / 2 }) == 1962
  expect Grip { ..no_contact, off_center: 80 * mm }.load(100, Pull {}) == 2943
  expect no_contact.load(100, Pull { stretch: 3 }) == 3981
}

test "ten thousand of the heaviest prizes can be weighed at the wildest swing" {
  askew = Grip { ..no_contact, off_center: 440 * mm }
  expect askew.load(10_000 * 100_000, Pull { sideways: 29 * gravity }) == 9_810_000_000 * 30 * 12
}

type Support = Int where 0 <= it <= 900_000
type OffCenter = Int where 0 <= it <= 440 * mm

test "the spare pull is the most that a grip can take" (
  grams: prize.Grams,
  support: Support,
  off_center: OffCenter,
) {
  askew = Grip { ..no_contact, off_center }
  spare = askew.spare_pull(grams, support)
  expect spare == -gravity or askew.load(grams, Pull { upward: spare }) <= support
  expect askew.load(grams, Pull { upward: spare + 1 }) > support
}
