import random
import ./cabinet_file
import ./worlds { World }

// Three fingers on straight sides, which bear 900 mN of a cube in the standard cabinet.
const pinch = Grip { slopes: [0, 0, 0], off_center: 0 }

fn cube(name: Str, x: Int, y: Int, grams: Int = 50) -> Text {
  "prize {name}\ngrams {grams}\nfriction 50\nat {x} {y}\nbox 50 50 50\n"
}

fn Pile.carry_by(edit self, built: Cabinet, step: Vector, cells: Int) {
  for _ in 0..cells { expect @carry(built, step) }
}

// Lets go of any held prize, and returns the prizes that stopped, in order.
fn Pile.drop_and_wait(edit self, built: Cabinet) -> List<Int> {
  @open_fingers()
  expect @bear(built, Pull {}, Vector {}) is some(forces) and forces.support == 0
  var stopped = List<Int>()
  while not @is_still() { @settle(built, edit stopped) }
  stopped
}

test "a prize is held while its load equals its support, and slips just above that" {
  built = cabinet_file.parse(cube("a", 300, 300, grams: 90))
  var pile = Pile.new(built)
  pile.grab(built, Hold { prize: 0, grip: pinch })
  expect pile.bear(built, Pull { upward: 19_000 }, Vector {}) is none
  expect pile.bear(built, Pull { upward: 19_001 }, Vector {}) == Forces { load: 901, support: 900 }
  expect pile.hold is none and pile.spots[0].place is :loose(:falling(_))
}

test "a prize can't be raised through another, and what it held up falls when it's pulled out" {
  built = cabinet_file.parse(cube("under", 300, 300) + cube("over", 300, 300))
  var pile = Pile.new(built)
  pile.grab(built, Hold { prize: 0, grip: pinch })
  expect not pile.carry(built, Vector { z: 1 })
  pile.carry_by(built, Vector { x: 1 }, 10)
  expect pile.drop_and_wait(built) == [0, 1]
  expect pile.spots.map(spot => spot.bounds.low)
    == [Vector { x: 65, y: 55 }, Vector { x: 55, y: 55 }]
}

test "a whole stack rides on the held prize, and adds to its load" {
  built = cabinet_file.parse(
    ["a", "b", "c"].map(name => cube(name, 300, 300, 30)).join("") + cube("beside", 350, 300)
  )
  var pile = Pile.new(built)
  pile.grab(built, Hold { prize: 0, grip: pinch })
  expect pile.take_on_riders(built) and not pile.take_on_riders(built)
  expect pile.hold?.forces(built, Pull {}) == Forces { load: 883, support: 900 }
  pile.carry_by(built, Vector { z: 1 }, 5)
  expect pile.spots.map(spot => spot.bounds.low.z) == [5, 15, 25, 0]
  expect not pile.carry(built, Vector { x: 1 })
}

test "a slip throws up a prize that was raised, but not a rider that it has only just met" {
  built = cabinet_file.parse("""
    {cube("a", 300, 300)}
    prize shelf\ngrams 900\nfriction 50\nat 320 300\nbox 10 50 60 at 45 0 0\nbox 100 50 10 at 0 0 60
    """)
  var pile = Pile.new(built)
  pile.grab(built, Hold { prize: 0, grip: pinch })
  pile.carry_by(built, Vector { z: 1 }, 2)
  expect pile.take_on_riders(built)
  expect pile.bear(built, Pull {}, Vector { x: 1, y: 2, z: 3 }) is not none
  expect pile.spots[0].place == :loose(:falling(Fall { speed: Vector { x: 1, y: 2, z: 3 } }))
  expect pile.spots[1].place == :loose(:falling(Fall { speed: Vector { x: 1, y: 2 } }))
}

test "a prize is won only if it goes all the way down the chute" {
  built = cabinet_file.parse(
    cube("a", 300, 100)
      + "prize plank\ngrams 9\nfriction 50\nat 300 300\nbox 10 100 10\nbox 10 320 5 at 0 0 10"
  )
  var pile = Pile.new(built)
  pile.grab(built, Hold { prize: 0, grip: pinch })
  pile.carry_by(built, Vector { z: 1 }, 30)
  pile.carry_by(built, Vector { x: -1 }, 40)
  expect pile.spots[0].place is :held
  expect pile.drop_and_wait(built) == [0] and pile.spots[0].place is :won

  // The plank is longer than the chute, so it's left lying across the guard.
  pile.grab(built, Hold { prize: 1, grip: pinch })
  pile.carry_by(built, Vector { z: 1 }, 30)
  pile.carry_by(built, Vector { x: -1 }, 40)
  pile.carry_by(built, Vector { y: -1 }, 28)
  expect pile.drop_and_wait(built) == [1] and pile.spots[1].place is :loose(:lying)
  expect pile.spots[1].bounds.low.z == 20
}

// The claims on `make_room` take the masks' word for a way that's straight up. This doesn't.
test "nothing blocks a shape at any height of its leeway" (world: World, seed: u16) {
  built = world.build()
  pile = Pile.new(built)
  var rng = random.new(Int(seed))
  for stocked in built.stock {
    body = stocked.prize.shape
    for _ in 0..40 {
      at = Vector { x: 25 + rng.below(40), y: 10 + rng.below(40), z: rng.below(30) - 8 }
      if not built.is_within_walls(body.bounds.moved(at)) { continue }
      var room = Leeway.of(6)
      has_room = pile.make_room(built, body, at, edit room)
      expect has_room == every z in 0..built.size.z { not pile.blocks(built, body, at.raised(z)) }
      if not has_room { continue }
      for x in [-room.left, room.right] {
        for y in [-room.front, room.back] {
          for z in 0..built.size.z {
            expect not pile.blocks(built, body, at.plus(Vector { x, y, z }))
          }
        }
      }
    }
  }
}
