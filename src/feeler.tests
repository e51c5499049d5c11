import random
import ./cabinet_file
import ./plain_pile { Pile }
import ./worlds { World }

// Closes the claw at some places around each prize.
fn expect_feels_plainly(built: Cabinet, tries: Int) {
  (land, prizes) = (Terrain.new(built), Pile.new(built))
  var fingers = Feeler.new(built, land), rng = random.new(1)
  for stocked in built.stock {
    size = stocked.prize.shape.bounds.high
    for _ in 0..tries {
      at = Vector {
        x: (stocked.start.x - 16 + rng.below(size.x + 32)).clamp(
          built.rail_start.x, built.rail_end.x,
        ),
        y: (stocked.start.y + rng.below(size.y)).clamp(built.rail_start.y, built.rail_end.y),
        z: max(stocked.start.z + size.z - rng.below(size.z + 10), 0),
      }

      contacts = fingers.contacts(u16(at.x), u16(at.y), u16(at.z))
      expect (contacts[0] & terrain.hub != 0) == prizes.blocks(built, built.claw.hub, at)
      var openings = [claw.closed; finger_count]
      for finger in 0..finger_count {
        for opening in claw.closed..=built.claw.open {
          is_blocked = prizes.blocks(built, built.claw.finger(finger, opening), at)
          expect ((contacts[finger] >> opening) & 1 == 1) == is_blocked
          if is_blocked { openings[finger] = min(opening + 1, built.claw.open) }
        }
      }

      all = List.filled_by(built.stock.size, id => Hold {
        prize: id,
        grip: grip.feel(built.claw, openings, built.prize(id), built.stock[id].start.minus(at)),
      })

      var offered = List<Hold>()
      _ = fingers.find_hold(at, openings, hold => {
        offered.push(hold)
        false
      })

      expect offered == all.filter(it => it.grip.touching() >= 2)
    }
  }
}

test "the terrain of a heap feels like its prizes" { expect_feels_plainly(worlds.heap(600), 30) }

test "the terrain of any cabinet feels like its prizes" (world: World) {
  expect_feels_plainly(world.build(), 30)
}

test "the terrain of the widest prize feels like that prize" {
  expect_feels_plainly(
    cabinet_file.parse("prize bar\ngrams 9\nfriction 9\nat 300 300\nbox 320 20 60"),
    1000,
  )
}
