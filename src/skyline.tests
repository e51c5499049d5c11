// The skylines are compared with the claw's and the prizes' own masks, at every place on the rails.
import ./cells { cells_where }
import ./plain_pile { Pile }
import ./worlds { World }

fn rail_cells(built: Cabinet) -> List<Vector> {
  cells_where(Bounds.of_cell(built.rail_start).around(Bounds.of_cell(built.rail_end)), _ => true)
}

// Returns true if the finger could be in the prize, at some opening and from this height up. A
// terrain counts the hub as part of the first finger, which can only make a scout go on for longer.
fn can_reach(built: Cabinet, finger: Int, at: Vector, stocked: Stocked) -> Bool {
  (finger == 0 and built.claw.hub.rises_into(at, stocked.prize.shape, stocked.start))
    or any opening in claw.closed..=built.claw.open {
      built.claw.finger(finger, opening).rises_into(at, stocked.prize.shape, stocked.start)
    }
}

fn is_in_reach_of_two(built: Cabinet, at: Vector) -> Bool {
  reach = built.claw.bounds.moved(at).and_above()
  built.stock.any(
    stocked => stocked.bounds().meets(reach)
      and [0, 1, 2].count(finger => can_reach(built, finger, at, stocked)) >= 2
  )
}

fn expect_skylines_are_exact(built: Cabinet) {
  (land, prizes) = (Terrain.new(built), Pile.new(built))
  (contact, grips) = (Skyline.of_contact(built, land), Skyline.of_grips(built, land))
  for cell in rail_cells(built) {
    clear = cell.raised(grips.at(u16(cell.x), u16(cell.y)))
    expect not is_in_reach_of_two(built, clear)
    expect clear.z == 0 or is_in_reach_of_two(built, clear.raised(-1))

    top = contact.at(u16(cell.x), u16(cell.y))
    for z in max(top - 1, 0)..=top {
      is_blocked = prizes.blocks(built, built.claw.hub, cell.raised(z))
        or any finger in 0..finger_count {
          prizes.blocks(built, built.claw.finger(finger, built.claw.open), cell.raised(z))
        }

      expect is_blocked == (z < top)
    }
  }
}

test "a heap's skylines are just where touching stops" {
  set_time_limit(300s)
  expect_skylines_are_exact(worlds.heap(600))
}

test "any cabinet's skylines are just where touching stops" (world: World) {
  set_time_limit(300s)
  expect_skylines_are_exact(world.build())
}

test "an odd cabinet's skylines are just where touching stops" (seed: u32) {
  set_time_limit(300s)
  expect_skylines_are_exact(worlds.odd(seed))
}
