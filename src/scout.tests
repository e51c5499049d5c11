import random
import ./machine { Endings }
import ./pile { Pile }
import ./space { mm }
import ./worlds { World }

// The claw is near a cell, and its gantry may be far enough away for a wide swing.
fn any_axis(edit rng: random.Rng, near: Int, start: Int, end: Int) -> Axis {
  (first, last, spread) =
    (start * cell_size, end * cell_size, [3 * mm, 20 * mm, 150 * mm][rng.below(3)])
  position = ((near - 12) * cell_size + rng.below(24 * cell_size)).clamp(first, last)
  Axis.new((position - spread + rng.below(2 * spread)).clamp(first, last), Swing {
    position: i32(position),
  })
}

// Returns scouts that have touched down around each prize.
fn landings(chart: Chart, per_prize: Int) -> List<Scout> {
  (start, end) = (chart.built.rail_start, chart.built.rail_end)
  var rng = random.new(1)
  chart.built.stock.flat_map(stocked => List.filled_by(per_prize, _ => {
    twice = stocked.bounds().low.plus(stocked.bounds().high)
    x = any_axis(edit rng, twice.x / 2, start.x, end.x)
    y = any_axis(edit rng, twice.y / 2, start.y, end.y)
    Scout { x, y, z: u16(chart.contact.at(x.cell, y.cell)) }
  }))
}

// Returns how many of the scouts caught a prize.
fn expect_shortcuts_change_nothing(built: Cabinet, per_prize: Int) -> Int {
  (chart, stocked) = (Chart.new(built), Pile.new(built))
  var fingers = Feeler.new(built, chart.land), endings = Endings.new(built, stocked), catches = 0
  for landed in landings(chart, per_prize) {
    lift = landed.lift(chart, edit fingers)
    expect lift
      == landed.lift_to(chart, edit fingers, built.home.z, proof_only(landed.range(chart)))
    caught = lift.caught else continue
    var forgetful = Endings.new(built, stocked)
    events = forgetful.events_after(caught)
    for _ in 0..2 { expect endings.events_after(caught) == events }
    catches += 1
  }

  catches
}

test "in a heap, giving up early loses nothing, and nor does remembering tumbles" {
  set_time_limit(300s)
  expect expect_shortcuts_change_nothing(worlds.heap(each(500, 3000)), 300) >= 200
}

test "in any cabinet, giving up early loses nothing, and nor does remembering tumbles" (
  world: World,
) {
  set_time_limit(300s)
  _ = expect_shortcuts_change_nothing(world.build(), 60)
}

test "in an odd cabinet, giving up early loses nothing, and nor does remembering tumbles" (
  seed: u32,
) {
  set_time_limit(300s)
  _ = expect_shortcuts_change_nothing(worlds.odd(seed), 20)
}
