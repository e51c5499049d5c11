// Lowers scouts until they touch down. The winch does the same in every drop, so it's only run
// once.
import ./cable { Cable }
import ./feeler { Feeler }
import ./motor { Motor }
import ./scout { Chart, Scout }
import ./space { cell_size }

// The cable, and the cell that the claw is lowered to.
data Tick { rope: Cable, z: Int }

pub type Descent { ticks: List<Tick> }

pub fn Descent.new(chart: Chart) -> Descent {
  var winch = Motor.at_rest(chart.built.home.z * cell_size), ticks = List<Tick>()
  while not winch.rests_at(0) {
    winch.seek(0, chart.built.winch)
    rope = chart.rope.with_length(chart.built.cable_length(winch))
    ticks.push(Tick { rope, z: winch.position.ceil_div(cell_size) })
  }

  Descent { ticks }
}

pub fn Descent.lower(self, chart: Chart, edit fingers: Feeler, edit scouts: [Scout]) {
  for edit one in scouts { _ = lower_one(chart, edit fingers, edit one, @ticks) }
}

// Returns false if the scout is stopped.
fn lower_one(chart: Chart, edit fingers: Feeler, edit one: Scout, ticks: [Tick]) -> Bool {
  for tick in ticks {
    if not one.lower(chart, edit fingers, tick.rope, tick.z) { return false }
  }

  true
}
