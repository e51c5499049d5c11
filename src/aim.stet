// Where the claw is as each of a grid's drops begins. Until then it's above everything but the
// walls, so its two directions are simulated apart: once for each column, and once for each row.
import ./cabinet { Cabinet }
import ./cable { Cable, Swing }
import ./grid { Grid, Point, Timing, drops_per_point }
import ./machine
import ./motor { Motor }
import ./rail { Stop }
import ./space { cell_size }

// One direction's swing at each of a point's drops.
pub type Swings = [Swing; drops_per_point]

// The swings along one column or row. They only depend on each point's timing.
pub type SwingTable { timings: List<Timing>, swings: List<Swings> }

pub fn SwingTable.of_column(built: Cabinet, plan: Grid, column: Int) -> SwingTable {
  points = List.filled_by(plan.rows.size, row => Point { column, row })
  stop = plan.columns[column]
  SwingTable.new(built, plan, stop, built.rail_start.x, built.rail_end.x, stop.ticks, points)
}

pub fn SwingTable.of_row(built: Cabinet, plan: Grid, row: Int) -> SwingTable {
  points = List.filled_by(plan.columns.size, column => Point { column, row })
  SwingTable.new(built, plan, plan.rows[row], built.rail_start.y, built.rail_end.y, 0, points)
}

pub fn SwingTable.at(self, timing: Timing) -> read Swings {
  @swings[@timings.partition_point(other => other < timing)]
}

// `start` and `end` are the cells where the rail ends. This direction's move begins `head_start`
// ticks before the second move does.
fn SwingTable.new(
  built: Cabinet,
  plan: Grid,
  stop: Stop,
  start: Int,
  end: Int,
  head_start: Int,
  points: [Point],
) -> SwingTable {
  var timings =
    points.filter_map(point => if plan.arrival(point) is :at_rest(timing) { timing } else { none })
  timings.sort()
  timings.dedup()
  last_drop = timings.map(it => it.ticks_to_rest + it.longest_wait).max()
    else return SwingTable { timings: [], swings: [] }
  rope = Cable.new(built.shortest_cable, built.swing_half_life_ms)
  home = built.home.x  // The chute is square.
  var gantry = Motor.at_rest(home * cell_size), swing = Swing.at_rest_in(home)
  history = List.filled_by(head_start + last_drop + 1, tick => {
    before = swing
    machine.steer(
      edit gantry,
      if tick < stop.ticks { stop.lean } else { 0 },
      start,
      end,
      built.gantry,
    )
    _ = swing.advance(gantry, rope)
    cell = space.nearest_cell(swing.position)
    if not start <= cell <= end { swing = Swing.at_rest_in(cell.clamp(start, end)) }

    before
  })

  var swings = List<Swings>.filled(timings.size, [swing; drops_per_point])
  for index, timing in timings {
    for drop, wait in plan.waits {
      swings[index][drop] =
        history[head_start + timing.ticks_to_rest + min(wait, timing.longest_wait)]
    }
  }

  SwingTable { timings: copy timings[..], swings }
}
