// Tries a grid of drop points, each at several moments. Every attempt starts from the freshly
// stocked cabinet, and is one that a player could make with the joystick.
import parallel
import ./cabinet { Cabinet }
import ./cable
import ./machine { Event, Lean, Machine, Stick }
import ./motor { Limits, Motor }
import ./pile { Pile }
import ./recording { Attempt, Move }
import ./space { Bounds, Vector, cell_size, mm, tick_ms }

// The rushed drops are spread over the first swing after the gantry stops. The last drop is the
// patient one, which waits until the swing has shrunk to 1/256 of its size.
pub const rushed_drops = 8
pub const patient = rushed_drops
pub const drops_per_point = rushed_drops + 1
const patient_half_lives = 8

pub type Spacing = Int where 5 <= it <= 500

// Holding the stick one way for `ticks` brings the gantry to rest at `position`.
pub data Stop { position: Int, lean: Lean, ticks: Int }

// `drop` says which of a point's drops the event was in.
pub data Finding { drop: Int, event: Event }

// `coast_ticks` is how long the gantry takes to stop after the stick is let go.
pub data Point { column: Int, row: Int, coast_ticks: Int, findings: List<Finding> }

// Returns how many of the point's drops won something.
pub fn Point.win_count(self) -> Int {
  Set.of(@findings.filter_map(it => if it.event is :won(_) { it.drop } else { none })).size
}

pub fn Point.has_lifted(self) -> Bool { @findings.any(it => it.event is :lifted(_)) }

// The points go a row at a time, from the front left.
pub type Survey {
  pub readonly spacing: Spacing,  // in millimeters
  pub readonly columns: List<Stop>,
  pub readonly rows: List<Stop>,
  pub readonly points: List<Point>,
  waits: [Int; drops_per_point],  // the ticks from the gantry's stop to each drop
}

pub fn Survey.run(built: Cabinet, spacing: Spacing) -> Survey {
  columns = stops(built.home.x, built.rail_start.x, built.rail_end.x, built.gantry, spacing)
  rows = stops(built.home.y, built.rail_start.y, built.rail_end.y, built.gantry, spacing)
  var waits = [0; drops_per_point]
  for drop in 0..rushed_drops {
    waits[drop] = drop * cable.period(built.shortest_cable) / rushed_drops
  }

  waits[patient] = max(patient_half_lives * built.swing_half_life_ms / tick_ms, waits[patient - 1])

  // The attempts in a column all begin with the same move, so that's only simulated once.
  above_columns = columns.map(stop => {
    var run = Machine.new(built, Pile.new(built))
    for _ in 0..stop.ticks { run.step(built, Stick { x: stop.lean }) }
    run
  })

  points = parallel.filled_by(columns.size * rows.size, index => {
    (column, row) = (index % columns.size, index / columns.size)
    (coast_ticks, findings) = try_point(built, above_columns[column], rows[row], waits)
    Point { column, row, coast_ticks, findings }
  })

  Survey { spacing, columns, rows, points, waits }
}

fn try_point(built: Cabinet, take run: Machine, row: Stop, waits: [Int]) -> (Int, List<Finding>) {
  for _ in 0..row.ticks { run.step(built, Stick { y: row.lean }) }
  let_go = run.ticks
  while run.gantry_x.speed != 0 or run.gantry_y.speed != 0 { run.step(built) }
  stopped = run.ticks

  var findings = List<Finding>()
  for drop, wait in waits {
    while run.ticks < stopped + wait { run.step(built) }
    var branch = copy run
    branch.press_button()
    while not branch.is_decided() { branch.step(built) }
    for event in branch.events {
      if event is not :touched_down { findings.push(Finding { drop, event }) }
    }
  }

  (stopped - let_go, findings)
}

// Returns the joystick recording of one of the survey's attempts.
pub fn Survey.attempt(self, point: Point, drop: Int) -> Attempt {
  (column, row) = (@columns[point.column], @rows[point.row])
  moves: List<Move> = [
    Move { stick: Stick { x: column.lean }, ms: column.ticks * tick_ms },
    Move { stick: Stick { y: row.lean }, ms: row.ticks * tick_ms },
    Move { stick: Stick {}, ms: (point.coast_ticks + @waits[drop]) * tick_ms },
  ]

  Attempt { moves: moves.filter(move => move.ms > 0) }
}

// Returns where the gantry stops for a point, in nanometers.
pub fn Survey.position(self, point: Point) -> Vector {
  Vector { x: @columns[point.column].position, y: @rows[point.row].position }
}

// Returns the part of the gantry's range that's nearer to this point than to any other, in
// nanometers.
pub fn Survey.patch(self, point: Point) -> Bounds {
  (left, right) = span(@columns, point.column)
  (front, back) = span(@rows, point.row)
  Bounds { low: Vector { x: left, y: front }, high: Vector { x: right, y: back } }
}

fn span(line: [Stop], index: Int) -> (Int, Int) {
  (before, after) = (line[max(index - 1, 0)], line[min(index + 1, line.size - 1)])
  ((before.position + line[index].position) / 2, (line[index].position + after.position) / 2)
}

pub fn Survey.distance(self, first: Point, second: Point) -> Int {
  gap = @position(first).minus(@position(second))
  (gap.x * gap.x + gap.y * gap.y).isqrt()
}

pub fn Survey.attempt_count(self) -> Int { @points.size * drops_per_point }

// Returns the gantry's nearest stop to each line of a grid that passes through its home, and to
// each end of its rail. A prize by a wall may only be in reach from there.
fn stops(home: Int, start: Int, end: Int, limits: Limits, spacing: Spacing) -> List<Stop> {
  var reachable = List<Stop>()
  for (lean, last) in [(-1, start), (1, end)] {
    var gantry = Motor.at_rest(home * cell_size), ticks = 0
    loop {
      var coasting = copy gantry
      while coasting.speed != 0 { coasting.brake(limits) }
      reachable.push(Stop { position: coasting.position, lean, ticks })
      if coasting.position == last * cell_size { break }
      machine.steer(edit gantry, lean, start, end, limits)
      ticks += 1
    }
  }

  gap = spacing * mm
  first = home * cell_size - (home - start) * cell_size / gap * gap
  var lines: List<Int> = [start * cell_size]
  for line in first..=end * cell_size by gap { lines.push(line) }
  lines.push(end * cell_size)
  var nearest = lines.map(
    line => reachable.min_by(stop => (stop.position - line).abs()) else panic("home is a stop")
  )
  nearest.dedup_by(stop => stop.position)
  nearest
}
