// Where and when a survey drops the claw. Every attempt is one that a player could make with the
// joystick: right or left, then back or front, then a wait.
import ./cabinet { Cabinet }
import ./cable
import ./machine { Stick }
import ./rail { Rail, Rails, Stop }
import ./recording { Attempt, Move }
import ./space { Bounds, Vector, cell_size, mm, tick_ms }

// The rushed drops are spread over the first swing after the gantry stops. The last drop is the
// patient one, which waits until the swing has shrunk to about 1/256 of its size.
pub const rushed_drops = 8
pub const patient = rushed_drops
pub const drops_per_point = rushed_drops + 1
const patient_halvings = 8

pub type Spacing = Int where 5 <= it <= 500

pub data Point { column: Int, row: Int }

// A point's gantry is at rest this many ticks after its second move begins. None of its drops waits
// longer than `longest_wait` from then.
pub data Timing { ticks_to_rest: Int, longest_wait: Int }

Timing is Ordered

pub type Grid {
  pub readonly spacing: Spacing,  // in millimeters
  pub readonly rails: Rails,
  pub readonly columns: List<Stop>,
  pub readonly rows: List<Stop>,
  pub readonly waits: [Int; drops_per_point],  // the ticks from the gantry's stop to each drop
}

pub fn Grid.new(built: Cabinet, spacing: Spacing) -> Grid {
  rails = Rails.new(built)
  columns = stops(built.home.x, built.rail_start.x, built.rail_end.x, rails.x, spacing)
  rows = stops(built.home.y, built.rail_start.y, built.rail_end.y, rails.y, spacing)
  var waits = [0; drops_per_point]
  for drop in 0..rushed_drops {
    waits[drop] = drop * cable.period(built.shortest_cable) / rushed_drops
  }

  halving_ms = cable.halving_ms(built.shortest_cable, built.swing_half_life_ms)
  waits[patient] = max(patient_halvings * halving_ms / tick_ms, waits[patient - 1])
  Grid { spacing, rails, columns, rows, waits }
}

pub fn Grid.point_count(self) -> Int { @columns.size * @rows.size }

// The points are numbered a row at a time, from the front left.
pub fn Grid.number(self, point: Point) -> Int { point.row * @columns.size + point.column }

pub fn Grid.point(self, number: Int) -> Point {
  Point { column: number % @columns.size, row: number / @columns.size }
}

// Returns true if the point's two moves are within the time limit. The gantry then gets there, even
// if it's still coasting as the claw drops. Only these points have attempts.
pub fn Grid.is_in_reach(self, built: Cabinet, point: Point) -> Bool {
  built.timer.allows(@columns[point.column].ticks + @rows[point.row].ticks)
}

// The rails' ends take the longest to reach.
pub fn Grid.is_all_in_reach(self, built: Cabinet) -> Bool {
  [0, @columns.size - 1].all(column => [0, @rows.size - 1].all(row => @is_in_reach(built, Point {
    column,
    row,
  })))
}

// Returns the ticks from the start of the second move until the gantry is at rest.
pub fn Grid.ticks_to_rest(self, point: Point) -> Int {
  row = @rows[point.row]
  max(row.ticks + row.coast_ticks, @columns[point.column].coast_ticks)
}

// Returns none if the time is up before the gantry is at rest.
pub fn Grid.timing(self, built: Cabinet, point: Point) -> Timing? {
  // A wait is only shortened to end at the limit.
  spec at_rest = @columns[point.column].ticks + @ticks_to_rest(point)
  claim (result is none) == built.timer.is_late(at_rest * tick_ms)
  claim if result is some(found) {
    ends = at_rest + found.longest_wait
    not built.timer.is_late(ends * tick_ms)
      and (found.longest_wait == @waits[patient] or built.timer.is_late((ends + 1) * tick_ms))
  }

  ticks_to_rest = @ticks_to_rest(point)
  stopped = @columns[point.column].ticks + ticks_to_rest
  if not built.timer.allows(stopped) { return none }
  Timing { ticks_to_rest, longest_wait: built.timer.cut_short(stopped + @waits[patient]) - stopped }
}

// Returns the joystick recording of one of the attempts.
pub fn Grid.attempt(self, point: Point, drop: Int) -> Attempt {
  (column, row) = (@columns[point.column], @rows[point.row])
  moves: List<Move> = [
    Move { stick: Stick { x: column.lean }, ms: column.ticks * tick_ms },
    Move { stick: Stick { y: row.lean }, ms: row.ticks * tick_ms },
    Move { stick: Stick {}, ms: (@ticks_to_rest(point) - row.ticks + @waits[drop]) * tick_ms },
  ]

  Attempt { moves: moves.filter(move => move.ms > 0) }
}

// Returns where the gantry stops for a point, in nanometers.
pub fn Grid.position(self, point: Point) -> Vector {
  Vector { x: @columns[point.column].position, y: @rows[point.row].position }
}

// Returns the part of the gantry's range that's nearer to this point than to any other, in
// nanometers.
pub fn Grid.patch(self, point: Point) -> Bounds {
  (left, right) = span(@columns, point.column)
  (front, back) = span(@rows, point.row)
  Bounds { low: Vector { x: left, y: front }, high: Vector { x: right, y: back } }
}

fn span(line: [Stop], index: Int) -> (Int, Int) {
  (before, after) = (line[max(index - 1, 0)], line[min(index + 1, line.size - 1)])
  ((before.position + line[index].position) / 2, (line[index].position + after.position) / 2)
}

pub fn Grid.attempt_count(self, built: Cabinet) -> Int {
  var points = 0
  for row in 0..@rows.size {
    for column in 0..@columns.size { points += Int(@is_in_reach(built, Point { column, row })) }
  }

  points * drops_per_point
}

// Returns the gantry's nearest stop to each line of a grid that passes through its home, and to
// each end of its rail. A prize by a wall may only be in reach from there.
fn stops(home: Int, start: Int, end: Int, along: Rail, spacing: Spacing) -> List<Stop> {
  gap = spacing * mm
  first = home * cell_size - (home - start) * cell_size / gap * gap
  var lines: List<Int> = [start * cell_size]
  for line in first..=end * cell_size by gap { lines.push(line) }
  lines.push(end * cell_size)
  var nearest = lines.map(line => along.nearest(line))
  nearest.dedup_by(stop => stop.position)
  nearest
}
