// Where and when a survey drops the claw. Every attempt is one that a player could make with the
// joystick: right or left, then back or front, then a wait.
import ./cabinet { Cabinet }
import ./cable
import ./rail { Rail, Rails, Stop }
import ./recording { Attempt }
import ./space { Bounds, Vector, cell_size, mm, tick_ms }
import ./timer { Timer }

// The rushed drops are spread over the first swing after the gantry stops. The last drop is the
// patient one, which waits until the swing has shrunk to about 1/256 of its size.
pub const rushed_drops = 8
pub const patient = rushed_drops
pub const drops_per_point = rushed_drops + 1
const patient_halvings = 8

pub type Spacing = Int where 5 <= it <= 500

pub data Point { column: Int, row: Int }

// One of a grid's attempts. `point` is its point's number, and they're ordered by that first.
pub data AttemptId { point: u32, drop: u8 }

AttemptId is Ordered

// A point's gantry is at rest this many ticks after its second move begins. None of its drops waits
// longer than `longest_wait` from then.
pub data Timing { ticks_to_rest: Int, longest_wait: Int }

Timing is Ordered

// How far the gantry gets toward a point before the time is up.
pub type Arrival =
  | out_of_reach     // The two moves are over the limit, so the point has no attempts.
  | coasting         // It gets there, but is still moving as all the drops begin, at the limit.
  | at_rest(Timing)  // It stops there in time, as it always does if there's no limit.

pub type Grid {
  pub readonly spacing: Spacing,  // in millimeters
  pub readonly rails: Rails,
  pub readonly columns: List<Stop>,
  pub readonly rows: List<Stop>,
  pub readonly waits: [Int; drops_per_point],  // the ticks from the gantry's stop to each drop
  pub readonly timer: Timer,
}

pub fn Grid.new(built: Cabinet, spacing: Spacing) -> Grid {
  claim result.timer == built.timer

  rails = Rails.new(built)
  columns = stops(built.home.x, built.rail_start.x, built.rail_end.x, rails.x, spacing)
  rows = stops(built.home.y, built.rail_start.y, built.rail_end.y, rails.y, spacing)
  var waits = [0; drops_per_point]
  for drop in 0..rushed_drops {
    waits[drop] = drop * cable.period(built.shortest_cable) / rushed_drops
  }

  halving_ms = cable.halving_ms(built.shortest_cable, built.swing_half_life_ms)
  waits[patient] = max(patient_halvings * halving_ms / tick_ms, waits[patient - 1])
  Grid { spacing, rails, columns, rows, waits, timer: built.timer }
}

pub fn Grid.point_count(self) -> Int { @columns.size * @rows.size }

// The points are numbered a row at a time, from the front left.
pub fn Grid.number(self, point: Point) -> Int { point.row * @columns.size + point.column }

pub fn Grid.point(self, number: Int) -> Point {
  Point { column: number % @columns.size, row: number / @columns.size }
}

pub fn Grid.arrival(self, point: Point) -> Arrival {
  spec moved = @columns[point.column].ticks + @rows[point.row].ticks
  spec at_rest = @columns[point.column].ticks + @ticks_to_rest(point)
  claim (result is :out_of_reach) == @timer.is_late(moved * tick_ms)
  claim (result is :at_rest(_)) == not @timer.is_late(at_rest * tick_ms)

  // A wait is only shortened to end at the limit.
  claim if result is :at_rest(found) {
    ends = at_rest + found.longest_wait
    not @timer.is_late(ends * tick_ms)
      and (found.longest_wait == @waits[patient] or @timer.is_late((ends + 1) * tick_ms))
  }

  (first_move, ticks_to_rest) = (@columns[point.column].ticks, @ticks_to_rest(point))
  if not @timer.allows(first_move + @rows[point.row].ticks) { return :out_of_reach }
  stopped = first_move + ticks_to_rest
  if not @timer.allows(stopped) { return :coasting }
  last_drop = @timer.cut_short(stopped + @waits[patient])
  :at_rest(Timing { ticks_to_rest, longest_wait: last_drop - stopped })
}

// Returns the ticks from the start of the second move until the gantry is at rest.
fn Grid.ticks_to_rest(self, point: Point) -> Int {
  row = @rows[point.row]
  max(row.ticks + row.coast_ticks, @columns[point.column].coast_ticks)
}

// Returns the joystick recording of one of the attempts.
pub fn Grid.attempt(self, point: Point, drop: Int) -> Attempt {
  (column, row) = (@columns[point.column], @rows[point.row])
  wait = @ticks_to_rest(point) - row.ticks + @waits[drop]
  Attempt.one_way_at_a_time(column.hold_ms(), row.hold_ms(), wait * tick_ms)
}

// Returns where the gantry stops for a point, in nanometers.
pub fn Grid.position(self, point: Point) -> Vector {
  Vector { x: @columns[point.column].position, y: @rows[point.row].position }
}

// Returns the part of the gantry's range that's nearer to this point than to any other, in
// nanometers.
pub fn Grid.patch(self, point: Point) -> Bounds {
  (left, right) = span(@columns, point.column)
  (front, back) = span(@rows, point.row)
  Bounds { low: Vector { x: left, y: front }, high: Vector { x: right, y: back } }
}

fn span(line: [Stop], index: Int) -> (Int, Int) {
  (before, after) = (line[max(index - 1, 0)], line[min(index + 1, line.size - 1)])
  ((before.position + line[index].position) / 2, (line[index].position + after.position) / 2)
}

// Returns the gantry's nearest stop to each line of a grid that passes through its home, and to
// each end of its rail. A prize by a wall may only be in reach from there.
fn stops(home: Int, start: Int, end: Int, along: Rail, spacing: Spacing) -> List<Stop> {
  gap = spacing * mm
  first = home * cell_size - (home - start) * cell_size / gap * gap
  var lines: List<Int> = [start * cell_size]
  for line in first..=end * cell_size by gap { lines.push(line) }
  lines.push(end * cell_size)
  var nearest = lines.map(line => along.nearest(line))
  nearest.dedup_by(stop => stop.position)
  nearest
}
