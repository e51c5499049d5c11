// Lowers scouts until they touch down. The winch does the same in every drop, so many scouts can
// swing side by side in vector lanes. They go a stage at a time as if nothing were in their way,
// and any that came near something does that stage again by itself.
import ./cable { Cable, Flight, Flock, Lanes, Swing, lanes }
import ./feeler { Feeler }
import ./motor { Motor }
import ./scout { Axis, Chart, Scout }
import ./skyline { Skyline }
import ./space { Bounds, Vector, cell_size, nearest_cell }

const stage_ticks = 8

// The width in cells of the square that most swings stay over for a stage.
const patch = 4

pub type Descent {
  cables: List<Cable>,  // for each tick
  heights: List<u16>,   // the claw's cell before each tick, and after the last
  over_patches: Skyline,
}

pub fn Descent.new(chart: Chart) -> Descent {
  built = chart.built
  var winch = Motor.at_rest(built.home.z * cell_size)
  var drop = Descent {
    cables: [],
    heights: [u16(built.home.z)],
    over_patches: chart.contact.over_squares(patch),
  }

  while not winch.rests_at(0) {
    winch.seek(0, built.winch)
    drop.cables.push(chart.rope.with_length(built.cable_length(winch)))
    drop.heights.push(u16(winch.position.ceil_div(cell_size)))
  }

  drop
}

// The scouts' swings in one direction, and the cells that each went through in the latest stage.
type Direction {
  gantry_cells: Lanes = [0; lanes],
  gantry_excess: Lanes = [0; lanes],  // how far each gantry is past the start of its cell
  start: Flock = Flock {},
  flight: Flight = Flight {},
  first_cells: Lanes = [0; lanes],
  last_cells: Lanes = [0; lanes],
}

pub fn Descent.lower(self, chart: Chart, edit fingers: Feeler, edit scouts: [Scout]) {
  require scouts.size <= lanes

  var x = Direction {}, y = Direction {}, falling: u64 = 0
  for lane, one in scouts {
    x.set_gantry(lane, one.x.gantry)
    y.set_gantry(lane, one.y.gantry)
    x.set(lane, one.x.swing)
    y.set(lane, one.y.swing)
    falling |= u64(1) << lane
  }

  for first in 0..@cables.size by stage_ticks {
    if falling == 0 { break }
    end = min(first + stage_ticks, @cables.size)
    x.fly(@cables[first..end])
    y.fly(@cables[first..end])

    // The last stage ends on the floor, where every scout that's left touches down.
    var near = if end == @cables.size {
      falling
    } else {
      falling & @doubtful(chart, x, y, @heights[end])
    }

    while near != 0 {
      lane = near.trailing_zeros()
      near &= near - 1
      if end < @cables.size and is_clear(chart, x, y, lane, @heights[end]) { continue }

      edit one = scouts[lane]
      one = Scout { x: x.before_stage(lane), y: y.before_stage(lane), z: @heights[first] }
      if not one.lower(chart, edit fingers, @cables[first..end], @heights[first + 1..end + 1]) {
        falling ^= u64(1) << lane
      }

      x.set(lane, one.x.swing)
      y.set(lane, one.y.swing)
    }
  }
}

// Returns a bit for each lane, unless one patch shows that it met nothing down to the cell `z`.
simd fn Descent.doubtful(self, chart: Chart, x: Direction, y: Direction, z: Int) -> u64 {
  (start, end) = (chart.built.rail_start, chart.built.rail_end)
  x.strays(i32(start.x), i32(end.x))
    | y.strays(i32(start.y), i32(end.y))
    | @over_patches.higher_than(i16(z), x.first_cells, y.first_cells)
}

fn is_clear(chart: Chart, x: Direction, y: Direction, lane: Int, z: Int) -> Bool {
  first = Vector { x: x.first_cells[lane], y: y.first_cells[lane] }
  last = Vector { x: x.last_cells[lane], y: y.last_cells[lane] }
  chart.built.is_on_rails(first)
    and chart.built.is_on_rails(last)
    and chart.contact.highest(Bounds { low: first, high: last.plus(Vector { x: 1, y: 1 }) }) <= z
}

simd fn Direction.fly(edit self, cables: [Cable]) {
  @start = @flight.end
  @start.fly(cables, edit @flight)
  for k in 0..lanes {
    @first_cells[k] = @gantry_cells[k] + (@gantry_excess[k] + @flight.least[k]).floor_div(cell_size)
    @last_cells[k] =
      @gantry_cells[k] + (@gantry_excess[k] + @flight.greatest[k]).floor_div(cell_size)
  }
}

// Returns a bit for each lane that left the rail, or swung wider than a patch.
inline fn Direction.strays(self, start: i32, end: i32) -> u64 {
  var found: u64 = 0
  for k in 0..lanes {
    (first, last) = (@first_cells[k], @last_cells[k])
    found |= if (first < start) | (last > end) | (last - first >= patch) { u64(1) << k } else { 0 }
  }

  found
}

fn Direction.gantry(self, lane: Int) -> Int {
  Int(@gantry_cells[lane]) * cell_size - cell_size / 2 + @gantry_excess[lane]
}

fn Direction.set_gantry(edit self, lane: Int, position: Int) {
  @gantry_cells[lane] = i32(nearest_cell(position))
  @gantry_excess[lane] = i32((position + cell_size / 2).floor_mod(cell_size))
}

fn Direction.before_stage(self, lane: Int) -> Axis {
  gantry = @gantry(lane)
  Axis.new(gantry, Swing {
    position: i32(gantry + @start.offsets[lane]),
    speed: @start.speeds[lane],
  })
}

// Says how a swing begins the next stage.
fn Direction.set(edit self, lane: Int, swing: Swing) {
  @flight.end.offsets[lane] = i32(swing.position - @gantry(lane))
  @flight.end.speeds[lane] = swing.speed
}
