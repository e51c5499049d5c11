// The ticks in which a loaded claw only moves, without the rest of a Machine's step. Each way of
// gliding returns how many ticks it ran. It stops before one that would bring its motors to rest,
// take the claw out of its cells or shake the prize loose.
import ./cabinet { Cabinet }
import ./cable { Cable, Swing }
import ./grip { Pull }
import ./motor { Motor, obeys }
import ./space { Bounds, Vector, cell_size, nearest_cell }

// All that moves in a glide.
pub data Parts { gantry_x: Motor, gantry_y: Motor, winch: Motor, x: Swing, y: Swing }

// Returns the claw's cell.
pub fn Parts.cell(self) -> Vector {
  Vector {
    x: nearest_cell(@x.position),
    y: nearest_cell(@y.position),
    z: @winch.position / cell_size,
  }
}

// A loop runs faster if the compiler can see that these have no speed.
inline fn Parts.still_gantry(self) -> (Motor, Motor) {
  (Motor.at_rest(@gantry_x.position), Motor.at_rest(@gantry_y.position))
}

pub type Glide {
  pub readonly now: Parts,
  pub readonly built: read Cabinet,
  pub readonly spare_pull: Int,
  pub readonly cells: ProofOnly<Bounds>,
  room: Bounds,  // the cells, in nanometers

  // The parts at the start, and after each tick.
  pub readonly trail: ProofOnly<List<Parts>>,
}
  claim @trail.size > 0 and @trail[@trail.size - 1] == @now
  claim every tick in 1..@trail.size { keeps_to_limits(@built, @trail[tick - 1], @trail[tick]) }
  claim every tick in 1..@trail.size { is_gentle(@spare_pull, @trail[tick - 1], @trail[tick]) }
  claim every tick in 1..@trail.size { @trail[tick].is_in(@cells) }
  claim @room.low.x == edge(@cells.low.x) and @room.high.x == edge(@cells.high.x)
  claim @room.low.y == edge(@cells.low.y) and @room.high.y == edge(@cells.high.y)
  claim @room.low.z == @cells.low.z * cell_size
  claim every method {
    identical(@built, old @built)
      and @spare_pull == old @spare_pull
      and @cells == old @cells
      and @trail[0] == (old @trail)[0]
  }

pub spec fn keeps_to_limits(built: Cabinet, before: Parts, after: Parts) -> Bool {
  obeys(built.gantry, before.gantry_x, after.gantry_x)
    and obeys(built.gantry, before.gantry_y, after.gantry_y)
    and obeys(built.winch, before.winch, after.winch)
}

// Returns true if this is what the held prize feels in the tick from `before` to `after`.
pub spec fn is_felt(pull: Pull, before: Parts, after: Parts) -> Bool {
  pull.upward == after.winch.speed - before.winch.speed
    and grip.is_sideways(
      pull.sideways,
      after.x.speed - before.x.speed,
      after.y.speed - before.y.speed,
    )
    and pull.stretch == 0
}

pub spec fn is_gentle(spare_pull: Int, before: Parts, after: Parts) -> Bool {
  opaque

  every pull: Pull {
    if is_felt(pull, before, after) { pull.upward + pull.sideways <= spare_pull }
  }
}

// The cells go up forever.
pub spec fn Parts.is_in(self, cells: Bounds) -> Bool {
  at = @cell()
  cells.low.x <= at.x < cells.high.x and cells.low.y <= at.y < cells.high.y and cells.low.z <= at.z
}

spec fn edge(cell: Int) -> Int { cell * cell_size - cell_size / 2 }

pub fn Glide.new(built: Cabinet, now: Parts, cells: Bounds, spare_pull: Int) -> Glide {
  from built

  room = Bounds { low: cells.low.times(cell_size), high: cells.high.times(cell_size) }
  Glide {
    now,
    built,
    spare_pull,
    cells: proof_only(cells),
    room: room.moved(Vector { x: -cell_size / 2, y: -cell_size / 2 }),
    trail: proof_only([now]),
  }
}

pub fn Glide.lift(edit self, rope: Cable) -> Int {
  require @now.gantry_x.speed == 0, @now.gantry_y.speed == 0
  claim @trail.size == old @trail.size + result

  (top, limits) = (@built.home.z * cell_size, @built.winch)
  (gantry_x, gantry_y) = @now.still_gantry()
  var ticks = 0
  loop {
    var next = Parts { ..@now, gantry_x, gantry_y }
    next.winch.seek(top, limits)
    if next.winch.rests_at(top) { break }
    if not @advance(next, rope.with_length(@built.cable_length(next.winch))) { break }
    ticks += 1
  }

  ticks
}

pub fn Glide.go_home(edit self, rope: Cable) -> Int {
  proved require @now.winch.speed == 0
  claim @trail.size == old @trail.size + result and @now.winch == old @now.winch

  (home, limits) = (@built.home.times(cell_size), @built.gantry)
  var ticks = 0
  loop {
    var next = copy @now
    next.gantry_x.seek(home.x, limits)
    next.gantry_y.seek(home.y, limits)
    if next.gantry_x.rests_at(home.x) and next.gantry_y.rests_at(home.y) { break }
    if not @advance(next, rope) { break }
    ticks += 1
  }

  ticks
}

pub fn Glide.hang(edit self, rope: Cable, most: Int) -> Int {
  require @now.gantry_x.speed == 0, @now.gantry_y.speed == 0
  proved require @now.winch.speed == 0
  claim @trail.size == old @trail.size + result and @now.winch == old @now.winch

  (gantry_x, gantry_y) = @now.still_gantry()
  var ticks = 0
  while ticks < most and @advance(Parts { ..@now, gantry_x, gantry_y }, rope) { ticks += 1 }
  ticks
}

// Finishes a tick whose motors have run in `next`, unless that would leave the room or pull harder
// than the grip can spare.
inline fn Glide.advance(edit self, take next: Parts, rope: Cable) -> Bool {
  proved require keeps_to_limits(@built, @now, next) and next.x == @now.x and next.y == @now.y
  claim @trail.size == old @trail.size + Int(result)

  along_x = Int(next.x.advance(next.gantry_x, rope))
  along_y = Int(next.y.advance(next.gantry_y, rope))
  upward = Int(next.winch.speed) - @now.winch.speed
  if not is_within(along_x, along_y, @spare_pull - upward) { return false }
  (x, y) = (next.x.position, next.y.position)
  if not (@room.low.x <= x < @room.high.x and @room.low.y <= y < @room.high.y) { return false }
  if next.winch.position < @room.low.z { return false }

  prove is_gentle(@spare_pull, @now, next)
  @now = next
  @trail = proof_only(@trail + [next])
  true
}

// Returns true only if an acceleration with these two parts is no greater than `spare`.
inline fn is_within(x: Int, y: Int, spare: Int) -> Bool {
  claim every sideways: Int {
    if result and grip.is_sideways(sideways, x, y) { sideways <= spare }
  }

  x * x + y * y <= squared_limit(spare)
}

// A grip can have so much to spare that its square wouldn't fit. The limit is then lower than it
// need be, though still far beyond any swing.
inline fn squared_limit(spare: Int) -> Int {
  most = min(spare, i32.max_value())
  if spare < 0 { -1 } else { most * most }
}
