// The ticks in which a loaded claw only moves, without the rest of a Machine's step. Each way of
// gliding returns how many ticks it ran. It stops before one that would bring its motors to rest,
// take the claw out of its cells or shake the prize loose.
import ./cabinet { Cabinet }
import ./cable { Cable, Swing }
import ./motor { Motor }
import ./space { Bounds, Vector, cell_size }

pub type Glide {
  pub readonly x: Swing,
  pub readonly y: Swing,
  room: Bounds,  // in nanometers
  spare_pull: Int,
}

pub fn Glide.new(x: Swing, y: Swing, cells: Bounds, spare_pull: Int) -> Glide {
  room = Bounds { low: cells.low.times(cell_size), high: cells.high.times(cell_size) }
  Glide { x, y, room: room.moved(Vector { x: -cell_size / 2, y: -cell_size / 2 }), spare_pull }
}

pub fn Glide.lift(
  edit self,
  built: Cabinet,
  gantry_x: Motor,
  gantry_y: Motor,
  edit winch: Motor,
  rope: Cable,
) -> Int {
  (top, limits) = (built.home.z * cell_size, built.winch)
  (still_x, still_y) = (Motor.at_rest(gantry_x.position), Motor.at_rest(gantry_y.position))
  var path = copy self, ticks = 0
  loop {
    var next = copy winch
    next.seek(top, limits)
    if next.rests_at(top) { break }
    limit = squared_limit(@spare_pull - (next.speed - winch.speed))
    if not path.advance(still_x, still_y, rope.with_length(built.cable_length(next)), limit) {
      break
    }

    winch = next
    ticks += 1
  }

  self = path
  ticks
}

pub fn Glide.go_home(
  edit self,
  built: Cabinet,
  edit gantry_x: Motor,
  edit gantry_y: Motor,
  rope: Cable,
) -> Int {
  (home, limits, limit) = (built.home.times(cell_size), built.gantry, squared_limit(@spare_pull))
  var path = copy self, ticks = 0
  loop {
    var x = copy gantry_x, y = copy gantry_y
    x.seek(home.x, limits)
    y.seek(home.y, limits)
    if (x.rests_at(home.x) and y.rests_at(home.y)) or not path.advance(x, y, rope, limit) { break }
    (gantry_x, gantry_y) = (x, y)
    ticks += 1
  }

  self = path
  ticks
}

pub fn Glide.hang(edit self, gantry_x: Motor, gantry_y: Motor, rope: Cable, most: Int) -> Int {
  (still_x, still_y) = (Motor.at_rest(gantry_x.position), Motor.at_rest(gantry_y.position))
  limit = squared_limit(@spare_pull)
  var path = copy self, ticks = 0
  while ticks < most and path.advance(still_x, still_y, rope, limit) { ticks += 1 }
  self = path
  ticks
}

// Runs for one tick, unless that would leave the room or take the acceleration's square over
// `limit`.
inline fn Glide.advance(
  edit self,
  gantry_x: Motor,
  gantry_y: Motor,
  rope: Cable,
  limit: Int,
) -> Bool {
  var x = copy @x, y = copy @y
  (along_x, along_y) = (Int(x.advance(gantry_x, rope)), Int(y.advance(gantry_y, rope)))
  if along_x * along_x + along_y * along_y > limit { return false }
  if not (@room.low.x <= x.position < @room.high.x and @room.low.y <= y.position < @room.high.y) {
    return false
  }

  (@x, @y) = (x, y)
  true
}

// A grip can have so much to spare that its square wouldn't fit, and then nothing is over the
// limit.
inline fn squared_limit(spare: Int) -> Int {
  if spare < 0 { -1 } else if spare > i32.max_value() { Int.max_value() } else { spare * spare }
}
