// How a prize moves when nothing holds it. It doesn't bounce or turn. It falls until it's stopped,
// and slides off whatever it has landed on if that isn't under its center of mass.
//
// Every prize comes to rest. It can only slide one way, until it's stopped or drops a cell, and
// one that's lying still only starts again by dropping a cell.
import ./prize { Prize, Side }
import ./space { Bounds, Vector, cell_size, gravity }

// `travel` is how far the prize has gone since it entered its cell, in nanometers.
pub data Fall { speed: Vector = Vector {}, travel: Vector = Vector {} }

pub type Motion = lying | falling(Fall) | sliding(Side)

pub spec fn Motion.is_upward(self) -> Bool {
  self is :falling(fall) and (fall.speed.z > 0 or fall.travel.z > 0)
}

// Returns true if the prize will keep going the way that it has so far, along each axis.
pub fn Fall.is_steady(self) -> Bool {
  max(@speed.z, @travel.z) <= 0 and @speed.x * @travel.x >= 0 and @speed.y * @travel.y >= 0
}

// Returns how many cells a prize goes in some ticks if nothing is in its way, and its fall after
// that.
pub fn Fall.unhindered(self, ticks: Int) -> (Vector, Fall) {
  require ticks == 1 or (ticks > 1 and @is_steady())
  claim if @speed.z <= 0 and @travel.z <= 0 {
    result.0.z <= 0 and result.1.speed.z <= 0 and result.1.travel.z <= 0
  }

  speed = @speed.raised(-gravity * ticks)
  travel = @travel.plus(@speed.times(ticks)).raised(-gravity * (ticks * (ticks + 1) / 2))
  step = Vector { x: travel.x / cell_size, y: travel.y / cell_size, z: travel.z / cell_size }
  (step, Fall { speed, travel: travel.minus(step.times(cell_size)) })
}

// Returns a prize's cell and motion after one tick. `is_blocked` is asked about the part of the
// prize that's within some bounds, with the prize at some cell.
pub fn advance(
  prize: Prize,
  at: Vector,
  motion: Motion,
  is_blocked: fn(Bounds, Vector) -> Bool,
) -> (Vector, Motion) {
  // Nothing here sends a prize up.
  claim if not motion.is_upward() { result.0.z <= at.z and not result.1.is_upward() }

  if not is_blocked(prize.shape.bounds, at.raised(-1)) {
    :falling(fall) = motion else return (at.raised(-1), :falling(Fall {}))
    return fly(at, fall, cell => is_blocked(prize.shape.bounds, cell))
  }

  for side in Side.all {
    may_slide = match motion {
      :lying => false
      :falling(_) => true
      :sliding(way) => way == side
    }

    // On the floor, a prize that's off balance would only lean.
    if may_slide
        and at.z != 0
        and not is_blocked(prize.half(side), at.raised(-1))
        and not is_blocked(prize.shape.bounds, at.plus(side.step)) {
      return (at.plus(side.step), :sliding(side))
    }
  }

  (at, :lying)
}

// The prize goes a cell at a time, so that it can't jump over anything however fast it is.
fn fly(start: Vector, fall: Fall, is_blocked: fn(Vector) -> Bool) -> (Vector, Motion) {
  var at = start, speed = fall.speed.raised(-gravity), travel = fall.travel.plus(speed)
  drift(edit at, Vector { z: 1 }, edit speed.z, edit travel.z, is_blocked)
  drift(edit at, Vector { x: 1 }, edit speed.x, edit travel.x, is_blocked)
  drift(edit at, Vector { y: 1 }, edit speed.y, edit travel.y, is_blocked)
  (at, :falling(Fall { speed, travel }))
}

fn drift(
  edit at: Vector,
  axis: Vector,
  edit speed: Int,
  edit travel: Int,
  is_blocked: fn(Vector) -> Bool,
) {
  while travel.abs() >= cell_size {
    next = at.plus(axis.times(travel.sign()))
    if is_blocked(next) {
      (speed, travel) = (0, 0)
    } else {
      at = next
      travel -= travel.sign() * cell_size
    }
  }
}
