// The plain version of machine.stet, which does all of every tick. It's kept slow on purpose.
import ./cabinet { Cabinet }
import ./cable { Cable, Swing }
import ./claw { finger_count }
import ./grip { Pull }
import ./machine { Event, Lean, Phase, Stick }
import ./motor { Limits, Motor }
import ./pile { Forces, Hold }
import ./plain_pile { Pile }
import ./recording { Attempt }
import ./space { Vector, cell_size, mm }

pub type Machine {
  pub readonly phase: Phase = :aiming,
  pub readonly ticks: Int = 0,
  pub readonly gantry_x: Motor,
  pub readonly gantry_y: Motor,
  pub readonly winch: Motor,  // its position is the height of the fingertips
  rope: Cable,
  swing_x: Swing,
  swing_y: Swing,
  pub readonly at: Vector,  // the claw's cell
  pub readonly openings: [Int; finger_count],
  finger_travel: Int = 0,  // how far the finger motors are toward their next cell
  has_gripped: Bool = false,
  best_miss: (Hold, Forces)? = none,
  landings: List<Int> = [],  // those that haven't been reported yet
  pub readonly pile: Pile,
  pub readonly events: List<Event> = [],
  pub readonly tries: List<(Hold, Forces)> = [],  // every grip that the rising fingers had
}

pub fn Machine.new(built: Cabinet, take prizes: Pile) -> Machine {
  home = built.home.times(cell_size)
  Machine {
    gantry_x: Motor.at_rest(home.x),
    gantry_y: Motor.at_rest(home.y),
    winch: Motor.at_rest(home.z),
    rope: Cable.new(built.shortest_cable, built.swing_half_life_ms),
    swing_x: Swing { position: i32(home.x) },
    swing_y: Swing { position: i32(home.y) },
    at: built.home,
    openings: [built.claw.open; finger_count],
    pile: prizes,
  }
}

// Returns the stick at each tick before the drop, and whether the recording was cut off there.
pub fn read_sticks(built: Cabinet, attempt: Attempt) -> (List<Stick>, Bool) {
  var sticks = List<Stick>(), ms = 0
  for move in attempt.moves {
    ms += move.ms
    sticks.grow_to(ms.ceil_div(space.tick_ms), move.stick)
  }

  limit = built.timer.limit_ticks else return (sticks, false)
  sticks.truncate(limit)
  (sticks, ms > limit * space.tick_ms)
}

// Returns where the gantry coasts to, after as much of the attempt as the timer allows.
pub fn gantry_stop(built: Cabinet, attempt: Attempt) -> Vector {
  var run = Machine.new(built, Pile.new(built))
  for stick in read_sticks(built, attempt).0 { run.step(built, stick) }
  while run.gantry_x.speed != 0 or run.gantry_y.speed != 0 { run.step(built) }
  Vector { x: run.gantry_x.position, y: run.gantry_y.position }
}

// Returns the hold that stops the gantry nearest to a place, which is negative for left or front.
// It tries ever longer ones on the whole machine, until the gantry has run out of rail.
pub fn best_hold_ms(built: Cabinet, axis: Stick, place: Int) -> Int {
  way = if place < 5 * built.home.x { -1 } else { 1 }
  var run = Machine.new(built, Pile.new(built))
  var best = 0, least_miss = (place - 5 * built.home.x).abs() * mm
  loop {
    run.step(built, Stick { x: way * axis.x, y: way * axis.y })
    var gantry = if axis.x == 1 { copy run.gantry_x } else { copy run.gantry_y }
    if gantry.speed == 0 { return best }
    while gantry.speed != 0 { gantry.brake(built.gantry) }
    miss = (gantry.position - place * mm).abs()
    if miss < least_miss { (best, least_miss) = (10 * way * run.ticks, miss) }
  }
}

// Plays a whole attempt in the freshly stocked cabinet.
pub fn play(built: Cabinet, attempt: Attempt) -> Machine {
  var run = Machine.new(built, Pile.new(built))
  (sticks, is_cut_off) = read_sticks(built, attempt)
  for stick in sticks { run.step(built, stick) }
  run.begin_drop(is_cut_off)
  while run.phase is not :finished { run.step(built) }
  run
}

pub fn Machine.begin_drop(edit self, is_cut_off: Bool) {
  require @phase is :aiming

  if is_cut_off { @events.push(:time_up) }
  @phase = :dropping
}

// Runs for one tick. The stick only counts until the button is pressed.
pub fn Machine.step(edit self, built: Cabinet, stick: Stick = Stick {}) {
  @ticks += 1
  if @phase is :opening { @open_fingers(built) }
  @drive_gantry(built, stick)
  upward = @drive_winch(built)
  sideways = @swing(built)
  match @phase {
    :dropping => @lower(built)
    :closing => if @fingers_are_due(built) and not @close_fingers(built) { @phase = :lifting }
    :lifting | :returning | :pausing(_) => @bring_home(built, Pull { upward, sideways })
    :opening => if @pile.hold is none { @at.z = built.home.z }
    :aiming | :finished => {}
  }

  if @pile.hold is not none {
    @weigh(built, Pull { upward, sideways, stretch: @stretch() })
  }

  if not @pile.is_still() { @settle_prizes(built) }
}

fn Machine.drive_gantry(edit self, built: Cabinet, stick: Stick) {
  if @phase is :returning {
    @gantry_x.seek(built.home.x * cell_size, built.gantry)
    @gantry_y.seek(built.home.y * cell_size, built.gantry)
    return
  }

  lean = if @phase is :aiming { stick } else { Stick {} }
  steer(edit @gantry_x, lean.x, built.rail_start.x, built.rail_end.x, built.gantry)
  steer(edit @gantry_y, lean.y, built.rail_start.y, built.rail_end.y, built.gantry)
}

// Runs one of the gantry's motors for a tick. `start` and `end` are the cells where its rail ends.
pub fn steer(edit gantry: Motor, lean: Lean, start: Int, end: Int, limits: Limits) {
  if lean == 0 {
    gantry.brake(limits)
  } else {
    gantry.seek(if lean < 0 { start * cell_size } else { end * cell_size }, limits)
  }
}

// Returns the upward acceleration.
fn Machine.drive_winch(edit self, built: Cabinet) -> Int {
  before = @winch.speed
  if @phase is :dropping { @winch.seek(0, built.winch) }
  if @phase is :lifting { @winch.seek(built.home.z * cell_size, built.winch) }
  @winch.speed - before
}

// Returns the size of the sideways acceleration. The claw doesn't swing while it's resting on
// something to close, and it stops dead at whatever it hits.
fn Machine.swing(edit self, built: Cabinet) -> Int {
  if @phase is :closing { return 0 }
  if @phase is :dropping | :lifting {
    length = built.shortest_cable + built.home.z * cell_size - @winch.position
    @rope = Cable.new(length, built.swing_half_life_ms)
  }

  x: Int = @swing_x.advance(@gantry_x, @rope)
  y: Int = @swing_y.advance(@gantry_y, @rope)
  if not @shift(built, Vector { x: 1 }, space.nearest_cell(@swing_x.position) - @at.x) {
    @swing_x = Swing { position: i32(@at.x * cell_size) }
  }

  if not @shift(built, Vector { y: 1 }, space.nearest_cell(@swing_y.position) - @at.y) {
    @swing_y = Swing { position: i32(@at.y * cell_size) }
  }

  // Only a prize in the claw, or about to be, feels this, so the square root can often be saved.
  if @pile.hold is not none or (@phase is :lifting and @stretch() > 0) {
    (x * x + y * y).isqrt()
  } else {
    0
  }
}

// Moves the claw and what it holds along an axis, a cell at a time. Returns false if it's stopped.
inline fn Machine.shift(edit self, built: Cabinet, axis: Vector, cells: Int) -> Bool {
  for _ in 0..cells.abs() {
    if not @move_one_cell(built, axis.times(cells.sign())) { return false }
  }

  true
}

fn Machine.move_one_cell(edit self, built: Cabinet, step: Vector) -> Bool {
  next = @at.plus(step)
  if not built.is_within_walls(built.claw.bounds.moved(next)) { return false }

  // A claw that a prize has fallen into can still get out sideways.
  if @is_blocked(built, next) and (step.z != 0 or not @is_blocked(built, @at)) { return false }
  if @pile.hold is not none and not @pile.carry(built, step) { return false }
  @at = next
  true
}

// Returns true if the claw would be in something other than what it carries.
fn Machine.is_blocked(self, built: Cabinet, at: Vector) -> Bool {
  if @is_in_the_clear(built, at) { return false }

  for finger, opening in @openings {
    if @pile.blocks(built, built.claw.finger(finger, opening), at) { return true }
  }

  @pile.blocks(built, built.claw.hub, at)
}

// A quick test for the usual case, in which the claw is near nothing that it could touch.
fn Machine.is_in_the_clear(self, built: Cabinet, at: Vector) -> Bool {
  bounds = built.claw.bounds.moved(at)
  not built.is_near_guard(bounds) and not @pile.is_near(bounds)
}

fn Machine.lower(edit self, built: Cabinet) {
  is_free = @shift(built, Vector { z: 1 }, @winch.position.ceil_div(cell_size) - @at.z)
  if is_free and not @winch.rests_at(0) { return }

  // The cable goes slack, and the lift starts from where the claw is.
  @winch = Motor.at_rest(@at.z * cell_size)
  @swing_x.speed = 0
  @swing_y.speed = 0
  @events.push(:touched_down)
  @phase = :closing
}

// Runs the finger motors for a tick, and returns true if they've gone far enough to move a cell.
fn Machine.fingers_are_due(edit self, built: Cabinet) -> Bool {
  @finger_travel += built.finger_speed
  if @finger_travel < cell_size { return false }
  @finger_travel -= cell_size
  true
}

// Each finger stalls by itself, at what it touches. Returns true if any of them moved.
fn Machine.close_fingers(edit self, built: Cabinet) -> Bool {
  var has_moved = false
  for finger in 0..finger_count {
    next = @openings[finger] - 1
    if next >= claw.closed and not @pile.blocks(built, built.claw.finger(finger, next), @at) {
      @openings[finger] = next
      has_moved = true
    }
  }

  has_moved
}

// A prize that the fingers can't hold forces them open as it slides past.
fn Machine.pry_fingers(edit self, built: Cabinet) {
  if @is_in_the_clear(built, @at) { return }
  for finger in 0..finger_count {
    while @openings[finger] < built.claw.open
        and @pile.blocks(built, built.claw.finger(finger, @openings[finger]), @at) {
      @openings[finger] += 1
    }
  }
}

fn Machine.open_fingers(edit self, built: Cabinet) {
  if not @fingers_are_due(built) { return }
  @pile.open_fingers()
  if @pile.is_still() and @pile.hold is none and @openings.all(it => it == built.claw.open) {
    @phase = :finished
  }

  for edit opening in @openings { opening = min(opening + 1, built.claw.open) }
}

fn Machine.bring_home(edit self, built: Cabinet, pull: Pull) {
  while @stretch() > 0 and @rise(built, pull) {}
  if @pile.hold is none and @fingers_are_due(built) { _ = @close_fingers(built) }

  home = built.home.times(cell_size)
  match @phase {
    :lifting if @winch.rests_at(home.z) => {
      if not @has_gripped and @best_miss is some((hold, forces)) {
        @events.push(:too_weak(hold, forces))
      }

      @phase = :returning
    }
    :returning if @gantry_x.rests_at(home.x) and @gantry_y.rests_at(home.y) =>
      @phase = :pausing(built.release_delay_ticks)
    :pausing(left) => @phase = if left > 1 { :pausing(left - 1) } else { :opening }
    else => {}
  }
}

// Returns how many whole cells the claw is behind the winch.
fn Machine.stretch(self) -> Int { @winch.position / cell_size - @at.z }

// Raises the claw by one cell, or returns false if it holds a prize that's snagged.
fn Machine.rise(edit self, built: Cabinet, pull: Pull) -> Bool {
  if not @has_gripped { @try_to_grip(built, pull) }
  if @pile.take_on_riders(built) { @weigh(built, pull) }
  if @pile.hold is none {
    @at.z += 1
    @pry_fingers(built)
    return true
  }

  if not @move_one_cell(built, Vector { z: 1 }) { return false }
  for id, spot in @pile.spots {
    if spot.place.is_carried() { @events.push_unique(:lifted(id)) }
  }

  true
}

// The rising fingers slide along a prize until they reach a place where they can bear it.
fn Machine.try_to_grip(edit self, built: Cabinet, pull: Pull) {
  reach = built.claw.bounds.moved(@at)
  if not @pile.is_near(reach) { return }
  for id in 0..@pile.spots.size {
    spot = @pile.spots[id]
    if spot.place is not :loose(:lying) or not spot.bounds.meets(reach) { continue }
    hold = Hold {
      prize: id,
      grip: grip.feel(built.claw, @openings, built.prize(id), spot.bounds.low.minus(@at)),
    }

    if hold.grip.touching() == 0 or @is_blocked(built, @at) { continue }
    forces = hold.forces(built, pull)
    @tries.push((hold, forces))
    if forces.load <= forces.support {
      @pile.grab(hold)
      @has_gripped = true
      @events.push(:gripped(hold, forces))
      return
    }

    if @best_miss is some((_, best)) and not forces.is_better_than(best) { continue }
    @best_miss = (hold, forces)
  }
}

fn Machine.weigh(edit self, built: Cabinet, pull: Pull) {
  hold = @pile.hold else panic("only a held prize is weighed")
  speeds = List.filled_by(@pile.spots.size, id => Vector {
    x: @swing_x.speed,
    y: @swing_y.speed,
    z: if pull.stretch == 0 and @events.has(:lifted(id)) { @winch.speed } else { 0 },
  })

  forces = @pile.bear(built, pull, speeds) else return
  @events.push(
    if hold.grip.touching() == 0 { :released(hold.prize) } else { :slipped(hold.prize, forces) }
  )
}

// A prize may stop on one that's still falling, so a landing isn't reported until all is still.
fn Machine.settle_prizes(edit self, built: Cabinet) {
  var stopped = List<Int>()
  @pile.settle(built, edit stopped)
  for id in stopped {
    if @pile.spots[id].place is :won { @events.push(:won(id)) } else { @landings.push_unique(id) }
  }

  if @pile.is_still() {
    for id in @landings {
      if @pile.spots[id].place is :loose(_) { @events.push(:landed(id)) }
    }

    @landings.clear()
  }

  if @pile.hold is none { @pry_fingers(built) }
}
