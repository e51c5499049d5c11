// One attempt, stepped a tick at a time. Each attempt gets a new Machine, which knows nothing of
// earlier ones apart from where they left the prizes.
//
// This file has the rules of a tick, from `Machine.step` on. The map's ways to skip ticks are in
// machine_shortcuts.stet.
part machine_shortcuts

import ./cabinet { Cabinet }
import ./cable { Cable, Swing }
import ./claw { finger_count }
import ./grip { Pull }
import ./miss { Miss, Misses }
import ./motor { Limits, Motor, obeys }
import ./pile { Forces, Hold, Pile, Spot, is_overloaded }
import ./space { Vector, cell_size, tick_ms }

pub type Lean = Int where -1 <= it <= 1
pub data Stick { x: Lean = 0, y: Lean = 0 }

// `pausing` holds the ticks that are left until the fingers open.
pub type Phase =
  | aiming
  | dropping
  | closing
  | lifting
  | returning
  | pausing(Int)
  | opening
  | finished

// An Int is a prize's id.
pub type Event =
  | time_up
  | touched_down
  | gripped(Hold, Forces)
  | too_weak(Hold, Forces)  // in a game, the best grip of a lift in which none held
  | lifted(Int)
  | slipped(Int, Forces)
  | released(Int)
  | landed(Int)
  | won(Int)

pub type Machine {
  pub readonly phase: Phase = :aiming,
  pub readonly ticks: Int = 0,
  pub readonly gantry_x: Motor,
  pub readonly gantry_y: Motor,
  pub readonly winch: Motor,  // its position is the height of the fingertips
  rope: Cable,
  swing_x: Swing,
  swing_y: Swing,
  pub readonly at: Vector,  // the claw's cell
  pub readonly openings: [Int; finger_count],
  finger_travel: Int = 0,  // how far the finger motors are toward their next cell
  has_gripped: Bool = false,
  pub readonly misses: Misses = Misses.new(),
  landings: List<Int> = [],  // those that haven't been reported yet
  pub readonly pile: Pile,
  pub readonly events: List<Event> = [],
  pub readonly start: ProofOnly<List<Spot>>,  // where the attempt found the prizes
}
  // There's one `won` event for each prize that this attempt has won, and none for any other.
  claim @start.size == @pile.spots.size
  claim every id: Int {
    @events.count_of(:won(id)) == Int(is_won(@pile.spots, id)) - Int(is_won(@start, id))
  }

  // A prize has a `lifted` event exactly when the claw has raised it.
  claim every id: Int { @events.has(:lifted(id)) == @pile.raised.has(id) }

  // No prize rises without one, whether it's carried or thrown, and no such event is taken back.
  claim every method {
    every id, spot in old @pile.spots {
      if @pile.spots[id].bounds.low.z > spot.bounds.low.z or (old @events).has(:lifted(id)) {
        @events.has(:lifted(id))
      }
    }
  }

  // Only the prizes that it has disturbed have changed.
  claim every id, spot in @pile.spots { @pile.disturbed.has(id) or spot == @start[id] }
  claim every method { @start == old @start }

  claim @phase is :dropping | :lifting or @winch.speed == 0

  // Only the timer says that the time is up, and only it or the button ends the aiming.
  claim every method except [step, carry_until_dropped, call_time] {
    @events.has(:time_up) == (old @events).has(:time_up)
  }

  claim every method except [step, carry_until_dropped, call_time, press_button] {
    (@phase is :aiming) == (old @phase is :aiming)
  }

  // Other modules can only run the motors a tick at a time.
  claim every pub method except [step] { @motors() == (old self).motors() }

pub spec fn is_won(spots: [Spot], id: Int) -> Bool {
  0 <= id < spots.size and spots[id].place is :won
}

spec fn Machine.motors(self) -> (Motor, Motor, Motor) { (@gantry_x, @gantry_y, @winch) }

// Returns true if each motor that has done its work is at rest where the next attempt starts it.
pub spec fn Machine.is_parking(self, built: Cabinet) -> Bool {
  match @phase {
    :aiming | :dropping | :closing | :lifting => true
    :returning => rests_in(@winch, built.home.z)
    :pausing(_) | :opening | :finished => @is_parked(built)
  }
}

pub spec fn Machine.is_parked(self, built: Cabinet) -> Bool {
  rests_in(@gantry_x, built.home.x)
    and rests_in(@gantry_y, built.home.y)
    and rests_in(@winch, built.home.z)
}

spec fn rests_in(one: Motor, cell: Int) -> Bool {
  one.speed == 0 and one.position == cell * cell_size
}

pub fn Machine.new(built: Cabinet, take prizes: Pile) -> Machine {
  claim result.is_parked(built) and result.phase is :aiming and result.start == prizes.spots
  claim result.ticks == 0 and result.events.is_empty()

  prizes.tidy()
  home = built.home.times(cell_size)
  Machine {
    gantry_x: Motor.at_rest(home.x),
    gantry_y: Motor.at_rest(home.y),
    winch: Motor.at_rest(home.z),
    rope: Cable.new(built.shortest_cable, built.swing_half_life_ms),
    swing_x: Swing.at_rest_in(built.home.x),
    swing_y: Swing.at_rest_in(built.home.y),
    at: built.home,
    openings: [built.claw.open; finger_count],
    start: proof_only(prizes.spots),
    pile: prizes,
  }
}

pub fn Machine.press_button(edit self) {
  require @phase is :aiming

  @phase = :dropping
}

// Runs for one tick. The stick only counts until the button is pressed, or the time is up.
// It's inline because a call at every tick costs `play` and `crowd` about 3%.
pub inline fn Machine.step(edit self, built: Cabinet, stick: Stick = Stick {}) {
  // The fingers never give up a prize before it's time to open them.
  claim if old @phase is not :opening { Pile.open_fingers never called }

  claim @has_weighed(built)
  claim @keeps_unless_overloaded(old @pile.hold)

  // Each weighing uses this cabinet's grip, and the accelerations of this tick.
  claim before Pile.bear(_, weighed_in, pull, _) {
    identical(weighed_in, built)
      and last Machine.drive_winch returned pull.upward
      and last Machine.swing returned pull.sideways
  }

  claim before Machine.weigh(now, _, pull) { pull.stretch == 0 or pull.stretch == now.stretch() }

  // Each motor keeps to its limits, except that the cable goes slack as the claw lands.
  claim obeys(built.gantry, old @gantry_x, @gantry_x)
  claim obeys(built.gantry, old @gantry_y, @gantry_y)
  claim obeys(built.winch, old @winch, @winch) or @has_just_landed(old @phase)
  claim if (old self).is_parking(built) { @is_parking(built) }

  // A player may go on aiming until the limit, and no longer. The stick does nothing after that.
  claim @ticks == old @ticks + 1
  claim (@phase is :aiming) == (old @phase is :aiming and not built.timer.is_late(@ticks * tick_ms))
  claim @events.has(:time_up)
    == ((old @events).has(:time_up) or (old @phase is :aiming and @phase is not :aiming))
  claim before steer(_, lean, _, _, _) {
    lean == 0 or not built.timer.is_late((old @ticks + 1) * tick_ms)
  }

  @ticks += 1
  if @phase is :aiming and not built.timer.allows(@ticks) { @call_time() }
  if @phase is :opening { @open_fingers(built) }
  prove if (old self).is_parking(built) { @is_parking(built) }
  @drive_gantry(built, stick)
  upward = @drive_winch(built)
  sideways = @swing(built)
  @finish_tick(built, Pull { upward, sideways })
}

// A player may press the button at the very limit, so this waits until the next tick begins.
fn Machine.call_time(edit self) {
  @events.push(:time_up)
  @press_button()
}

// The timer's drop begins in a tick that was `aiming` before it.
spec fn Machine.has_just_landed(self, before: Phase) -> Bool {
  before is :aiming | :dropping and @phase is :closing and @winch.speed == 0
}

// A prize that's still held has been weighed, and its load is within its support.
spec fn Machine.has_weighed(self, built: Cabinet) -> Bool {
  if @pile.hold is some(hold) {
    last Pile.bear(_, _, pull, _) returned none
      and pull.stretch == @stretch()
      and not is_overloaded(built, hold, pull)
  }
}

// A prize stays in the claw unless a weighing finds that its load exceeds its support.
spec fn Machine.keeps_unless_overloaded(self, before: Hold?) -> Bool {
  if before is some(hold) {
    @pile.hold?.prize == hold.prize or Pile.bear returned some(_)
  }
}

fn Machine.finish_tick(edit self, built: Cabinet, pull: Pull) {
  claim before Pile.bear(_, weighed_in, felt, _) {
    identical(weighed_in, built) and felt.upward == pull.upward and felt.sideways == pull.sideways
  }

  claim @gantry_x == old @gantry_x and @gantry_y == old @gantry_y and @ticks == old @ticks
  claim @winch == old @winch or @has_just_landed(old @phase)
  claim if (old self).is_parking(built) { @is_parking(built) }
  claim @has_weighed(built)
  claim @keeps_unless_overloaded(old @pile.hold)

  match @phase {
    :dropping => @lower(built)
    :closing => if @fingers_are_due(built) and not @close_fingers(built) { @phase = :lifting }
    :lifting | :returning | :pausing(_) => @bring_home(built, pull)

    // A claw that was snagged until it let go springs up.
    :opening => if @pile.hold is none { @at.z += @stretch() }
    :aiming | :finished => {}
  }

  if @pile.hold is not none { @weigh(built, Pull { ..pull, stretch: @stretch() }) }

  if @pile.is_still() { return }
  @settle_prizes(built)
  if @pile.hold is none { @pry_fingers(built) }
}

fn Machine.drive_gantry(edit self, built: Cabinet, stick: Stick) {
  if @phase is :returning {
    @gantry_x.seek(built.home.x * cell_size, built.gantry)
    @gantry_y.seek(built.home.y * cell_size, built.gantry)
    return
  }

  lean = if @phase is :aiming { stick } else { Stick {} }
  steer(edit @gantry_x, lean.x, built.rail_start.x, built.rail_end.x, built.gantry)
  steer(edit @gantry_y, lean.y, built.rail_start.y, built.rail_end.y, built.gantry)
}

// Runs one of the gantry's motors for a tick. `start` and `end` are the cells where its rail ends.
pub inline fn steer(edit gantry: Motor, lean: Lean, start: Int, end: Int, limits: Limits) {
  if lean == 0 {
    gantry.brake(limits)
  } else {
    gantry.seek(if lean < 0 { start * cell_size } else { end * cell_size }, limits)
  }
}

// Returns the upward acceleration.
fn Machine.drive_winch(edit self, built: Cabinet) -> Int {
  claim result == @winch.speed - old @winch.speed

  before = @winch.speed
  if @phase is :dropping { @winch.seek(0, built.winch) }
  if @phase is :lifting { @winch.seek(built.home.z * cell_size, built.winch) }
  @winch.speed - before
}

// Returns the size of the sideways acceleration. The claw doesn't swing while it's resting on
// something to close, and it stops dead at whatever it hits.
fn Machine.swing(edit self, built: Cabinet) -> Int {
  claim @motors() == (old self).motors() and @phase == old @phase
  claim if (@pile.hold is not none and @phase is not :closing)
      or (@phase is :lifting and @stretch() > 0) {
    grip.is_sideways(
      result,
      (old @swing_x).acceleration(@gantry_x, @rope),
      (old @swing_y).acceleration(@gantry_y, @rope),
    )
  }

  if @phase is :closing { return 0 }
  if @phase is :dropping | :lifting { @rope = @rope.with_length(built.cable_length(@winch)) }

  x: Int = @swing_x.advance(@gantry_x, @rope)
  y: Int = @swing_y.advance(@gantry_y, @rope)
  if not @swing_x.is_in(@at.x)
      and not @shift(built, Vector { x: 1 }, space.nearest_cell(@swing_x.position) - @at.x) {
    @swing_x = Swing.at_rest_in(@at.x)
  }

  if not @swing_y.is_in(@at.y)
      and not @shift(built, Vector { y: 1 }, space.nearest_cell(@swing_y.position) - @at.y) {
    @swing_y = Swing.at_rest_in(@at.y)
  }

  // Only a prize in the claw, or about to be, feels this, so the square root can often be saved.
  if @pile.hold is not none or (@phase is :lifting and @stretch() > 0) {
    (x * x + y * y).isqrt()
  } else {
    0
  }
}

// Moves the claw and what it holds along an axis, a cell at a time. Returns false if it's stopped.
inline fn Machine.shift(edit self, built: Cabinet, axis: Vector, cells: Int) -> Bool {
  claim @pile.hold == old @pile.hold

  for _ in 0..cells.abs() {
    if not @move_one_cell(built, axis.times(cells.sign())) { return false }
  }

  true
}

fn Machine.move_one_cell(edit self, built: Cabinet, step: Vector) -> Bool {
  next = @at.plus(step)
  if not built.is_on_rails(next) { return false }

  // A claw that a prize has fallen into can still get out sideways.
  if @is_blocked(built, next) and (step.z != 0 or not @is_blocked(built, @at)) { return false }
  if @pile.hold is not none and not @carry(built, step) { return false }
  @at = next
  true
}

// Moves the claw's load, or returns false if it would end up in something.
fn Machine.carry(edit self, built: Cabinet, step: Vector) -> Bool {
  claim @pile.hold == old @pile.hold

  known = @pile.raised.size
  if not @pile.carry(built, step) { return false }
  for id in @pile.raised[known..] { @events.push(:lifted(id)) }
  true
}

// Returns true if the claw would be in something other than what it carries.
fn Machine.is_blocked(self, built: Cabinet, at: Vector) -> Bool {
  if @is_in_the_clear(built, at) { return false }

  for finger, opening in @openings {
    if @pile.blocks(built, built.claw.finger(finger, opening), at) { return true }
  }

  @pile.blocks(built, built.claw.hub, at)
}

// A quick test for the usual case, in which the claw is near nothing that it could touch.
fn Machine.is_in_the_clear(self, built: Cabinet, at: Vector) -> Bool {
  bounds = built.claw.bounds.moved(at)
  not built.is_near_guard(bounds) and not @pile.is_near(bounds)
}

fn Machine.lower(edit self, built: Cabinet) {
  proved require @phase is :dropping

  is_free = @shift(built, Vector { z: 1 }, @winch.position.ceil_div(cell_size) - @at.z)
  if is_free and not @winch.rests_at(0) { return }

  // The cable goes slack, and the lift starts from where the claw is.
  @winch = Motor.at_rest(@at.z * cell_size)
  @swing_x.speed = 0
  @swing_y.speed = 0
  @events.push(:touched_down)
  @phase = :closing
}

// Runs the finger motors for a tick, and returns true if they've gone far enough to move a cell.
fn Machine.fingers_are_due(edit self, built: Cabinet) -> Bool {
  @finger_travel += built.finger_speed
  if @finger_travel < cell_size { return false }
  @finger_travel -= cell_size
  true
}

// Each finger stalls by itself, at what it touches. Returns true if any of them moved.
fn Machine.close_fingers(edit self, built: Cabinet) -> Bool {
  var has_moved = false
  for finger in 0..finger_count {
    next = @openings[finger] - 1
    if next >= claw.closed and not @pile.blocks(built, built.claw.finger(finger, next), @at) {
      @openings[finger] = next
      has_moved = true
    }
  }

  has_moved
}

// A prize that the fingers can't hold forces them open as it slides past.
fn Machine.pry_fingers(edit self, built: Cabinet) {
  if @is_in_the_clear(built, @at) { return }
  for finger in 0..finger_count {
    while @openings[finger] < built.claw.open
        and @pile.blocks(built, built.claw.finger(finger, @openings[finger]), @at) {
      @openings[finger] += 1
    }
  }
}

fn Machine.open_fingers(edit self, built: Cabinet) {
  proved require @phase is :opening
  claim @phase is :opening | :finished and @motors() == (old self).motors()

  if not @fingers_are_due(built) { return }
  @pile.open_fingers()
  if @pile.is_still() and @pile.hold is none and @openings.all(it => it == built.claw.open) {
    @phase = :finished
  }

  for edit opening in @openings { opening = min(opening + 1, built.claw.open) }
}

fn Machine.bring_home(edit self, built: Cabinet, pull: Pull) {
  claim @motors() == (old self).motors()
  claim if (old self).is_parking(built) { @is_parking(built) }
  claim @keeps_unless_overloaded(old @pile.hold)

  while @stretch() > 0 and @rise(built, pull) {
    invariant @keeps_unless_overloaded(old @pile.hold)
  }

  if @pile.hold is none and @fingers_are_due(built) { _ = @close_fingers(built) }

  home = built.home.times(cell_size)
  match @phase {
    :lifting if @winch.rests_at(home.z) => {
      if not @has_gripped and @misses.best() is some(best) {
        @events.push(:too_weak(best.hold, best.forces))
      }

      @phase = :returning
    }
    :returning if @gantry_x.rests_at(home.x) and @gantry_y.rests_at(home.y) =>
      @phase = :pausing(built.release_delay_ticks)
    :pausing(left) => @phase = if left > 1 { :pausing(left - 1) } else { :opening }
    else => {}
  }
}

// Returns how many whole cells the claw is behind the winch.
fn Machine.stretch(self) -> Int { @winch.position / cell_size - @at.z }

// Raises the claw by one cell, or returns false if it holds a prize that's snagged.
fn Machine.rise(edit self, built: Cabinet, pull: Pull) -> Bool {
  claim @motors() == (old self).motors() and @phase == old @phase
  claim @keeps_unless_overloaded(old @pile.hold)

  if not @has_gripped { @try_to_grip(built, pull) }
  if @pile.take_on_riders(built) { @weigh(built, pull) }
  if @pile.hold is none {
    @at.z += 1
    @pry_fingers(built)
    return true
  }

  @move_one_cell(built, Vector { z: 1 })
}

// The rising fingers slide along a prize until they reach a place where they can bear it.
fn Machine.try_to_grip(edit self, built: Cabinet, pull: Pull) {
  claim if old @pile.hold is not none { @pile.hold == old @pile.hold }

  reach = built.claw.bounds.moved(@at)
  if not @pile.is_near(reach) { return }
  for id in 0..@pile.spots.size {
    spot = @pile.spots[id]
    if spot.place is not :loose(:lying) or not spot.bounds.meets(reach) { continue }
    hold = Hold {
      prize: id,
      grip: grip.feel(built.claw, @openings, built.prize(id), spot.bounds.low.minus(@at)),
    }

    if hold.grip.touching() == 0 or @is_blocked(built, @at) { continue }
    forces = hold.forces(built, pull)
    if forces.load <= forces.support {
      @grab(built, hold, forces)
      return
    }

    @misses.note(Miss { hold, forces })
  }
}

fn Machine.grab(edit self, built: Cabinet, hold: Hold, forces: Forces) {
  @pile.grab(built, hold)
  @has_gripped = true
  @events.push(:gripped(hold, forces))
}

fn Machine.weigh(edit self, built: Cabinet, pull: Pull) {
  hold = @pile.hold else panic("only a held prize is weighed")
  speed = Vector {
    x: @swing_x.speed,
    y: @swing_y.speed,
    z: if pull.stretch == 0 { @winch.speed } else { 0 },
  }

  forces = @pile.bear(built, pull, speed) else return
  @events.push(
    if hold.grip.touching() == 0 { :released(hold.prize) } else { :slipped(hold.prize, forces) }
  )
}

// A prize may stop on one that's still falling, so a landing isn't reported until all is still.
fn Machine.settle_prizes(edit self, built: Cabinet) {
  var stopped = List<Int>()
  @pile.settle(built, edit stopped)
  note_stops(edit @events, edit @landings, @pile, stopped)
}

fn note_stops(edit events: List<Event>, edit landings: List<Int>, prizes: Pile, stopped: [Int]) {
  claim adds_wins(old events, events, prizes, stopped)
  claim events.has(:time_up) == (old events).has(:time_up)

  for done, id in stopped {
    invariant adds_wins(old events, events, prizes, stopped[..done])

    if prizes.spots[id].place is :won { events.push(:won(id)) } else { landings.push_unique(id) }
  }

  if not prizes.is_still() { return }
  for id in landings {
    if prizes.spots[id].place is :loose(_) { events.push(:landed(id)) }
  }

  landings.clear()
}

// Returns true if the new events have a win for each won prize that stopped, and no lift.
spec fn adds_wins(before: [Event], after: [Event], prizes: Pile, stopped: [Int]) -> Bool {
  every id: Int {
    after.has(:lifted(id)) == before.has(:lifted(id))
      and after.count_of(:won(id))
        == before.count_of(:won(id))
          + if is_won(prizes.spots, id) { stopped.count_of(id) } else { 0 }
  }
}
