// The steps of a scout's lift. Each does what a Machine does in that part of a tick, on masks of
// finger openings. Those that run at every tick are inline, since this is the map's busiest loop.
part of scout

// One bit for each finger's opening.
type Pose = [Openings; finger_count]

// An empty claw on its way up. `here` is what its fingers would be in, in its own cell.
data Ascent {
  x: Axis,
  y: Axis,
  z: u16,
  here: Contacts,
  pose: Pose,
  finger_travel: Int,
  winch: Motor,
  rope: Cable,
}

// One tick's accelerations. Most ticks try no grip, and so can save a Pull's square root.
data Jolt { x: i32, y: i32, upward: Int }

fn Jolt.pull(self) -> Pull {
  Pull { upward: @upward, sideways: (Int(@x) * @x + Int(@y) * @y).isqrt() }
}

// Closes the fingers of a scout that has touched down, which stops its swing.
inline fn Ascent.new(landed: Scout, chart: Chart, edit fingers: Feeler) -> Ascent {
  var x = copy landed.x, y = copy landed.y
  (x.swing.speed, y.swing.speed) = (0, 0)
  here = fingers.contacts(x.cell, y.cell, landed.z)
  (pose, finger_travel) = close(chart.built, here)
  winch = Motor.at_rest(Int(landed.z) * cell_size)
  rope = chart.rope.with_length(chart.built.cable_length(winch))
  Ascent { x, y, z: landed.z, here, pose, finger_travel, winch, rope }
}

// Winds the cable in for a tick, and lets the claw swing on it.
inline fn Ascent.swing(edit self, chart: Chart, edit fingers: Feeler) -> Jolt {
  built = chart.built
  (start, end, before) = (built.rail_start, built.rail_end, @winch.speed)
  @winch.seek(built.home.z * cell_size, built.winch)
  @rope = chart.rope.with_length(built.cable_length(@winch))
  x = @x.advance(
    @rope,
    start.x,
    end.x,
    next => enter(edit @here, fingers.contacts(next, @y.cell, @z), @pose),
  )
  y = @y.advance(
    @rope,
    start.y,
    end.y,
    next => enter(edit @here, fingers.contacts(@x.cell, next, @z), @pose),
  )
  Jolt { x, y, upward: @winch.speed - before }
}

inline fn Ascent.is_behind_winch(self) -> Bool { @winch.position >= (Int(@z) + 1) * cell_size }

inline fn Ascent.could_grip(self, above: Contacts) -> Bool {
  touching(@here, above, @pose) >= 2 and not is_blocked(@here, @pose)
}

// Adds the grips in this cell to the lift, and returns true if one of them bears its prize.
fn Ascent.try_to_grip(
  self,
  built: Cabinet,
  edit fingers: Feeler,
  jolt: Jolt,
  edit lift: Lift,
) -> Bool {
  (at, pull) = (Vector { x: @x.cell, y: @y.cell, z: @z }, jolt.pull())
  openings = for_each_finger(finger => @pose[finger].trailing_zeros())
  hold = fingers.find_hold(at, openings, it => lift.try_hold(built, it, pull)) else return false
  lift.caught = Catch {
    gantry: Vector { x: @x.gantry, y: @y.gantry },
    swing_x: @x.swing,
    swing_y: @y.swing,
    at,
    winch: @winch,
    openings,
    finger_travel: @finger_travel,
    hold,
    pull,
  }

  true
}

// Returns true if the hold bears its load. If not, it may become its prize's best miss.
fn Lift.try_hold(edit self, built: Cabinet, hold: Hold, pull: Pull) -> Bool {
  forces = hold.forces(built, pull)
  if forces.load <= forces.support { return true }
  @misses.note(Miss { hold, forces })
  false
}

// Goes up a cell, where whatever is in the fingers' way pries them open.
inline fn Ascent.rise(edit self, built: Cabinet, above: Contacts) {
  widest = u32(1) << built.claw.open
  (@z, @here) = (@z + 1, copy above)
  for finger, edit bit in @pose { bit = pried(bit, @here[finger] & ~widest) }
}

// Runs the finger motors for a tick. Each finger that's free closes by a cell when it's due to.
inline fn Ascent.close_fingers(edit self, built: Cabinet) {
  @finger_travel += built.finger_speed
  if @finger_travel < cell_size { return }
  @finger_travel -= cell_size
  for finger, edit bit in @pose { bit >>= Int((bit >> 1) & (@here[finger] | hub) == 0) }
}

// Moves sideways, unless that's blocked. A claw that's already in something can go anywhere.
inline fn enter(edit here: Contacts, there: Contacts, pose: Pose) -> Bool {
  if is_blocked(there, pose) and not is_blocked(here, pose) { return false }
  here = there
  true
}

// Returns the pose in which the fingers stall, and how far their motors are toward the next cell.
fn close(built: Cabinet, contacts: Contacts) -> (Pose, Int) {
  narrower = (u32(1) << built.claw.open) - 1
  openings = for_each_finger(finger => ((contacts[finger] | hub) & narrower).bit_width())
  travel = (built.claw.open + 1 - min(min(openings[0], openings[1]), openings[2])) * cell_size
  (
    for_each_finger(finger => u32(1) << openings[finger]),
    travel.round_up(built.finger_speed) - travel,
  )
}

// Returns the first opening from this one that's free. The sum's carry finds it.
inline fn pried(bit: Openings, blocked: Openings) -> Openings { (blocked + bit) & ~blocked }

inline fn is_blocked(contacts: Contacts, pose: Pose) -> Bool {
  (contacts[0] & (pose[0] | hub)) | (contacts[1] & pose[1]) | (contacts[2] & pose[2]) != 0
}

// Returns how many fingers something keeps from closing or from rising.
inline fn touching(here: Contacts, above: Contacts, pose: Pose) -> Int {
  var count = 0
  for finger, bit in pose {
    count += Int((here[finger] & ~hub & (bit >> 1)) | (above[finger] & bit) != 0)
  }

  count
}
