// How the map finishes an attempt once a scout has gripped a prize. It gets the events that
// `Machine.step` would, with less work. No rule is decided here, and `play` and `crowd` use none of
// it.
part of machine

import ./glide { Glide, Parts }
import ./leeway { Leeway }
import ./pile { Tumble }
import ./space { Bounds }

// An attempt at the moment that its rising fingers first bear a prize, which is partway through a
// tick. The gantry is at rest.
pub data Catch {
  gantry: Vector,
  winch: Motor,
  swing_x: Swing,
  swing_y: Swing,
  at: Vector,
  openings: [Int; finger_count],
  finger_travel: Int,
  hold: Hold,
  pull: Pull,
}

// Finishes attempts that have gripped a prize. Neighboring ones often set off the same tumble, so
// it remembers the events that followed some, each with the landings that were yet to be reported.
// A tumble only says how a pile differs from `stocked`, which is why every attempt gets its pile
// from here.
pub type Endings {
  built: read Cabinet,
  stocked: read Pile,
  known: Map<(Tumble, List<Int>), List<Event>>,
}
  claim every method {
    identical(@built, old @built) and identical(@stocked, old @stocked)
  }

pub fn Endings.new(built: Cabinet, stocked: Pile) -> Endings {
  Endings { built, stocked, known: Map() }
}

const remembered_endings = 128

// Returns all the events of an attempt that has gripped a prize, without stepping through the ticks
// in which nothing can happen.
pub fn Endings.events_after(edit self, caught: Catch) -> List<Event> {
  // Every attempt that shares these memories begins with the same pile.
  claim before Machine.after(_, prizes, _) { identical(prizes, old @stocked) }

  built = @built
  var run = Machine.after(built, copy @stocked, caught)
  run.carry_until_dropped(built)

  // An attempt has one grip, and the claw stops nothing from falling, so it no longer matters.
  while not run.pile.is_still() {
    if run.pile.tumble() is some(tumble) { return @finish_tumble(run, tumble) }
    run.let_fall(built)
  }

  run.events
}

fn Endings.finish_tumble(edit self, take run: Machine, take tumble: Tumble) -> List<Event> {
  // The tumble has each prize that isn't as it was stocked, so equal tumbles mean equal piles.
  proved require run.pile.spots.size == @stocked.spots.size
  proved require every id, spot in run.pile.spots {
    spot == @stocked.spots[id] or tumble.spots.has((id, spot))
  }

  built = @built
  if @known.size == remembered_endings { @known.clear() }
  var events = copy run.events
  told = events.size
  events.extend(@known.get_or_insert_by((tumble, copy run.landings), () => {
    while not run.pile.is_still() { run.let_fall(built) }
    copy run.events[told..]
  }))

  events
}

// Takes over an attempt, and finishes its tick. The ticks and events are counted from there.
fn Machine.after(built: Cabinet, take prizes: Pile, caught: Catch) -> Machine {
  claim result.start == prizes.spots
  claim result.has_weighed(built)

  prizes.tidy()
  var run = Machine {
    phase: :lifting,
    gantry_x: Motor.at_rest(caught.gantry.x),
    gantry_y: Motor.at_rest(caught.gantry.y),
    winch: caught.winch,
    rope: Cable.new(built.cable_length(caught.winch), built.swing_half_life_ms),
    swing_x: caught.swing_x,
    swing_y: caught.swing_y,
    at: caught.at,
    openings: caught.openings,
    finger_travel: caught.finger_travel,
    start: proof_only(prizes.spots),
    pile: prizes,
  }

  run.grab(built, caught.hold, caught.hold.forces(built, caught.pull))
  run.finish_tick(built, caught.pull)
  run
}

// Glides wherever there's room, and steps through the other ticks.
fn Machine.carry_until_dropped(edit self, built: Cabinet) {
  var hemmed_in_at: Vector? = none
  while @pile.hold is some(hold) {
    if @at != hemmed_in_at and @phase is not :opening {
      if @leeway(built) is some(room) { _ = @glide(built, room, hold) } else { hemmed_in_at = @at }
    }

    @step(built)
  }
}

// Moves the loose prizes for a tick or more, and leaves the claw behind.
fn Machine.let_fall(edit self, built: Cabinet) {
  @pile.skip_free_fall(built)
  @settle_prizes(built)
}

// Returns how far the loaded claw can go and touch nothing, or none if it has to be stepped.
fn Machine.leeway(self, built: Cabinet) -> Leeway? {
  claim if result is some(room) { @has_room(built, room) }

  if @stretch() > 0 or not @pile.is_still() { return none }

  // A rising claw seldom swings far, and there are fewer prizes to look at nearby.
  var room = Leeway.of(if @phase is :lifting { 4 } else { 64 })
  room.keep_within(built.claw.bounds.moved(@at), built.size)
  if not @pile.make_room_for_load(built, edit room) { return none }
  for finger, opening in @openings {
    if not @pile.make_room(built, built.claw.finger(finger, opening), @at, edit room) {
      return none
    }
  }

  if @pile.make_room(built, built.claw.hub, @at, edit room) { room } else { none }
}

// Returns true if the cable isn't stretched, nothing is falling, and nothing is in the way of the
// claw or its load throughout the leeway.
spec fn Machine.has_room(self, built: Cabinet, room: Leeway) -> Bool {
  @stretch() <= 0
    and @pile.is_still()
    and room.stays_inside(built.claw.bounds.moved(@at), built.size)
    and @pile.has_room_for_load(built, room)
    and @pile.has_room(built, built.claw.hub, @at, room)
    and every finger, opening in @openings {
      @pile.has_room(built, built.claw.finger(finger, opening), @at, room)
    }
}

// Runs through the ticks in which a held prize is only moved. It stops before one that would end
// the phase, leave the room or shake the prize loose. It returns the Glide's trail, for the claims.
fn Machine.glide(edit self, built: Cabinet, room: Leeway, hold: Hold) -> ProofOnly<List<Parts>> {
  proved require @pile.hold == hold and @has_room(built, room)
  claim @pile.hold == hold

  // The trail has every tick that's skipped.
  claim result.size > 0 and result.size == @ticks - old @ticks + 1
  claim result[0] == (old self).parts() and result[result.size - 1] == @parts()

  // In each, the claw stays in its leeway, the motors keep to their limits, and the load is within
  // the support.
  claim every tick in 1..result.size { room.allows(result[tick].cell().minus(old @at)) }
  claim every tick in 1..result.size {
    glide.keeps_to_limits(built, result[tick - 1], result[tick])
  }

  claim every tick in 1..result.size {
    every pull: Pull {
      if glide.is_felt(pull, result[tick - 1], result[tick]) {
        not is_overloaded(built, hold, pull)
      }
    }
  }

  var path = Glide.new(built, @parts(), room.sweep(Bounds.of_cell(@at)), hold.spare_pull(built))
  match @phase {
    :lifting => @ticks += path.lift(@rope)
    :returning => @ticks += path.go_home(@rope)
    :pausing(left) => {
      ticks = path.hang(@rope, left - 1)
      (@ticks, @phase) = (@ticks + ticks, :pausing(left - ticks))
    }
    else => {}
  }

  (now, at) = (path.now, path.now.cell())
  if not @carry(built, at.minus(@at)) { panic("a glide ended inside something") }
  (@gantry_x, @gantry_y, @winch) = (now.gantry_x, now.gantry_y, now.winch)
  (@at, @swing_x, @swing_y) = (at, now.x, now.y)
  path.trail
}

fn Machine.parts(self) -> Parts {
  Parts { gantry_x: @gantry_x, gantry_y: @gantry_y, winch: @winch, x: @swing_x, y: @swing_y }
}
