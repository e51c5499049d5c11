import random
import ./cabinet_file
import ./shape
import ./toys { ball, ladle, lid }
import ./worlds { Heft, Trap, World }

// With the standard gantry, this stops at x and y, in millimeters.
fn attempt(
  built: Cabinet,
  take prizes: Pile,
  x: Int = 400,
  y: Int = 300,
  wait: Int = 2000,
) -> Machine {
  var run = Machine.new(built, prizes)
  for _ in 0..(x - 100) / 2 { run.step(built, Stick { x: 1 }) }
  for _ in 0..(y - 100) / 2 { run.step(built, Stick { y: 1 }) }
  for _ in 0..wait { run.step(built) }
  run.press_button()
  while run.phase is not :finished { run.step(built) }
  run
}

fn events_of(file: Str, x: Int = 400, y: Int = 300) -> List<Event> {
  built = cabinet_file.parse(file)
  attempt(built, Pile.new(built), x, y).events
}

test "a light ball is carried to the chute and won" {
  expect events_of(ball()) is [:touched_down, :gripped(_, _), :lifted(0), :released(0), :won(0)]
}

test "a claw that misses touches nothing" { expect events_of(ball(), x: 240) == [:touched_down] }

test "the fingers slide off a heavy ball, and leave it where it was" {
  built = cabinet_file.parse(ball(grams: 500))
  run = attempt(built, Pile.new(built))
  expect run.events is [:touched_down, :too_weak(_, forces)] and forces.load > 4905 > forces.support
  expect run.pile.spots == Pile.new(built).spots
}

test "a light prize on top rides along, and is won too" {
  expect events_of(ball() + lid(20))
    is [_, :gripped(_, _), :lifted(0), :lifted(1), :released(0), :won(0), :won(1)]
}

test "a prize that's pinned under a heavy one is gripped but never lifted" {
  expect events_of(ball() + lid(900))
      is [_, :gripped(_, _), :slipped(0, forces), :landed(0), :landed(1)]
    and forces.load > 9400 > forces.support > 0
}

test "two prizes that lock together as they're let go still fall down the chute" {
  // The oar is off balance on the boat's stern, and slides into a slot that fits it exactly.
  boat = "box 60 40 20\nbox 10 40 10 at -25 0 20\nbox 10 40 25 at 20 0 20\nbox 10 40 5 at 15 0 40"
  events = events_of("""
    prize boat\ngrams 30\nfriction 50\nat 400 300\n{boat}
    prize oar\ngrams 5\nfriction 50\nat 390 300\nbox 40 20 10
    """)
  expect events.has(:released(0)) and events.has(:won(0)) and events.has(:won(1))
}

test "a ball that lands in a ladle hanging down the chute isn't won" {
  events = events_of(ball() + ladle())
  expect events is [_, :gripped(_, _), :lifted(0), :released(0), :landed(0)]
}

test "a claw that's snagged until its fingers open rises once it's empty" {
  // The fingers close on a pea that's under the roof of a shelter.
  built = cabinet_file.parse("""
    finger_force 100000
    prize pea\ngrams 5\nfriction 50\nat 400 300\nball 30 30 30
    prize shelter\ngrams 100000\nfriction 0\nat 400 300\ncan 60 60 5 at 0 0 55\nbox 5 5 55 at 0 -25 0
    """)
  run = attempt(built, Pile.new(built))
  expect run.events is [_, :gripped(_, _), :lifted(0), :released(0), :landed(0)]
  expect run.at.z == built.home.z
}

test "a hard stop on the way home shakes a heavy prize loose" {
  jerky = "gantry_acceleration 5000\ngantry_speed 600\ncable_length 100\n"
  built = cabinet_file.parse(jerky + ball(grams: 130))
  var run = Machine.new(built, Pile.new(built))
  for _ in 0..50 { run.step(built, Stick { x: 1 }) }
  for _ in 0..33 { run.step(built, Stick { y: 1 }) }
  for _ in 0..2000 { run.step(built) }
  run.press_button()
  while run.phase is not :finished { run.step(built) }
  expect run.events is [:touched_down, :gripped(_, _), :lifted(0), :slipped(0, _), :landed(0)]
}

test "the grip is the same after any number of wins and losses" (plays: List<Bool>) {
  var file = ball()
  for x in [300, 400, 500] {
    file += "prize at{x}\ngrams 30\nfriction 50\nat {x} 100\nball 60 60 60\n"
  }

  built = cabinet_file.parse(file)
  var prizes = Pile.new(built), wins = 0
  for is_aimed in plays.first_items(6) {
    is_win = is_aimed and wins < 3
    run = if is_win {
      attempt(built, prizes, 300 + 100 * wins, 100)
    } else {
      attempt(built, prizes, 100, 400)
    }

    expect run.events.any(event => event is :won(_)) == is_win
    wins += Int(is_win)
    prizes = run.pile
  }

  expect attempt(built, prizes).events == attempt(built, Pile.new(built)).events
}

type FingerSpeed = Int where 10 <= it <= 500

test "the fingers close and open at their speed, to within a cell" (speed: FingerSpeed) {
  built = cabinet_file.parse("finger_speed {speed}\n" + ball())
  var run = Machine.new(built, Pile.new(built))
  run.press_button()
  for phase in [Phase.closing, Phase.opening] {
    while run.phase != phase { run.step(built) }
    (start, openings) = (run.ticks, copy run.openings)
    while run.phase == phase {
      run.step(built)
      driven_mm = speed * (run.ticks - start) / 100
      for finger, opening in run.openings {
        expect (5 * (opening - openings[finger]).abs() - min(driven_mm, 75)).abs() <= 5
      }
    }
  }
}

// The rest of this file watches whole attempts for a broken rule, at every tick.

type Wait = Int where 0 <= it <= 100
type AimError = Int where -25 <= it <= 25

// An attempt at one of the prizes, which is off by x and y millimeters.
data Aim { target: u8, x: AimError, y: AimError, wait: Wait }
type Aims = List<Aim> where 1 <= it.size <= 3

fn expect_within_limits(before: Motor, after: Motor, limits: Limits) {
  expect after.speed.abs() <= limits.speed
  expect (after.speed - before.speed).abs() <= limits.acceleration
  expect after.position == before.position + after.speed
}

fn expect_apart(built: Cabinet, prizes: Pile) {
  for id, spot in prizes.spots {
    if spot.place is :won { continue }
    expect not built.blocks(built.prize(id).shape, spot.bounds.low)
    for other, earlier in prizes.spots[..id] {
      expect earlier.place is :won
        or not built.prize(id).shape
          .meets(spot.bounds.low, built.prize(other).shape, earlier.bounds.low)
    }
  }
}

// Nothing is left in the claw or in the air: the cabinet holds up each prize, or one that does.
fn expect_grounded(built: Cabinet, prizes: Pile) {
  var grounded = List<Int>()
  for _ in prizes.spots {
    for id, spot in prizes.spots {
      if spot.place != :loose(:lying) or grounded.has(id) { continue }
      (body, below) = (built.prize(id).shape, spot.bounds.low.raised(-1))
      is_on_prize = grounded.any(
        under => body.meets(below, built.prize(under).shape, prizes.spots[under].bounds.low)
      )
      if is_on_prize or built.blocks(body, below) { grounded.push(id) }
    }
  }

  for id, spot in prizes.spots { expect spot.place is :won or grounded.has(id) }
}

// Nothing that's still in the cabinet or its chute could stop a prize that has just been won.
fn expect_way_out(built: Cabinet, prizes: Pile, winner: Int) {
  (body, at) = (built.prize(winner).shape, prizes.spots[winner].bounds.low)
  for fallen in 1..=shape.max_cells_across {
    expect not built.blocks(body, at.raised(-fallen))
    for id, spot in prizes.spots {
      expect spot.bounds.high.z * space.cell_mm <= -100
        or not body.meets(at.raised(-fallen), built.prize(id).shape, spot.bounds.low)
    }
  }
}

fn Machine.checked_step(edit self, built: Cabinet, stick: Stick = Stick {}) {
  before = copy self
  @step(built, stick)
  news = @events[before.events.size..]
  expect_within_limits(before.gantry_x, @gantry_x, built.gantry)
  expect_within_limits(before.gantry_y, @gantry_y, built.gantry)
  if not news.has(:touched_down) { expect_within_limits(before.winch, @winch, built.winch) }
  expect built.is_within_walls(built.claw.bounds.moved(@at)) and 0 <= @at.z <= built.home.z
  if @pile.spots != before.pile.spots { expect_apart(built, @pile) }

  // An empty claw keeps up with the winch, whatever is in its way.
  if before.pile.hold is none and not news.any(event => event is :gripped(_, _)) {
    expect (@at.z * cell_size - @winch.position).abs() < cell_size
  }

  // A prize that's held really is in the fingers that are said to bear it.
  if @pile.hold is some(hold) and @at != before.at {
    offset = @pile.spots[hold.prize].bounds.low.minus(@at)
    expect grip.feel(built.claw, @openings, built.prize(hold.prize), offset) == hold.grip
    expect hold.grip.touching() >= 2
  }

  if before.pile.hold is some(hold) and @pile.hold is none {
    support = hold.forces(built, Pull {}).support
    expect (before.phase is :opening and news.has(:released(hold.prize)))
      or news.any(
        event => event is :slipped(_, forces)
          and forces.load > support
          and forces.support == support
      )
  }

  for id, spot in @pile.spots {
    is_new_win = spot.place is :won and before.pile.spots[id].place is not :won
    expect news.count(event => event == :won(id)) == Int(is_new_win)
    if is_new_win { expect_way_out(built, @pile, id) }

    // No prize goes up unreported, even by being thrown. One may slip as soon as it's lifted.
    has_risen = spot.bounds.low.z > before.pile.spots[id].bounds.low.z
    if has_risen { expect @events.count(event => event == :lifted(id)) == 1 }
    if spot.place is :loose(:falling(fall)) and fall.speed.z > 0 { expect @events.has(:lifted(id)) }
    if news.has(:lifted(id)) { expect has_risen or @pile.hold is none }
  }
}

// Sends a copy gliding ahead, as the map would. The checked steps have to catch up with it exactly.
fn Machine.check_glide(self, built: Cabinet, edit ahead: Machine?) {
  // The map only drops from a gantry that's at rest.
  is_coasting = @phase is :lifting and (@gantry_x.speed != 0 or @gantry_y.speed != 0)
  if ahead is none
      and not is_coasting
      and @pile.hold is some(hold)
      and @leeway(built) is some(room) {
    var glided = copy self
    _ = glided.glide(built, room, hold)
    ahead = glided
  }

  if ahead is some(glided) and glided.ticks == @ticks {
    expect glided.parts() == @parts() and glided.at == @at and glided.phase == @phase
    expect glided.openings == @openings and glided.finger_travel == @finger_travel
    expect glided.pile.spots == @pile.spots and glided.pile.hold == @pile.hold
    expect glided.events == @events and glided.landings == @landings
    ahead = none
  }
}

// Returns the machine at the end of the attempt.
fn checked_attempt(built: Cabinet, take prizes: Pile, aim: Aim) -> Machine {
  var run = Machine.new(built, prizes)
  target = run.pile.spots.get(Int(aim.target) % max(run.pile.spots.size, 1))?.bounds
  middle = (target.map(it => it.low.plus(it.high)) else Vector {}).times(cell_size / 2)
  coast = 12  // how far the standard gantry goes after the stick is let go, in millimeters
  for _ in 0..4000 {
    stick = Stick {
      x: Int(run.gantry_x.position < middle.x + (aim.x - coast) * space.mm),
      y: Int(run.gantry_y.position < middle.y + (aim.y - coast) * space.mm),
    }

    if stick == Stick {} { break }
    run.checked_step(built, stick)
  }

  for _ in 0..aim.wait { run.checked_step(built) }
  run.press_button()
  var glided: Machine? = none
  while run.phase is not :finished {
    run.checked_step(built)
    run.check_glide(built, edit glided)
    expect run.ticks < 60_000
  }

  expect glided is none
  expect_grounded(built, run.pile)
  run
}

test "no attempt breaks a rule" (world: World, aims: Aims) {
  set_time_limit(300s)
  built = world.build()
  var prizes = Pile.new(built)
  for aim in aims { prizes = checked_attempt(built, prizes, aim).pile }
}

test "no attempt in an odd cabinet breaks a rule" (seed: u32, aims: Aims) {
  set_time_limit(300s)
  built = worlds.odd(seed)
  var prizes = Pile.new(built)
  expect_apart(built, prizes)
  for aim in aims { prizes = checked_attempt(built, prizes, aim).pile }
}

test "no attempt breaks a rule when prizes trap each other" (trap: Trap, aims: Aims) {
  set_time_limit(300s)
  built = trap.build()
  var prizes = Pile.new(built)
  for aim in aims { prizes = checked_attempt(built, prizes, aim).pile }
}

test "a ladle in the chute lets some prizes through and catches others, within the rules" {
  set_time_limit(300s)
  var wins = 0, catches = 0
  for seed in 0..60 {
    built = Trap.plugged(u32(seed)).build()
    var prizes = Pile.new(built)
    for target in reverse 1..built.stock.size {
      prizes =
        checked_attempt(built, prizes, Aim { target: u8(target), x: 0, y: 0, wait: 100 }).pile
    }

    wins += prizes.spots.count(spot => spot.place is :won)
    catches += prizes.spots.count(spot => spot.place is :loose(_) and spot.bounds.high.z <= -20)
  }

  expect wins >= 10 and catches >= 10
}

test "with a fast winch, stacks that slip keep to the rules, whether or not they were lifted" {
  set_time_limit(300s)
  var slips = List<Bool>()
  for seed in 0..200 {
    built = Trap.perched(u32(seed)).build()
    aim = Aim { target: 1, x: seed % 21 - 10, y: seed % 23 - 11, wait: 100 }
    events = checked_attempt(built, Pile.new(built), aim).events
    if events.any(event => event is :slipped(_, _)) { slips.push(events.has(:lifted(1))) }
  }

  expect slips.count(was_lifted => was_lifted) >= 10
  expect slips.count(was_lifted => not was_lifted) >= 10
}

// Generated values lean toward extremes, where little is won. These are spread evenly.
test "a busy evening breaks no rule, and has every kind of event" {
  set_time_limit(300s)
  var rng = random.new(1), events = List<Event>()
  for _ in 0..150 {
    built = World { tweaks: [], toys: worlds.scatter(edit rng, 5, Heft.all) }.build()
    var prizes = Pile.new(built)
    for target in 0..6 {
      aim = Aim {
        target: u8(target),
        x: rng.below(31) - 15,
        y: rng.below(31) - 15,
        wait: rng.below(101),
      }

      run = checked_attempt(built, prizes, aim)
      events.extend(run.events)
      prizes = run.pile
    }
  }

  expect events.count(event => event is :won(_)) >= 20
  expect events.count(event => event is :slipped(_, _)) >= 20
  expect events.count(event => event is :too_weak(_, _)) >= 20
}
