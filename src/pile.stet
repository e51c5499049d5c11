// Where every prize is. This is all that one attempt passes on to the next.
import ./cabinet { Cabinet, chute_depth }
import ./falling { Fall, Motion }
import ./grip { Grip, Pull }
import ./leeway { Leeway }
import ./locator { Locator }
import ./shape { Shape }
import ./space { Bounds, Vector }

// A prize is `riding` if it's on top of the held one, or of another rider, and goes along with it.
pub type Place = loose(Motion) | held | riding | won

pub fn Place.is_carried(self) -> Bool { self is :held | :riding }

// A prize that's won keeps the bounds that it had as it left the chute.
pub data Spot { bounds: Bounds, place: Place }

pub data Hold { prize: Int, grip: Grip, rider_grams: Size = 0 }

// In millinewtons.
pub data Forces { load: Int, support: Int }

// Compares the shares of their loads that two grips can bear.
pub fn Forces.is_better_than(self, other: Forces) -> Bool {
  @support * other.load > other.support * @load
}

// All that sets a pile apart from others that have only been disturbed since the same `tidy`.
pub data Tumble { spots: List<(Int, Spot)>, stirred: Bounds }

// A prize's id is its position in `spots`, and in the cabinet's stock.
pub type Pile {
  pub readonly spots: List<Spot>,
  pub readonly hold: Hold?,
  stirred: Bounds?,  // holds each place where a prize has moved since the last `settle`
  ceiling: Int,      // no loose prize reaches above this
  chute_width: Int,
  locator: Locator,

  // The prizes that were carried since the last `tidy`, and all that rested on them, in order. The
  // others only rest on one another and the cabinet, so they can't move.
  pub readonly disturbed: List<Int> = [],

  // The prizes that have gone up while they were carried, since the last `tidy`, in that order.
  pub readonly raised: List<Int> = [],
}
  // The claw holds just the prize that's marked as held.
  claim every id in 0..@spots.size { (@spots[id].place is :held) == is_holding(@hold, id) }
  claim if @hold is some(hold) { 0 <= hold.prize < @spots.size }
  claim if @hold is none {
    every spot in @spots { spot.place is not :riding }
  }

  // A prize that's won is wholly inside the chute's opening, and 100 mm or more below the floor.
  claim every spot in @spots {
    if spot.place is :won {
      spot.bounds.high.z * space.cell_mm <= -100
        and spot.bounds.low.x >= 0
        and spot.bounds.high.x <= @chute_width
        and spot.bounds.low.y >= 0
        and spot.bounds.high.y <= @chute_width
    }
  }

  // The shortcuts to the prizes are never out of date.
  claim every spot in @spots {
    if spot.place is :loose(_) { spot.bounds.high.z <= @ceiling }
  }
  claim every id, spot in @spots {
    spot.place is :won or @locator.is_roaming(id) or @locator.has_filed(id, spot.bounds)
  }

  claim every id, spot in @spots {
    if spot.place.is_carried() { @disturbed.has(id) }
  }
  claim every id in @disturbed { 0 <= id < @spots.size and @locator.is_roaming(id) }

  claim every id in @disturbed { @disturbed.count_of(id) == 1 }

  // Only a prize that's disturbed can change.
  claim every method except [tidy] {
    every id, spot in old @spots {
      @disturbed.has(id) or (@spots[id] == spot and not (old @disturbed).has(id))
    }
  }

  // Only `carry` moves a prize that's carried.
  claim every method except [carry] {
    every id, spot in old @spots {
      if spot.place.is_carried() { @spots[id].bounds == spot.bounds }
    }
  }

  claim every method { @chute_width == old @chute_width }

  // No prize appears or disappears, and one that's won stays won.
  claim every method { @spots.size == old @spots.size }
  claim every method {
    every id in 0..@spots.size {
      if (old @spots)[id].place is :won { @spots[id].place is :won }
    }
  }

  claim every method except [settle] {
    every id, spot in old @spots { (@spots[id].place is :won) == (spot.place is :won) }
  }

  claim every method except [tidy, carry] { @raised == old @raised }

  // No prize goes up, or has any upward speed, unless the claw has raised it.
  claim every method {
    every id, spot in old @spots {
      if @spots[id].bounds.low.z > spot.bounds.low.z { @raised.has(id) }
    }
  }

  claim every id, spot in @spots {
    if spot.place is :loose(motion) and motion.is_upward() {
      @raised.has(id) and @disturbed.has(id)
    }
  }

  // A grip neither weakens nor tightens until the fingers open.
  claim every method except [open_fingers] {
    if old @hold is some(before) and @hold is some(after) { after.grip == before.grip }
  }

  // Only `bear` can take a prize from the claw.
  claim every method except [bear] {
    if old @hold is some(hold) { is_holding(@hold, hold.prize) }
  }

spec fn is_holding(hold: Hold?, id: Int) -> Bool { hold is some(it) and it.prize == id }

pub fn Pile.new(built: Cabinet) -> Pile {
  claim result.spots.size == built.stock.size and result.chute_width == built.chute_width
  claim every spot in result.spots { spot.place == :loose(:lying) }

  spots = built.stock.map(stocked => Spot { bounds: stocked.bounds(), place: :loose(:lying) })

  ceiling = spots.map(spot => spot.bounds.high.z).max() else 0
  var filed = Locator.new(spots.size)
  for id, spot in spots { filed.file(id, spot.bounds) }
  Pile { spots, hold: none, stirred: none, ceiling, chute_width: built.chute_width, locator: filed }
}

// Notes where the prizes have come to rest, so that later attempts can pass over them again.
pub fn Pile.tidy(edit self) {
  require @is_still(), @hold is none
  require @disturbed.all(id => @spots[id].place is not :loose(:falling(_)))
  claim @spots == old @spots and @raised.is_empty()

  @raised.clear()
  if @disturbed.is_empty() { return }
  @ceiling = @spots.map(spot => spot.bounds.high.z).max() else 0
  for id in @disturbed {
    @locator.file(id, if @spots[id].place is :won { none } else { @spots[id].bounds })
  }

  @disturbed.clear()
}

// Returns true if no loose prize is moving, or has had what's under it moved.
pub fn Pile.is_still(self) -> Bool { @stirred is none }

fn stir(edit stirred: Bounds?, place: Bounds) { stirred = place.around(stirred else place) }

// Returns true if the shape would be in the cabinet's structure, or in a prize that isn't carried.
pub fn Pile.blocks(self, built: Cabinet, shape: Shape, at: Vector) -> Bool {
  claim result
    == (built.blocks(shape, at) or any id, spot in @spots {
      spot.place is :loose(_)
        and spot.bounds.meets(shape.bounds.moved(at))
        and shape.meets(at, built.prize(id).shape, spot.bounds.low)
    })

  built.blocks(shape, at) or @prize_in_the_way(built, shape, at, id => @is_loose(id)) is not none
}

// Returns true if these bounds meet those of a loose prize.
pub fn Pile.is_near(self, bounds: Bounds) -> Bool {
  claim result == any spot in @spots { spot.place is :loose(_) and spot.bounds.meets(bounds) }

  bounds.low.z < @ceiling and @find_near(bounds, id => @is_loose(id)) is not none
}

// Shrinks the leeway so that `blocks` is false for the shape throughout it, or returns false if the
// shape would be blocked just by rising.
pub fn Pile.make_room(self, built: Cabinet, shape: Shape, at: Vector, edit room: Leeway) -> Bool {
  claim room.is_within(old room)
  claim if result { @has_room(built, shape, at, room) }

  box = shape.bounds.moved(at)
  room.keep_within(box, built.size)
  if box.low.z < built.guard_height {
    for solid in built.solids {
      if not room.avoid(box, solid) and shape.meets_box(at, solid) { return false }
    }
  }

  if box.low.z >= @ceiling { return true }
  while @find_near(room.sweep(box), id => @is_loose(id)) is some(near) {
    if room.avoid(box, @spots[near].bounds) { continue }
    return @find_near(
      room.sweep(box),
      id => @is_loose(id) and shape.rises_into(at, built.prize(id).shape, @spots[id].bounds.low),
    ) is none
  }

  true
}

// Returns true if the shape's box stays inside the walls throughout the leeway, and out of every
// solid and loose prize. Boxes may meet if it only goes straight up, and its masks say that it can.
pub spec fn Pile.has_room(self, built: Cabinet, shape: Shape, at: Vector, room: Leeway) -> Bool {
  box = shape.bounds.moved(at)
  room.stays_inside(box, built.size)
    and every solid in built.solids {
      not room.reaches(box, solid) or (room.is_straight_up() and not shape.meets_box(at, solid))
    }
    and every id, spot in @spots {
      if spot.place is :loose(_) and room.reaches(box, spot.bounds) {
        room.is_straight_up() and not shape.rises_into(at, built.prize(id).shape, spot.bounds.low)
      }
    }
}

pub spec fn Pile.has_room_for_load(self, built: Cabinet, room: Leeway) -> Bool {
  every id, spot in @spots {
    if spot.place.is_carried() {
      @has_room(built, built.prize(id).shape, spot.bounds.low, room)
    }
  }
}

// Shrinks the leeway for each prize that's carried, as `make_room` does for one shape. Returns
// false if one would be blocked just by rising.
pub fn Pile.make_room_for_load(self, built: Cabinet, edit room: Leeway) -> Bool {
  claim room.is_within(old room)
  claim if result { @has_room_for_load(built, room) }

  for done, id in @disturbed {
    invariant room.is_within(old room)
    invariant every other in @disturbed[..done] {
      if @spots[other].place.is_carried() {
        @has_room(built, built.prize(other).shape, @spots[other].bounds.low, room)
      }
    }

    if @spots[id].place.is_carried()
        and not @make_room(built, built.prize(id).shape, @spots[id].bounds.low, edit room) {
      return false
    }
  }

  true
}

inline fn Pile.is_loose(self, id: Int) -> Bool { @spots[id].place is :loose(_) }

// Returns the first prize that's wanted, of those whose bounds meet these.
pub inline fn Pile.find_near(self, bounds: Bounds, is_wanted: fn(Int) -> Bool) -> Int? {
  claim if result is some(id) {
    0 <= id < @spots.size and @spots[id].bounds.meets(bounds) and is_wanted(id)
  }

  claim if result is none {
    every id, spot in @spots {
      spot.place is :won or not spot.bounds.meets(bounds) or not is_wanted(id)
    }
  }

  prove every id, spot in @spots {
    if spot.place is not :won and spot.bounds.meets(bounds) { @locator.offers(id, bounds) }
  } by {
    locator.offers_all_that_meet(@locator, id, spot.bounds, bounds)
  }

  @locator.find(bounds, id => @spots[id].bounds.meets(bounds) and is_wanted(id))
}

// `is_solid` says which prizes count, by their ids.
inline fn Pile.prize_in_the_way(
  self,
  built: Cabinet,
  shape: Shape,
  at: Vector,
  is_solid: fn(Int) -> Bool,
) -> Int? {
  @find_near(
    shape.bounds.moved(at),
    id => is_solid(id) and shape.meets(at, built.prize(id).shape, @spots[id].bounds.low),
  )
}

pub fn Pile.grab(edit self, built: Cabinet, hold: Hold) {
  require @hold is none, 0 <= hold.prize < @spots.size, @spots[hold.prize].place is :loose(:lying)
  claim @hold == hold

  for id in @stack_on(built, hold.prize) { @disturb(id) }
  @spots[hold.prize].place = :held
  @hold = hold
}

fn Pile.disturb(edit self, id: Int) {
  require 0 <= id < @spots.size
  claim every other: Int {
    @disturbed.has(other) == (other == id or (old @disturbed).has(other))
  }

  if @disturbed.has(id) { return }
  @disturbed.insert(@disturbed.count(other => other < id), id)
  @locator.let_roam(id)
}

// Returns a prize, and all the loose ones that it would push up if it rose.
fn Pile.stack_on(self, built: Cabinet, bottom: Int) -> List<Int> {
  claim result.has(bottom)

  var stack: List<Int> = [bottom], next = 0
  while next < stack.size {
    (shape, at) = (built.prize(stack[next]).shape, @spots[stack[next]].bounds.low.raised(1))
    above = @prize_in_the_way(built, shape, at, id => @is_loose(id) and not stack.has(id))
    if above is some(id) { stack.push(id) } else { next += 1 }
  }

  stack
}

// Makes a rider of each prize that would be pushed up if the held one rose. Returns true if there
// are new ones.
pub fn Pile.take_on_riders(edit self, built: Cabinet) -> Bool {
  claim if old @hold is some(before) { @hold is some(after) and after.grip == before.grip }

  hold = @hold else return false
  var grams = hold.rider_grams
  while @next_rider(built) is some(id) {
    @disturb(id)
    @spots[id].place = :riding
    grams += built.prize(id).grams
  }

  @hold = Hold { ..hold, rider_grams: grams }
  grams != hold.rider_grams
}

fn Pile.next_rider(self, built: Cabinet) -> Int? {
  claim if result is some(id) { 0 <= id < @spots.size and @spots[id].place is :loose(_) }

  for carrier in @disturbed {
    if not @spots[carrier].place.is_carried() { continue }
    (shape, at) = (built.prize(carrier).shape, @spots[carrier].bounds.low.raised(1))
    if @prize_in_the_way(built, shape, at, id => @is_loose(id)) is some(id) { return id }
  }

  none
}

// Moves the held prize and its riders, or returns false if one would end up in something. This is
// the only way that they move.
pub fn Pile.carry(edit self, built: Cabinet, step: Vector) -> Bool {
  claim @hold == old @hold
  claim result == every id, spot in old @spots {
    if spot.place.is_carried() {
      not (old self).blocks(built, built.prize(id).shape, spot.bounds.low.plus(step))
    }
  }

  // A prize joins the end of `raised` exactly when it ends up higher than it was.
  claim @raised.size >= old @raised.size and @raised[..old @raised.size] == old @raised
  claim every id: Int {
    @raised.has(id)
      == ((old @raised).has(id)
        or (0 <= id < @spots.size and @spots[id].bounds.low.z > (old @spots)[id].bounds.low.z))
  }

  // They all go by that step or none does, and nothing else moves.
  claim every id, spot in old @spots {
    @spots[id].place == spot.place
      and @spots[id].bounds
        == if result and spot.place.is_carried() { spot.bounds.moved(step) } else { spot.bounds }
  }

  for id in @disturbed {
    spot = @spots[id]
    if spot.place.is_carried()
        and @blocks(built, built.prize(id).shape, spot.bounds.low.plus(step)) {
      return false
    }
  }

  if step.z > 0 {
    for done, id in @disturbed {
      invariant every other: Int {
        @raised.has(other)
          == ((old @raised).has(other)
            or (@disturbed[..done].has(other) and @spots[other].place.is_carried()))
      }

      if @spots[id].place.is_carried() { @raised.push_unique(id) }
    }
  }

  may_leave_one_behind = @disturbed.any(id => @is_loose(id))
  for done, id in @disturbed {
    invariant every other, before in old @spots {
      @spots[other].place == before.place
        and @spots[other].bounds
          == if before.place.is_carried() and @disturbed[..done].has(other) {
            before.bounds.moved(step)
          } else {
            before.bounds
          }
    }

    prove not @disturbed[..done].has(id)
    edit spot = @spots[id]
    if not spot.place.is_carried() { continue }
    if may_leave_one_behind and spot.bounds.low.z < @ceiling { stir(edit @stirred, spot.bounds) }
    spot.bounds = spot.bounds.moved(step)
  }

  true
}

// The fingers leave the held prize, which falls at the next `bear`.
pub fn Pile.open_fingers(edit self) {
  claim if @hold is some(hold) { hold.grip.touching() == 0 }

  if @hold is some(hold) { @hold = Hold { ..hold, grip: grip.no_contact } }
}

// Weighs the held prize against its grip. If it slips, this returns the forces that made it slip.
// It and its riders then fall with the claw's speed, which only throws up those that it has raised.
pub fn Pile.bear(edit self, built: Cabinet, pull: Pull, speed: Vector) -> Forces? {
  claim if old @hold is some(hold) {
    if is_overloaded(built, hold, pull) { @hold is none } else { @hold == hold }
  }

  claim (result is not none) == (old @hold is not none and @hold is none)
  claim if result is some(shown) { shown.load > shown.support }

  hold = try @hold
  now = hold.forces(built, pull)
  if now.load <= now.support { return none }
  for id, edit spot in @spots {
    if not spot.place.is_carried() { continue }
    z = if @raised.has(id) { speed.z } else { 0 }
    spot.place = :loose(:falling(Fall { speed: Vector { ..speed, z } }))
    stir(edit @stirred, spot.bounds)
    @ceiling = max(@ceiling, spot.bounds.high.z)
  }

  @hold = none
  now
}

pub spec fn is_overloaded(built: Cabinet, hold: Hold, pull: Pull) -> Bool {
  built.stock.get(hold.prize) is some(stocked)
    and hold.grip.exact_load(stocked.prize.grams + hold.rider_grams, pull)
      > hold.grip.support(built.finger_force, stocked.prize.friction)
}

pub fn Hold.forces(self, built: Cabinet, pull: Pull) -> Forces {
  prize = built.prize(@prize)
  Forces {
    load: @grip.load(prize.grams + @rider_grams, pull),
    support: @grip.support(built.finger_force, prize.friction),
  }
}

// Returns the most that the claw's upward and sideways accelerations can add up to without a slip.
pub fn Hold.spare_pull(self, built: Cabinet) -> Int {
  claim every pull: Pull {
    if pull.stretch == 0 and pull.upward + pull.sideways <= result {
      not is_overloaded(built, self, pull)
    }
  }

  prize = built.prize(@prize)
  @grip.spare_pull(prize.grams + @rider_grams, @grip.support(built.finger_force, prize.friction))
}

// Moves the loose prizes for one tick. Adds to `stopped` each one that has just landed or been won.
pub fn Pile.settle(edit self, built: Cabinet, edit stopped: List<Int>) {
  claim @hold == old @hold

  claim every id, spot in @spots {
    if spot.place is :won {
      stopped.count_of(id) == (old stopped).count_of(id) + Int((old @spots)[id].place is not :won)
    }
  }

  stirred = @stirred.take() else return
  touched = stirred.moved(Vector { z: 1 })
  for done, id in @disturbed {
    invariant every other, before in old @spots {
      if before.place is not :loose(_) or not @disturbed[..done].has(other) {
        @spots[other] == before and stopped.count_of(other) == (old stopped).count_of(other)
      } else {
        @spots[other].place is not :won
          or stopped.count_of(other) == (old stopped).count_of(other) + 1
      }
    }

    prove not @disturbed[..done].has(id)
    spot = @spots[id]
    :loose(motion) = spot.place else continue
    if motion is :lying and not spot.bounds.meets(touched) { continue }
    (at, next) = @advance(built, id, motion)
    if motion is :lying and next is :lying { continue }

    bounds = spot.bounds.moved(at.minus(spot.bounds.low))
    has_cleared = bounds.high.z <= -chute_depth
      and cabinet.is_over_chute(bounds, @chute_width)
      and not @has_another_across(id, bounds.high.z)
    @spots[id] = Spot { bounds, place: if has_cleared { :won } else { :loose(next) } }
    stir(edit @stirred, spot.bounds)
    @ceiling = max(@ceiling, bounds.high.z)
    if has_cleared or next is :lying { stopped.push(id) }
  }

  if @is_still() { @sink_together(@hanging(built)) }
}

// Returns true if another prize is partly above this height and partly below it. That one may be
// hanging down the chute, and could still catch a prize whose top is at this height.
fn Pile.has_another_across(self, id: Int, z: Int) -> Bool {
  for other, spot in @spots {
    if @can_stop(other, id) and spot.bounds.low.z < z < spot.bounds.high.z { return true }
  }

  false
}

// Returns the prizes that rest on nothing but one another. One that has slid into a tight slot both
// rests on its owner and holds it up, so neither can fall first.
fn Pile.hanging(self, built: Cabinet) -> List<Int> {
  claim every id in result { @disturbed.has(id) and @is_loose(id) }

  var found = @disturbed.filter(
    id => @is_loose(id)
      and not built.blocks(built.prize(id).shape, @spots[id].bounds.low.raised(-1))
  )
  while found.find_where(id => @rests_outside(built, id, found)) is some(index) {
    _ = found.remove(index)
  }

  found
}

// Returns true if the prize rests on one that isn't in the group.
fn Pile.rests_outside(self, built: Cabinet, id: Int, group: [Int]) -> Bool {
  (shape, below) = (built.prize(id).shape, @spots[id].bounds.low.raised(-1))
  @prize_in_the_way(built, shape, below, other => @can_stop(other, id) and not group.has(other))
    is not none
}

fn Pile.sink_together(edit self, group: [Int]) {
  proved require every id in group { @disturbed.has(id) and @is_loose(id) }
  claim @hold == old @hold and @disturbed == old @disturbed
  claim every id, spot in old @spots {
    if group.has(id) { @is_loose(id) } else { @spots[id] == spot }
  }

  for id in group {
    stir(edit @stirred, @spots[id].bounds)
    @spots[id] = Spot {
      bounds: @spots[id].bounds.moved(Vector { z: -1 }),
      place: :loose(:falling(Fall {})),
    }
  }
}

// Returns a loose prize's cell and motion after one tick.
fn Pile.advance(self, built: Cabinet, id: Int, motion: Motion) -> (Vector, Motion) {
  if motion is :falling(fall) and @free_fall(built, id, fall, 1) is some((bounds, next)) {
    return (bounds.low, :falling(next))
  }

  prize = built.prize(id)
  falling.advance(prize, @spots[id].bounds.low, motion, (part, at) => {
    built.blocks_part(prize.shape, part, at)
      or @find_near(part.moved(at), other => {
        @can_stop(other, id)
          and prize.shape.part_meets(part, at, built.prize(other).shape, @spots[other].bounds.low)
      }) is not none
  })
}

// Returns none unless prizes are sliding and none is in the air, since speeds hardly ever recur.
pub fn Pile.tumble(self) -> Tumble? {
  claim if result is some(found) {
    @stirred == found.stirred and every id in @disturbed { found.spots.has((id, @spots[id])) }
  }

  if @disturbed.any(id => @spots[id].place is :loose(:falling(_))) { return none }
  Tumble { spots: @disturbed.map(id => (id, @spots[id])), stirred: try @stirred }
}

// Leaps over some ticks of `settle`, if only one prize can move and it's falling through thin air.
pub fn Pile.skip_free_fall(edit self, built: Cabinet) {
  claim @hold == old @hold

  [id] = @disturbed else return
  var ticks = 2
  while @spots[id].place is :loose(:falling(fall)) and fall.is_steady() {
    (bounds, next) = @free_fall(built, id, fall, ticks) else return
    if bounds.high.z <= -chute_depth { return }
    @spots[id] = Spot { bounds, place: :loose(:falling(next)) }
    ticks *= 2
  }
}

// Returns a prize's bounds and fall after some ticks, or none if it might touch something in them.
fn Pile.free_fall(self, built: Cabinet, id: Int, fall: Fall, ticks: Int) -> (Bounds, Fall)? {
  claim if result is some((bounds, after)) and fall.speed.z <= 0 and fall.travel.z <= 0 {
    bounds.high.z <= @spots[id].bounds.high.z
      and bounds.low.z <= @spots[id].bounds.low.z
      and not Motion.falling(after).is_upward()
  }

  (step, next) = fall.unhindered(ticks)
  start = @spots[id].bounds
  var path = start.around(start.moved(step))
  path.low.z -= 1  // Each tick begins by feeling for something underneath.
  if not built.is_open(path) or @find_near(path, other => @can_stop(other, id)) is not none {
    return none
  }

  (start.moved(step), next)
}

inline fn Pile.can_stop(self, id: Int, mover: Int) -> Bool {
  id != mover and @spots[id].place is not :won
}
