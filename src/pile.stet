// Where every prize is. This is all that one attempt passes on to the next.
import ./cabinet { Cabinet, chute_depth }
import ./falling { Fall, Motion }
import ./grip { Grip, Pull }
import ./shape { Shape }
import ./space { Bounds, Vector }

// A prize is `riding` if it's on top of the held one, or of another rider, and goes along with it.
pub type Place = loose(Motion) | held | riding | won

pub fn Place.is_carried(self) -> Bool { self is :held | :riding }

// A prize that's won keeps the bounds that it had as it left the chute.
pub data Spot { bounds: Bounds, place: Place }

pub data Hold { prize: Int, grip: Grip, rider_grams: Size = 0 }

// In millinewtons.
pub data Forces { load: Int, support: Int }

// Compares the shares of their loads that two grips can bear.
pub fn Forces.is_better_than(self, other: Forces) -> Bool {
  @support * other.load > other.support * @load
}

// A prize's id is its position in `spots`, and in the cabinet's stock.
pub type Pile {
  pub readonly spots: List<Spot>,
  pub readonly hold: Hold?,
  stirred: Bounds?,  // holds each place where a prize has moved since the last `settle`
  ceiling: Int,      // no loose prize reaches above this
  chute_width: Int,
}
  // The claw holds just the prize that's marked as held.
  claim every id in 0..@spots.size { (@spots[id].place is :held) == is_holding(@hold, id) }
  claim if @hold is some(hold) { 0 <= hold.prize < @spots.size }
  claim if @hold is none {
    every spot in @spots { spot.place is not :riding }
  }

  // A prize that's won is wholly inside the chute's opening, and 100 mm or more below the floor.
  claim every spot in @spots {
    if spot.place is :won {
      spot.bounds.high.z * space.cell_mm <= -100
        and spot.bounds.low.x >= 0
        and spot.bounds.high.x <= @chute_width
        and spot.bounds.low.y >= 0
        and spot.bounds.high.y <= @chute_width
    }
  }

  claim every method { @chute_width == old @chute_width }

  // No prize appears or disappears, and one that's won stays won.
  claim every method { @spots.size == old @spots.size }
  claim every method {
    every id in 0..@spots.size {
      if (old @spots)[id].place is :won { @spots[id].place is :won }
    }
  }

  // Only `bear` can take a prize from the claw.
  claim every method except [bear] {
    if old @hold is some(hold) { is_holding(@hold, hold.prize) }
  }

spec fn is_holding(hold: Hold?, id: Int) -> Bool { hold is some(it) and it.prize == id }

pub fn Pile.new(built: Cabinet) -> Pile {
  claim result.spots.size == built.stock.size and result.chute_width == built.chute_width
  claim every spot in result.spots { spot.place == :loose(:lying) }

  spots = built.stock.map(stocked => Spot {
    bounds: stocked.prize.shape.bounds.moved(stocked.start),
    place: :loose(:lying),
  })

  ceiling = spots.map(spot => spot.bounds.high.z).max() else 0
  Pile { spots, hold: none, stirred: none, ceiling, chute_width: built.chute_width }
}

// Returns true if no loose prize is moving, or has had what's under it moved.
pub fn Pile.is_still(self) -> Bool { @stirred is none }

fn stir(edit stirred: Bounds?, place: Bounds) { stirred = place.around(stirred else place) }

// Returns true if the shape would be in the cabinet's structure, or in a prize that isn't carried.
pub fn Pile.blocks(self, built: Cabinet, shape: Shape, at: Vector) -> Bool {
  if shape.bounds.low.z + at.z >= @ceiling { return built.blocks(shape, at) }
  is_blocked(built, @spots, shape, at, id => @spots[id].place is :loose(_))
}

// Returns true if these bounds meet those of a loose prize.
pub fn Pile.is_near(self, bounds: Bounds) -> Bool {
  bounds.low.z < @ceiling
    and @spots.any(spot => spot.bounds.meets(bounds) and spot.place is :loose(_))
}

pub fn Pile.grab(edit self, hold: Hold) {
  require @hold is none, 0 <= hold.prize < @spots.size, @spots[hold.prize].place is :loose(:lying)
  claim @hold == hold

  @spots[hold.prize].place = :held
  @hold = hold
}

// Makes a rider of each prize that would be pushed up if the held one rose. Returns true if there
// are new ones.
pub fn Pile.take_on_riders(edit self, built: Cabinet) -> Bool {
  claim if old @hold is some(before) { @hold is some(after) and after.grip == before.grip }

  hold = @hold else return false
  var grams = hold.rider_grams
  while next_rider(built, @spots) is some(id) {
    @spots[id].place = :riding
    grams += built.prize(id).grams
  }

  @hold = Hold { ..hold, rider_grams: grams }
  grams != hold.rider_grams
}

fn next_rider(built: Cabinet, spots: [Spot]) -> Int? {
  claim if result is some(id) { 0 <= id < spots.size and spots[id].place is :loose(_) }

  for carrier, below in spots {
    if not below.place.is_carried() { continue }
    (shape, at) = (built.prize(carrier).shape, below.bounds.low.raised(1))
    if prize_in_the_way(built, spots, shape, at, id => spots[id].place is :loose(_)) is some(id) {
      return id
    }
  }

  none
}

// Moves the held prize and its riders by one cell, or returns false if something is in their way.
pub fn Pile.carry(edit self, built: Cabinet, step: Vector) -> Bool {
  claim @hold == old @hold

  for id, spot in @spots {
    if spot.place.is_carried()
        and @blocks(built, built.prize(id).shape, spot.bounds.low.plus(step)) {
      return false
    }
  }

  for edit spot in @spots {
    if not spot.place.is_carried() { continue }
    if spot.bounds.low.z < @ceiling { stir(edit @stirred, spot.bounds) }
    spot.bounds = spot.bounds.moved(step)
  }

  true
}

// The fingers leave the held prize, which falls at the next `bear`.
pub fn Pile.open_fingers(edit self) {
  claim if @hold is some(hold) { hold.grip.touching() == 0 }

  if @hold is some(hold) { @hold = Hold { ..hold, grip: grip.no_contact } }
}

// Weighs the held prize against its grip. If it slips, it falls with the claw's speed, and this
// returns the forces that made it slip.
pub fn Pile.bear(edit self, built: Cabinet, pull: Pull, speed: Vector) -> Forces? {
  claim if old @hold is some(hold) {
    if is_overloaded(built, hold, pull) { @hold is none } else { @hold == hold }
  }

  claim (result is not none) == (old @hold is not none and @hold is none)
  claim if result is some(shown) { shown.load > shown.support }

  hold = try @hold
  now = hold.forces(built, pull)
  if now.load <= now.support { return none }
  for edit spot in @spots {
    if not spot.place.is_carried() { continue }
    spot.place = :loose(:falling(Fall { speed }))
    stir(edit @stirred, spot.bounds)
    @ceiling = max(@ceiling, spot.bounds.high.z)
  }

  @hold = none
  now
}

spec fn is_overloaded(built: Cabinet, hold: Hold, pull: Pull) -> Bool {
  hold.grip.load(built.stock[hold.prize].prize.grams + hold.rider_grams, pull)
    > hold.grip.support(built.finger_force, built.stock[hold.prize].prize.friction)
}

pub fn Hold.forces(self, built: Cabinet, pull: Pull) -> Forces {
  prize = built.prize(@prize)
  Forces {
    load: @grip.load(prize.grams + @rider_grams, pull),
    support: @grip.support(built.finger_force, prize.friction),
  }
}

// Moves the loose prizes for one tick. Adds to `stopped` each one that has just landed or been won.
pub fn Pile.settle(edit self, built: Cabinet, edit stopped: List<Int>) {
  claim @hold == old @hold

  stirred = @stirred.take() else return
  touched = stirred.moved(Vector { z: 1 })
  for id in 0..@spots.size {
    spot = @spots[id]
    :loose(motion) = spot.place else continue
    if motion is :lying and not spot.bounds.meets(touched) { continue }
    (at, next) = falling.advance(
      built.prize(id),
      spot.bounds.low,
      motion,
      (shape, cell) => is_blocked(
        built,
        @spots,
        shape,
        cell,
        other => other != id and @spots[other].place is not :won,
      ),
    )
    if motion is :lying and next is :lying { continue }

    bounds = spot.bounds.moved(at.minus(spot.bounds.low))
    has_cleared = bounds.high.z <= -chute_depth and cabinet.is_over_chute(bounds, @chute_width)
    @spots[id] = Spot { bounds, place: if has_cleared { :won } else { :loose(next) } }
    stir(edit @stirred, spot.bounds)
    @ceiling = max(@ceiling, bounds.high.z)
    if has_cleared or next is :lying { stopped.push(id) }
  }
}

fn is_blocked(
  built: Cabinet,
  spots: [Spot],
  shape: Shape,
  at: Vector,
  is_solid: fn(Int) -> Bool,
) -> Bool {
  built.blocks(shape, at) or prize_in_the_way(built, spots, shape, at, is_solid) is not none
}

// `is_solid` says which prizes count, by their ids.
fn prize_in_the_way(
  built: Cabinet,
  spots: [Spot],
  shape: Shape,
  at: Vector,
  is_solid: fn(Int) -> Bool,
) -> Int? {
  bounds = shape.bounds.moved(at)
  for id, spot in spots {
    if spot.bounds.meets(bounds)
        and is_solid(id)
        and shape.meets(at, built.prize(id).shape, spot.bounds.low) {
      return id
    }
  }

  none
}
