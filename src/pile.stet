// Where every prize is. This is all that one attempt passes on to the next.
import ./cabinet { Cabinet, chute_depth }
import ./falling { Fall, Motion }
import ./grip { Grip, Pull }
import ./shape { Shape }
import ./space { Bounds, Vector }

pub type Place = loose(Motion) | held | won

// A prize that's won keeps the bounds that it had as it left the chute.
pub data Spot { bounds: Bounds, place: Place }

pub data Hold { prize: Int, grip: Grip }

// In millinewtons.
pub data Forces { load: Int, support: Int }

// Compares the shares of their loads that two grips can bear.
pub fn Forces.is_better_than(self, other: Forces) -> Bool {
  @support * other.load > other.support * @load
}

// A prize's id is its position in `spots`, and in the cabinet's stock.
pub type Pile {
  pub readonly spots: List<Spot>,
  pub readonly hold: Hold?,
  pub readonly is_still: Bool,  // no loose prize is moving, or has had its support moved
  chute_width: Int,
}
  // The claw holds just the prize that's marked as held.
  claim every id in 0..@spots.size { (@spots[id].place is :held) == is_holding(@hold, id) }
  claim if @hold is some(hold) { 0 <= hold.prize < @spots.size }

  // A prize that's won is wholly inside the chute's opening, and 100 mm or more below the floor.
  claim every spot in @spots {
    if spot.place is :won {
      spot.bounds.high.z * space.cell_mm <= -100
        and spot.bounds.low.x >= 0
        and spot.bounds.high.x <= @chute_width
        and spot.bounds.low.y >= 0
        and spot.bounds.high.y <= @chute_width
    }
  }

  // No prize appears or disappears, and one that's won stays won.
  claim every method { @spots.size == old @spots.size }
  claim every method {
    every id in 0..@spots.size {
      if (old @spots)[id].place is :won { @spots[id].place is :won }
    }
  }

  // Only `bear` can take a prize from the claw.
  claim every method except [bear] {
    if old @hold is some(hold) { is_holding(@hold, hold.prize) }
  }

spec fn is_holding(hold: Hold?, id: Int) -> Bool { hold is some(it) and it.prize == id }

pub fn Pile.new(built: Cabinet) -> Pile {
  claim result.spots.size == built.stock.size and result.chute_width == built.chute_width
  claim every spot in result.spots { spot.place == :loose(:lying) }

  spots = built.stock.map(stocked => Spot {
    bounds: stocked.prize.shape.bounds.moved(stocked.start),
    place: :loose(:lying),
  })

  Pile { spots, hold: none, is_still: true, chute_width: built.chute_width }
}

// Returns true if the shape would be in the cabinet's structure, or in a prize other than `except`.
pub fn Pile.blocks(self, built: Cabinet, shape: Shape, at: Vector, except: Int? = none) -> Bool {
  is_blocked(built, @spots, shape, at, except)
}

// Returns true if these bounds meet those of a prize other than `except`.
pub fn Pile.is_near(self, bounds: Bounds, except: Int? = none) -> Bool {
  for id, spot in @spots {
    if spot.bounds.meets(bounds) and id != except { return true }
  }

  false
}

pub fn Pile.grab(edit self, hold: Hold) {
  require @hold is none, 0 <= hold.prize < @spots.size, @spots[hold.prize].place is :loose(:lying)
  claim @hold == hold

  @spots[hold.prize].place = :held
  @hold = hold
}

// Moves the held prize by one cell, or returns false if something is in its way.
pub fn Pile.carry(edit self, built: Cabinet, step: Vector) -> Bool {
  claim @hold == old @hold

  hold = @hold else panic("only a held prize is carried")
  bounds = @spots[hold.prize].bounds.moved(step)
  if @blocks(built, built.prize(hold.prize).shape, bounds.low, hold.prize) { return false }
  @spots[hold.prize].bounds = bounds
  @is_still = false
  true
}

// The fingers leave the held prize, which falls at the next `bear`.
pub fn Pile.open_fingers(edit self) {
  claim if @hold is some(hold) { hold.grip.touching() == 0 }

  if @hold is some(hold) { @hold = Hold { prize: hold.prize, grip: grip.no_contact } }
}

// Weighs the held prize against its grip. If it slips, it falls with the claw's speed, and this
// returns the forces that made it slip.
pub fn Pile.bear(edit self, built: Cabinet, pull: Pull, speed: Vector) -> Forces? {
  claim if old @hold is some(hold) {
    if is_overloaded(built, hold, pull) { @hold is none } else { @hold == hold }
  }

  claim (result is not none) == (old @hold is not none and @hold is none)
  claim if result is some(shown) { shown.load > shown.support }

  hold = try @hold
  now = hold.forces(built, pull)
  if now.load <= now.support { return none }
  @spots[hold.prize].place = :loose(:falling(Fall { speed }))
  @hold = none
  @is_still = false
  now
}

spec fn is_overloaded(built: Cabinet, hold: Hold, pull: Pull) -> Bool {
  hold.grip.load(built.stock[hold.prize].prize.grams, pull)
    > hold.grip.support(built.finger_force, built.stock[hold.prize].prize.friction)
}

pub fn Hold.forces(self, built: Cabinet, pull: Pull) -> Forces {
  prize = built.prize(@prize)
  Forces {
    load: @grip.load(prize.grams, pull),
    support: @grip.support(built.finger_force, prize.friction),
  }
}

// Moves the loose prizes for one tick. Adds to `stopped` each one that has just landed or been won.
pub fn Pile.settle(edit self, built: Cabinet, edit stopped: List<Int>) {
  claim @hold == old @hold

  if @is_still { return }
  @is_still = true
  for id in 0..@spots.size {
    spot = @spots[id]
    :loose(motion) = spot.place else continue
    (at, next) = falling.advance(
      built.prize(id),
      spot.bounds.low,
      motion,
      (shape, cell) => is_blocked(built, @spots, shape, cell, id),
    )
    if motion is :lying and next is :lying { continue }

    bounds = spot.bounds.moved(at.minus(spot.bounds.low))
    has_cleared = bounds.high.z <= -chute_depth and cabinet.is_over_chute(bounds, @chute_width)
    @spots[id] = Spot { bounds, place: if has_cleared { :won } else { :loose(next) } }
    @is_still = false
    if has_cleared or next is :lying { stopped.push(id) }
  }
}

fn is_blocked(built: Cabinet, spots: [Spot], shape: Shape, at: Vector, except: Int?) -> Bool {
  if built.blocks(shape, at) { return true }
  bounds = shape.bounds.moved(at)
  for id, spot in spots {
    if not spot.bounds.meets(bounds) or id == except or spot.place is :won { continue }
    if shape.meets(at, built.prize(id).shape, spot.bounds.low) { return true }
  }

  false
}
