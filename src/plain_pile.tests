// The plain version of pile.stet, which looks at every prize each time. It's kept slow on purpose.
import ./cabinet { Cabinet, chute_depth }
import ./cells { cells_where, has_cell }
import ./falling { Fall }
import ./grip { Pull }
import ./pile { Forces, Hold, Spot }
import ./shape { Shape }
import ./space { Bounds, Vector }

// A prize's id is its position in `spots`, and in the cabinet's stock.
pub type Pile {
  pub readonly spots: List<Spot>,
  pub readonly hold: Hold?,
  stirred: Bounds?,  // holds each place where a prize has moved since the last `settle`
  ceiling: Int,      // no loose prize reaches above this
  chute_width: Int,
}

pub fn Pile.new(built: Cabinet) -> Pile {
  spots = built.stock.map(stocked => Spot {
    bounds: stocked.prize.shape.bounds.moved(stocked.start),
    place: :loose(:lying),
  })

  ceiling = spots.map(spot => spot.bounds.high.z).max() else 0
  Pile { spots, hold: none, stirred: none, ceiling, chute_width: built.chute_width }
}

// Returns true if no loose prize is moving, or has had what's under it moved.
pub fn Pile.is_still(self) -> Bool { @stirred is none }

fn stir(edit stirred: Bounds?, place: Bounds) { stirred = place.around(stirred else place) }

// Returns true if the shape would be in the cabinet's structure, or in a prize that isn't carried.
pub fn Pile.blocks(self, built: Cabinet, shape: Shape, at: Vector) -> Bool {
  if shape.bounds.low.z + at.z >= @ceiling { return built.blocks(shape, at) }
  is_blocked(built, @spots, shape, at, id => @spots[id].place is :loose(_))
}

// Returns true if these bounds meet those of a loose prize.
pub fn Pile.is_near(self, bounds: Bounds) -> Bool {
  bounds.low.z < @ceiling
    and @spots.any(spot => spot.bounds.meets(bounds) and spot.place is :loose(_))
}

pub fn Pile.grab(edit self, hold: Hold) {
  require @hold is none, 0 <= hold.prize < @spots.size, @spots[hold.prize].place is :loose(:lying)

  @spots[hold.prize].place = :held
  @hold = hold
}

// Makes a rider of each prize that would be pushed up if the held one rose. Returns true if there
// are new ones.
pub fn Pile.take_on_riders(edit self, built: Cabinet) -> Bool {
  hold = @hold else return false
  var grams = hold.rider_grams
  while next_rider(built, @spots) is some(id) {
    @spots[id].place = :riding
    grams += built.prize(id).grams
  }

  @hold = Hold { ..hold, rider_grams: grams }
  grams != hold.rider_grams
}

fn next_rider(built: Cabinet, spots: [Spot]) -> Int? {
  for carrier, below in spots {
    if not below.place.is_carried() { continue }
    (shape, at) = (built.prize(carrier).shape, below.bounds.low.raised(1))
    if prize_in_the_way(built, spots, shape, at, id => spots[id].place is :loose(_)) is some(id) {
      return id
    }
  }

  none
}

// Moves the held prize and its riders by one cell, or returns false if something is in their way.
pub fn Pile.carry(edit self, built: Cabinet, step: Vector) -> Bool {
  for id, spot in @spots {
    if spot.place.is_carried()
        and @blocks(built, built.prize(id).shape, spot.bounds.low.plus(step)) {
      return false
    }
  }

  for edit spot in @spots {
    if not spot.place.is_carried() { continue }
    if spot.bounds.low.z < @ceiling { stir(edit @stirred, spot.bounds) }
    spot.bounds = spot.bounds.moved(step)
  }

  true
}

// The fingers leave the held prize, which falls at the next `bear`.
pub fn Pile.open_fingers(edit self) {
  if @hold is some(hold) { @hold = Hold { ..hold, grip: grip.no_contact } }
}

// Weighs the held prize against its grip. If it slips, each prize that was carried falls with
// the speed for its id, and this returns the forces that made it slip.
pub fn Pile.bear(edit self, built: Cabinet, pull: Pull, speeds: [Vector]) -> Forces? {
  hold = try @hold
  now = hold.forces(built, pull)
  if now.load <= now.support { return none }
  for id, edit spot in @spots {
    if not spot.place.is_carried() { continue }
    spot.place = :loose(:falling(Fall { speed: speeds[id] }))
    stir(edit @stirred, spot.bounds)
    @ceiling = max(@ceiling, spot.bounds.high.z)
  }

  @hold = none
  now
}

// Moves the loose prizes for one tick. Adds to `stopped` each one that has just landed or been won.
pub fn Pile.settle(edit self, built: Cabinet, edit stopped: List<Int>) {
  stirred = @stirred.take() else return
  touched = stirred.moved(Vector { z: 1 })
  for id in 0..@spots.size {
    spot = @spots[id]
    :loose(motion) = spot.place else continue
    if motion is :lying and not spot.bounds.meets(touched) { continue }
    (at, next) = falling.advance(
      built.prize(id),
      spot.bounds.low,
      motion,
      (part, cell) => is_blocked(
        built,
        @spots,
        cut_out(built.prize(id).shape, part),
        cell,
        other => other != id and @spots[other].place is not :won,
      ),
    )
    if motion is :lying and next is :lying { continue }

    bounds = spot.bounds.moved(at.minus(spot.bounds.low))
    @spots[id].bounds = bounds
    higher = @spots.filter(other => other.place is not :won and other.bounds.high.z > bounds.high.z)
    has_cleared = bounds.high.z <= -chute_depth
      and cabinet.is_over_chute(bounds, @chute_width)
      and higher.all(other => other.bounds.low.z >= bounds.high.z)
    @spots[id] = Spot { bounds, place: if has_cleared { :won } else { :loose(next) } }
    stir(edit @stirred, spot.bounds)
    @ceiling = max(@ceiling, bounds.high.z)
    if has_cleared or next is :lying { stopped.push(id) }
  }

  if @is_still() { @sink_together(built) }
}

// Lowers the largest group of loose prizes that can all go down a cell at once.
fn Pile.sink_together(edit self, built: Cabinet) {
  var stays = @spots.map(spot => spot.place.is_carried()), has_changed = true
  while replace(edit has_changed, false) {
    for id, spot in @spots {
      if spot.place is :won or stays[id] { continue }
      below = spot.bounds.low.raised(-1)
      if is_blocked(built, @spots, built.prize(id).shape, below, other => stays[other]) {
        (stays[id], has_changed) = (true, true)
      }
    }
  }

  for id, edit spot in @spots {
    if spot.place is :won or stays[id] { continue }
    stir(edit @stirred, spot.bounds)
    spot = Spot { bounds: spot.bounds.moved(Vector { z: -1 }), place: :loose(:falling(Fall {})) }
  }
}

fn cut_out(whole: Shape, part: Bounds) -> Shape {
  if part == whole.bounds {
    whole
  } else {
    Shape.of(cells_where(part, cell => has_cell(whole, cell)))
  }
}

fn is_blocked(
  built: Cabinet,
  spots: [Spot],
  shape: Shape,
  at: Vector,
  is_solid: fn(Int) -> Bool,
) -> Bool {
  built.blocks(shape, at) or prize_in_the_way(built, spots, shape, at, is_solid) is not none
}

// `is_solid` says which prizes count, by their ids.
fn prize_in_the_way(
  built: Cabinet,
  spots: [Spot],
  shape: Shape,
  at: Vector,
  is_solid: fn(Int) -> Bool,
) -> Int? {
  bounds = shape.bounds.moved(at)
  for id, spot in spots {
    if spot.bounds.meets(bounds)
        and is_solid(id)
        and shape.meets(at, built.prize(id).shape, spot.bounds.low) {
      return id
    }
  }

  none
}
