// How much the fingers can bear, and how much a prize asks of them. Forces are in millinewtons.
//
// Nothing here has any memory. A grip comes from the finger motors' force, the prize, and where
// the two touch.
import ./claw { Claw, finger_count }
import ./prize { Friction, Prize }
import ./space { Vector, cell_size, gravity, mm, mm_per_second_squared }

// A slope is measured over this many cells of height.
pub const slope_run = 4

// For each of these that its center of mass is off the middle of the grip, a prize twists the
// fingers as hard as its own weight pulls them.
const lever = 40 * mm

// The cable's extra tension for each cell that the winch takes in while the claw can't rise.
const tension_per_cell = 1000

// How many cells a finger would have to open to slide `slope_run` cells up a prize. It's positive
// for a finger that's hooked under it, 0 on a straight side, and negative on a shoulder.
pub type Slope = Int where -slope_run <= it <= slope_run

// A finger's slope is none if it isn't touching the prize. `off_center` is in nanometers.
pub data Grip { slopes: [Slope?; finger_count], off_center: Size }

pub const no_contact = Grip { slopes: [none, none, none], off_center: 0 }

// What the claw's motion adds to a prize's weight. `upward` and `sideways` are accelerations, and
// `stretch` is how many cells the claw lags behind the winch.
pub data Pull { upward: Int = 0, sideways: Size = 0, stretch: Size = 0 } where upward > -gravity

// Returns true if `sideways` is the size of an acceleration with these two parts, rounded down.
pub spec fn is_sideways(sideways: Int, x: Int, y: Int) -> Bool {
  opaque

  sideways >= 0 and sideways * sideways <= x * x + y * y < (sideways + 1) * (sideways + 1)
}

// A finger bears what friction gives it, plus what it takes to wedge it open. A lone finger has
// nothing to squeeze against.
pub fn Grip.support(self, force: Size, friction: Friction) -> Int {
  claim result >= 0
  claim if @touching() < 2 { result == 0 }
  claim if @touching() >= 2 {
    result
      == share(@slopes[0], force, friction)
        + share(@slopes[1], force, friction)
        + share(@slopes[2], force, friction)
  }

  // No grip is stronger than three fingers that are fully hooked under the prize.
  claim 100 * result <= 3 * force * (friction + 100)

  if @touching() < 2 { return 0 }
  var total = 0
  for contact in @slopes {
    if contact is some(slope) {
      total += force * max(friction + 100 * slope / slope_run, 0) / 100
    }
  }

  total
}

spec fn share(contact: Slope?, force: Int, friction: Int) -> Int {
  if contact is some(slope) and friction + 25 * slope > 0 {
    force * (friction + 25 * slope) / 100
  } else {
    0
  }
}

pub fn Grip.touching(self) -> Int { @slopes.count(contact => contact is not none) }

pub fn Grip.load(self, grams: Int, pull: Pull) -> Int {
  require grams > 0

  // Nothing is weightless, so open fingers always let go.
  claim result > 0
  claim result == @exact_load(grams, pull)

  // Rounding never makes a prize lighter than its mass times its acceleration.
  claim result * mm_per_second_squared * 1000 >= grams * (gravity + pull.upward + pull.sideways)

  // Dividing early keeps the products in range, even for a heavy stack.
  force = (grams * (gravity + pull.upward + pull.sideways)).ceil_div(mm_per_second_squared * 1000)
  twisted = (force * ((lever + @off_center) / 1000)).ceil_div(lever / 1000)
  twisted + pull.stretch * tension_per_cell
}

// The load for any pull, even one that's too large for `load` to work out.
pub spec fn Grip.exact_load(self, grams: Int, pull: Pull) -> Int {
  opaque

  force = (grams * (gravity + pull.upward + pull.sideways)).ceil_div(100_000)
  (force * (40_000 + @off_center / 1000)).ceil_div(40_000) + 1000 * pull.stretch
}

// Returns the greatest sum of accelerations whose load is within the support, if there's no
// stretch.
pub fn Grip.spare_pull(self, grams: Int, support: Size) -> Int {
  require grams > 0

  claim every pull: Pull {
    if pull.stretch == 0 {
      (@exact_load(grams, pull) <= support) == (pull.upward + pull.sideways <= result)
    }
  }

  force = support * (lever / 1000) / ((lever + @off_center) / 1000)
  force * (mm_per_second_squared * 1000) / grams - gravity
}

// Works out the grip on a prize whose origin is `offset` cells from the claw's.
pub fn feel(grabber: Claw, openings: [Int; finger_count], prize: Prize, offset: Vector) -> Grip {
  feel_by(
    grabber,
    openings,
    prize,
    offset,
    (finger, opening, rise) => grabber.finger(finger, opening)
      .meets(Vector { z: rise }, prize.shape, offset),
  )
}

// `meets` says whether a finger would be in the prize, at an opening and after rising some cells.
pub fn feel_by(
  grabber: Claw,
  openings: [Int; finger_count],
  prize: Prize,
  offset: Vector,
  meets: fn(Int, Int, Int) -> Bool,
) -> Grip {
  var grip = no_contact, tips = Vector {}
  for finger, opening in openings {
    grip.slopes[finger] =
      slope_at(opening, grabber.open, (tried, rise) => meets(finger, tried, rise))
    if grip.slopes[finger] is not none { tips = tips.plus(claw.tip(finger, opening)) }
  }

  touching = grip.touching()
  if touching > 0 {
    center = prize.center_of_mass.plus(offset.times(cell_size))
    (x, y) = (center.x - tips.x / touching, center.y - tips.y / touching)
    grip.off_center = (x * x + y * y).isqrt()
  }

  grip
}

// A finger touches a prize if the prize keeps it from closing or from rising.
fn slope_at(opening: Int, widest: Int, meets: fn(Int, Int) -> Bool) -> Slope? {
  stops_closing = opening > claw.closed and meets(opening - 1, 0)
  if not stops_closing and not meets(opening, 1) { return none }

  overhang = opening_to_slide(opening, widest, 1, meets)
  if overhang > 0 { overhang } else { -opening_to_slide(opening, widest, -1, meets) }
}

// Returns how far the finger would be pushed open by sliding up (1) or down (-1) along the prize.
fn opening_to_slide(
  opening: Int,
  widest: Int,
  direction: Int,
  meets: fn(Int, Int) -> Bool,
) -> Slope {
  var extra = 0
  for distance in 1..=slope_run {
    while meets(opening + extra, direction * distance) {
      extra += 1
      if extra == slope_run or opening + extra > widest { return slope_run }
    }
  }

  extra
}
