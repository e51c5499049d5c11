// Generated cabinets, for tests of the whole machine. The prizes are put close together, so that
// they stack, snag and fall on one another.
import random
import ./cabinet { Cabinet }
import ./cabinet_file
import ./prize { Prize, Side }
import ./setup { Setting, Settings }
import ./shape { Shape }
import ./space { Vector }

pub table Toy | parts: Str {
  ball        | "ball 60 60 60"
  pea         | "ball 15 15 15"
  brick       | "box 70 40 40"
  mushroom    | "can 20 20 50\ncan 90 90 10 at 0 0 50"
  dumbbell    | "box 150 10 10 at 0 0 20\nball 40 40 40 at -70 0 0\nball 40 40 40 at 70 0 0"
  clamp       | "box 60 30 5\nbox 5 30 60 at -30 0 0\nbox 60 30 5 at 0 0 55"
  pole        | "box 10 10 200"
  cup         | "box 50 50 5\nlayer 10 40\nooooo\no...o\no...o\no...o\nooooo"
}

pub table Heft | grams: Int {
  feather      | 1
  light        | 30
  middle       | 110
  heavy        | 100_000
}

pub type Offset = Int where -60 <= it <= 60
pub data Placed { toy: Toy, heft: Heft, x: Offset, y: Offset }
pub type Extreme = lowest | highest

pub type Tweaks = List<(Setting, Extreme)> where it.size <= 3
pub type Toys = List<Placed> where 1 <= it.size <= 6
pub data World { tweaks: Tweaks, toys: Toys }

// Generated values lean toward extremes. These are spread evenly.
pub fn scatter(edit rng: random.Rng, count: Int, hefts: [Heft]) -> Toys {
  List.filled_by(count, _ => Placed {
    toy: Toy.all[rng.below(Toy.all.size)],
    heft: hefts[rng.below(hefts.size)],
    x: rng.below(121) - 60,
    y: rng.below(121) - 60,
  })
}

// In millimeters. Prizes go around this point, which is near enough for some to be on the guard.
const middle_x = 270
const middle_y = 160

// A setting or a prize that the program would refuse is left out, and the rest are kept.
pub fn World.build(self, time_limit: Int = 0) -> Cabinet {
  var chosen = Settings.standard()
  chosen.set(:time_limit, time_limit)
  for (setting, extreme) in @tweaks {
    var next = chosen
    next.set(setting, if extreme is :lowest { setting.low } else { setting.high })
    _ = Cabinet.new(next) catch _ { continue }
    chosen = next
  }

  var built = Cabinet.new(chosen)
  for id, placed in @toys {
    _ = built.add_prize(
      Prize.new("toy{id}", placed.heft.grams, 60, shape_of(placed.toy.parts)),
      middle_x + placed.x,
      middle_y + placed.y,
    ) catch _ {}
  }

  built
}

// A World only has round or extreme numbers. In this small cabinet, any setting may be anywhere in
// its range, and each prize has a shape, a weight and a friction of its own. The test chooses the
// time limit, since few in its range would end a move.
pub fn odd(seed: u32, time_limit: Int = 0) -> Cabinet {
  var rng = random.new(Int(seed)), chosen = Settings.standard()
  chosen.set(:time_limit, time_limit)
  for setting in Setting.all {
    if setting is :time_limit { continue }
    is_floor = setting is :width | :depth
    if not is_floor and rng.below(3) == 0 { continue }

    // Low values are as likely as high ones, however wide the range.
    span = if is_floor { 250 } else { (setting.high - setting.low) >> rng.below(6) }
    var next = chosen
    next.set(setting, setting.low + rng.below(span / setting.multiple + 1) * setting.multiple)
    _ = Cabinet.new(next) catch _ { continue }
    chosen = next
  }

  var built = Cabinet.new(chosen)
  for id in 0..14 {
    var parts = ""
    for _ in 0..=rng.below(3) {
      sizes = List.filled_by(3, _ => "{5 + 5 * rng.below(18)}")
      place = List.filled_by(3, _ => "{5 * rng.below(10)}")
      parts.add("{["ball", "box", "can"][rng.below(3)]} {sizes.join(" ")} at {place.join(" ")}\n")
    }

    _ = built.add_prize(
      Prize.new("toy{id}", 1 + rng.below(120), rng.below(201), shape_of(parts)),
      rng.below(chosen.get(:width)),
      rng.below(chosen.get(:depth)),
    ) catch cabinet.Misfit(_) {}
  }

  built
}

// Cabinets that chance would hardly ever come up with.
pub type Trap = slotted(u32) | plugged(u32) | sheltered(u32) | perched(u32)

pub fn Trap.build(self) -> Cabinet {
  match self {
    :slotted(seed) => slotted(seed)
    :plugged(seed) => plugged(seed)
    :sheltered(seed) => sheltered(seed)
    :perched(seed) => perched(seed)
  }
}

// The second prize lies off balance on the first, and slides toward a slot in it as soon as they're
// let go. The slot often fits exactly. They may have a rider, and may be too heavy to get home.
fn slotted(seed: u32) -> Cabinet {
  var rng = random.new(Int(seed)), built = Cabinet.new(Settings.standard())
  (way, thickness) = (Side.all[rng.below(4)].step, 5 + 5 * rng.below(3))
  gap = thickness + 5 * Int(rng.below(4) == 0)
  boat = slab(way, 60, 20, 0, 0)
    + slab(way, 10, 10, -25, 20)
    + slab(way, 10, 10 + gap, 20, 20)
    + slab(way, 10, 5, 15, 30 + gap)
  var toys: List<(Text, Int)> = [(boat, 0), (slab(way, 40, thickness, 0, 0), -10)]
  if rng.below(2) == 0 {
    toys.push((Toy.all[rng.below(Toy.all.size)].parts, rng.below(41) - 20))
  }

  for id, (parts, along) in toys {
    toy = Prize.new("toy{id}", 1 + rng.below(50), 60, shape_of(parts))
    built.add_prize(toy, 400 + along * way.x, 300 + along * way.y)
  }

  built
}

// The first prize is a ladle, which hangs down the chute from the guard. Its bowl may have a hole
// that's big enough for some of the others.
fn plugged(seed: u32) -> Cabinet {
  var rng = random.new(Int(seed))
  handle = 150 + 5 * rng.below(34)
  side = 95 - 10 * rng.below(8)
  var file = """
    height 1000
    guard_height {5 + 5 * rng.below(20)}
    prize ladle\ngrams 500\nfriction 50\nat 110 100
    box 190 {side} 5 at 0 {side / 10 * 5 - 95} 0
    box 190 {side} 5 at 0 {90 - side / 10 * 5} 0
    box 5 190 {handle} at 90 0 0
    box 30 20 5 at 105 0 {handle}
    """
  for id in 0..3 {
    file.add("\nprize toy{id}\ngrams 10\nfriction 60\nat {390 + rng.below(21)} 300\n")
    file.add(Toy.all[rng.below(Toy.all.size)].parts)
  }

  cabinet_file.parse(file)
}

// Fingers that close on the first prize are under the second one's roof. They may be strong enough
// to hold on however hard the winch pulls.
fn sheltered(seed: u32) -> Cabinet {
  var rng = random.new(Int(seed))
  (width, height) = (50 + 5 * rng.below(8), 40 + 5 * rng.below(9))
  cabinet_file.parse("""
    finger_force {100_000 >> rng.below(4)}
    finger_speed {10 + rng.below(491)}
    prize pea\ngrams 5\nfriction 50\nat 400 300\nball 30 30 30
    prize shelter\ngrams 100000\nfriction 0\nat 400 300
    can {width} {width} 5 at 0 0 {height}
    box 5 5 {height} at 0 -25 0
    """)
}

// The second prize is off balance on the first, and the third is on the second, or on a post that
// holds it just above. The winch is fast, and the grip often can't bear both.
fn perched(seed: u32) -> Cabinet {
  var rng = random.new(Int(seed))
  height = 50 + 5 * rng.below(15)
  cabinet_file.parse("""
    winch_speed {300 + rng.below(701)}\nwinch_acceleration 5000
    prize stand\ngrams 500\nfriction 60\nat 370 300\nbox 40 30 {height}
    box 10 30 {height + 5 * rng.below(12)} at -35 0 0
    prize toy\ngrams 20\nfriction 60\nat {405 + rng.below(11)} 300\nball 80 40 40
    prize rider\ngrams {1 + rng.below(500)}\nfriction 60\nat {345 + rng.below(21)} 300\nbox 70 20 40
    """)
}

// Returns a box that's 40 mm across. Its length and its place are measured along `way`.
fn slab(way: Vector, length: Int, height: Int, along: Int, z: Int) -> Text {
  (width, depth) = if way.x != 0 { (length, 40) } else { (40, length) }
  "box {width} {depth} {height} at {along * way.x} {along * way.y} {z}\n"
}

fn shape_of(parts: Str) -> Shape {
  cabinet_file.parse("prize toy\ngrams 1\nfriction 0\nat 400 300\n{parts}").prize(0).shape
}

const heap_file: Str = embed "../examples/heap.cabinet"
pub const day: Str = embed "../examples/day.moves"

pub fn heap(finger_force: Int, time_limit: Int = 0) -> Cabinet {
  cabinet_file.parse("finger_force {finger_force}\ntime_limit {time_limit}\n{heap_file}")
}
