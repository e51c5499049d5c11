// Asks a Terrain what the claw touches, and remembers the latest answers. Neighboring attempts go
// through many of the same cells.
import ./cabinet { Cabinet }
import ./claw { finger_count }
import ./grip { slope_run }
import ./pile { Hold }
import ./space { Vector }
import ./terrain { Band, Openings, Terrain, band_height }

// What each finger would be in.
pub type Contacts = [Openings; finger_count]

type Bands = [Band; finger_count]

const no_bands: Bands = [[0; band_height]; finger_count]

const remembered = 1024
const hint_count = 8192
type Slot = u16 where it < remembered

// A grip is felt for `slope_run` cells up and down, so one band serves for this many heights.
const grip_levels = band_height - 2 * slope_run

// The bands of each prize that two fingers could touch, at one place.
type Grips { key: Int = -1, by_prize: List<(Int, Bands)> = [] }

pub type Feeler {
  built: read Cabinet,
  land: read Terrain,
  hints: [Slot; hint_count] = [0; hint_count],  // the slot that some bands were last put in
  keys: [Int; remembered] = [-1; remembered],
  bands: [Bands; remembered] = [no_bands; remembered],
  oldest: Slot = 0,
  grips: List<Grips>,
}
  // All that's remembered is what the terrain would say again.
  claim every slot in 0..remembered {
    @keys[slot] == -1 or @bands[slot] == @land.bands(place_of(@keys[slot], band_height, 0))
  }

  claim every known in @grips {
    known.key == -1
      or known.by_prize == grips_at(@land, place_of(known.key, grip_levels, -slope_run))
  }

  claim every method { identical(@land, old @land) }

pub fn Feeler.new(built: Cabinet, land: Terrain) -> Feeler {
  Feeler { built, land, grips: List.filled(256, Grips {}) }
}

// The claw has to be inside the cabinet.
pub inline fn Feeler.contacts(edit self, x: u16, y: u16, z: u16) -> Contacts {
  claim every finger in 0..finger_count {
    result[finger] == @land.bands(Vector { x, y, z: z - z % band_height })[finger][z % band_height]
  }

  level = z / band_height
  hint = y % 32 * 256 + x % 32 * 8 + level % 8
  if @keys[@hints[hint]] != key_of(x, y, level) { @hints[hint] = @learn(x, y, level) }
  found = @bands[@hints[hint]]
  [found[0][z % band_height], found[1][z % band_height], found[2][z % band_height]]
}

fn Feeler.learn(edit self, x: u16, y: u16, level: u16) -> Slot {
  claim @keys[result] == key_of(x, y, level)

  slot = replace(edit @oldest, (@oldest + 1) % remembered)
  @bands[slot] = @land.bands(Vector { x, y, z: level * band_height })
  @keys[slot] = key_of(x, y, level)
  slot
}

// Returns the first hold that's wanted, of those that two or more fingers have on a prize.
pub fn Feeler.find_hold(
  edit self,
  at: Vector,
  openings: [Int; finger_count],
  is_wanted: fn(Hold) -> Bool,
) -> Hold? {
  slot = @recall_grips(u16(at.x), u16(at.y), u16(at.z) / grip_levels)
  height = Int(u16(at.z) % grip_levels) + slope_run
  for (id, bands) in @grips[slot].by_prize {
    felt = grip.feel_by(
      @built.claw,
      openings,
      @built.prize(id),
      @built.stock[id].start.minus(at),
      (finger, opening, rise) => (bands[finger][height + rise] >> opening) & 1 == 1,
    )
    hold = Hold { prize: id, grip: felt }
    if felt.touching() >= 2 and is_wanted(hold) { return hold }
  }

  none
}

// Returns the slot that has the grips at this place.
inline fn Feeler.recall_grips(edit self, x: u16, y: u16, level: u16) -> Size {
  claim result < @grips.size
    and @grips[result].by_prize
      == grips_at(@land, Vector { x, y, z: level * grip_levels - slope_run })

  slot = y % 8 * 32 + x % 16 * 2 + level % 2
  if @grips[slot].key != key_of(x, y, level) {
    by_prize = grips_at(@land, Vector { x, y, z: Int(level) * grip_levels - slope_run })
    @grips[slot] = Grips { key: key_of(x, y, level), by_prize }
  }

  slot
}

simd fn grips_at(land: Terrain, at: Vector) -> List<(Int, Bands)> {
  var found = Grips {}
  for finger in 0..finger_count {
    // Neighboring runs usually have the same owner.
    var latest = terrain.guard, sum = no_bands[0]
    land.each_band(finger, at, (owner, band) => {
      if owner != latest {
        found.add(latest, finger, sum)
        (latest, sum) = (owner, no_bands[0])
      }

      for z in 0..band_height { sum[z] |= band[z] }
    })

    found.add(latest, finger, sum)
  }

  found.by_prize.retain(((_, bands)) => bands.count(band => band != no_bands[0]) >= 2)
  found.by_prize
}

// Keeps the prizes in order.
inline fn Grips.add(edit self, owner: Int, finger: Int, band: Band) {
  if owner == terrain.guard { return }
  index = @by_prize.count(((id, _)) => id < owner)
  if index == @by_prize.size or @by_prize[index].0 != owner {
    @by_prize.insert(index, (owner, no_bands))
  }

  edit sum = @by_prize[index].1[finger]
  for z in 0..band_height { sum[z] |= band[z] }
}

inline fn key_of(x: u16, y: u16, level: u16) -> Int { (Int(level) << 32) + (Int(y) << 16) + Int(x) }

// Undoes `key_of`, for levels of this height that start at `bottom`.
spec fn place_of(key: Int, height: u8, bottom: i8) -> Vector {
  Vector {
    x: key % (1 << 16),
    y: key / (1 << 16) % (1 << 16),
    z: key / (1 << 32) % (1 << 16) * height + bottom,
  }
}
