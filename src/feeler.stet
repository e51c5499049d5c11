// Asks a Terrain what the claw touches, and remembers the latest answers. Neighboring attempts go
// through many of the same cells.
import ./cabinet { Cabinet }
import ./claw { finger_count }
import ./grip { slope_run }
import ./pile { Hold }
import ./space { Vector }
import ./terrain { Band, Openings, Terrain, band_height }

const remembered = 1024
const hint_count = 8192

type Bands = [Band; finger_count]
type Slot = u16 where it < remembered

const no_bands: Bands = [[0; band_height]; finger_count]

pub type Feeler {
  hints: [Slot; hint_count] = [0; hint_count],  // the slot that a band was last put in
  keys: [Int; remembered] = [-1; remembered],
  bands: [Bands; remembered] = [no_bands; remembered],
  oldest: Slot = 0,
  by_prize: List<(Int, Bands)> = [],  // scratch space
}

pub fn Feeler.new() -> Box<Feeler> { Box.of(Feeler {}) }

// Returns what each finger would be in. The claw has to be inside the cabinet.
pub inline fn Feeler.contacts(edit self, land: Terrain, at: Vector) -> [Openings; finger_count] {
  level = at.z >> 4
  key = land.site(at.x, at.y) * 32 + level
  hint = (at.y & 31) * 256 + (at.x & 31) * 8 + (level & 7)
  if @keys[@hints[hint]] != key {
    @recall(land, Vector { ..at, z: level * band_height }, key, hint)
  }

  (found, z) = (@bands[@hints[hint]], at.z & (band_height - 1))
  [found[0][z], found[1][z], found[2][z]]
}

fn Feeler.recall(edit self, land: Terrain, at: Vector, key: Int, hint: Int) {
  @bands[@oldest] = land.bands(at)
  @keys[@oldest] = key
  @hints[hint] = @oldest
  @oldest = (@oldest + 1) % remembered
}

// Returns the grip on each prize that two or more fingers touch, in the order of their ids.
pub simd fn Feeler.holds(
  edit self,
  built: Cabinet,
  land: Terrain,
  at: Vector,
  openings: [Int; finger_count],
) -> List<Hold> {
  @by_prize.clear()
  for finger in 0..finger_count {
    land.each_band(finger, at.raised(-slope_run), (owner, band) => {
      index = @by_prize.find_where(((id, _)) => id == owner) else @by_prize.size
      if index == @by_prize.size { @by_prize.push((owner, no_bands)) }
      edit all = @by_prize[index].1[finger]
      for z in 0..band_height { all[z] |= band[z] }
    })
  }

  var found = List<Hold>()
  for (id, bands) in @by_prize {
    if id == terrain.guard { continue }
    felt = grip.feel_by(
      built.claw,
      openings,
      built.prize(id),
      built.stock[id].start.minus(at),
      (finger, opening, rise) => (bands[finger][slope_run + rise] >> opening) & 1 == 1,
    )
    if felt.touching() >= 2 { found.push(Hold { prize: id, grip: felt }) }
  }

  found.sort_by(hold => hold.prize)
  found
}
