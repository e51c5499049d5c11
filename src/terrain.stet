// The freshly stocked cabinet as the claw feels it. A survey asks the same questions of it over and
// over, so the prizes' masks are turned on their side, and one AND tests a finger at every opening.
//
// The claw is made of squares of four cells, so this works with the corners at their middles. A
// `site` is the number of one such corner of the floor, and stands for everything above it.
import ./cabinet { Cabinet }
import ./claw { Claw, finger_count }
import ./shape { Shape, max_cells_across }
import ./space { Vector }

// Bit n is set if the finger would be in something at opening n.
pub type Openings = u32

// No finger has an opening of 0, so the first one's bit 0 stands for the hub.
pub const hub: Openings = 1

// One finger's Openings at some heights in a row, from the bottom.
pub const band_height = 16
pub type Band = [Openings; band_height]

pub const guard = -1

// The heights from `low` up to `high` that one prize or the guard fills at a site. Each leads to
// the site's next highest.
pub data Run { low: i16, high: i16, owner: i32, next: u32 }

const no_run = Run { low: 0, high: i16.min_value(), owner: guard, next: 0 }

const tallest_claw = 64
const lowest_offset = -(tallest_claw + band_height)
const offset_count = band_height - lowest_offset

// What one finger has above one site, which for each opening is one unbroken piece or nothing. The
// tables are for each height of the claw above some level, from `lowest_offset`.
pub type Probe {
  // From the claw's origin to the lowest of the pieces.
  x: i16,
  y: i16,
  z: i16,
  step: i32,  // the same, in sites

  openings: Openings = 0,
  starts_below: [Openings; offset_count] = [0; offset_count],
  ends_above: [Openings; offset_count] = [0; offset_count],
}

pub fn Probe.corner(self) -> Vector { Vector { x: @x, y: @y, z: @z } }

pub type Terrain {
  pub readonly stride: Int,                // the number of sites in a row
  pub readonly probes: List<List<Probe>>,  // for each finger
  runs: List<Run>,                         // begins with each site's highest
}

pub fn Terrain.new(built: Cabinet) -> Terrain {
  stride = built.size.x + 1
  sites = stride * (built.size.y + 1)
  var land = Terrain {
    stride,
    probes: List.filled_by(finger_count, finger => probes_of(built.claw, finger, stride)),
    runs: List.filled(sites + 1, Run { ..no_run, next: u32(sites) }),
  }

  for along in 0..=built.chute_width + 1 {
    for across in built.chute_width..=built.chute_width + 1 {
      land.add_run(land.site(along, across), 0, built.guard_height, guard)
      land.add_run(land.site(across, along), 0, built.guard_height, guard)
    }
  }

  for id, stocked in built.stock {
    at = stocked.start
    each_run(stocked.prize.shape, (x, y, low, high) => {
      land.add_run(land.site(at.x + x, at.y + y), at.z + low, at.z + high, id)
    })
  }

  land
}

pub fn Terrain.site(self, x: Int, y: Int) -> Int { y * @stride + x }

pub fn Terrain.top(self, site: Int) -> i16 { max(@runs[site].high, 0) }

// Returns what each finger would be in, with the claw at `at` and at the heights above it.
pub simd fn Terrain.bands(self, at: Vector) -> [Band; finger_count] {
  var found: [Band; finger_count] = [[0; band_height]; finger_count]
  for finger in 0..finger_count {
    var all: Band = [0; band_height]
    @each_band(finger, at, (_, band) => {
      for z in 0..band_height { all[z] |= band[z] }
    })

    found[finger] = all
  }

  found
}

// Passes on what one finger's band is made of: a part for each run, with the run's owner.
pub inline fn Terrain.each_band(self, finger: Int, at: Vector, add: fn(Int, Band)) {
  (site, bottom) = (Int(u32(@site(at.x, at.y))), Int(i16(at.z)))
  for probe in @probes[finger] {
    var run = @runs[site + probe.step]
    while run.high > bottom + probe.z {
      below_top = table_band(probe.starts_below, bottom - run.high)
      above_bottom = table_band(probe.ends_above, bottom - run.low)
      var band: Band = [0; band_height]
      for z in 0..band_height { band[z] = below_top[z] & above_bottom[z] }
      add(run.owner, band)
      run = @runs[run.next]
    }
  }
}

// Beyond its ends a table would only repeat itself.
inline fn table_band(masks: [Openings; offset_count], offset: Int) -> [Openings] {
  first = offset.clamp(lowest_offset, 0) - lowest_offset
  masks[first..first + band_height]
}

fn Terrain.add_run(edit self, site: Int, low: Int, high: Int, owner: Int) {
  var place = site, run = Run { low: i16(low), high: i16(high), owner: i32(owner), next: 0 }
  loop {
    next = @runs[place].next
    if @runs[place].high < run.high { run = replace(edit @runs[place], Run { ..run, next }) }
    if run.high == no_run.high { return }
    if @runs[next].high == no_run.high {
      @runs[place].next = u32(@runs.size)
      return @runs.push(Run { ..run, next })
    }

    place = next
  }
}

// Passes on the x, y, low and high of each run of corners that touch a prize's cells.
pub inline fn each_run(body: Shape, add: fn(Int, Int, Int, Int)) {
  size = body.bounds.high
  var lows = [0; max_cells_across]

  // The widest prize has one more corner than fits in a mask.
  for first in 0..=size.x by max_cells_across {
    for y in 0..=size.y {
      var below: u64 = 0
      for z in 0..=size.z {
        cells = body.row(y - 1, z) | body.row(y, z)
        corners = if first == 0 { cells | (cells <<% 1) } else { cells >> (max_cells_across - 1) }
        var changes = corners ^ below
        while changes != 0 {
          x = changes.trailing_zeros()
          if (below >> x) & 1 == 0 { lows[x] = z } else { add(first + x, y, lows[x], z) }
          changes &= changes - 1
        }

        below = corners
      }
    }
  }
}

fn probes_of(grabber: Claw, finger: Int, stride: Int) -> List<Probe> {
  var probes = List<Probe>()
  if finger == 0 { add_part(edit probes, grabber.hub_posts, hub, stride) }
  for opening in claw.closed..=grabber.open {
    add_part(edit probes, grabber.finger_posts(finger, opening), u32(1) << opening, stride)
  }

  probes
}

fn add_part(edit probes: List<Probe>, posts: [claw.Post], opening: Openings, stride: Int) {
  for post in posts {
    step = post.foot.y * stride + post.foot.x
    index = probes.find_where(it => it.step == step and it.openings & opening == 0) else probes.size
    if index == probes.size {
      probes.push(Probe {
        x: i16(post.foot.x),
        y: i16(post.foot.y),
        z: tallest_claw,
        step: i32(step),
      })
    }

    edit probe = probes[index]
    probe.z = min(probe.z, i16(post.foot.z))
    probe.openings |= opening
    for edit mask in probe.starts_below[..-post.foot.z - lowest_offset] { mask |= opening }
    for edit mask in probe.ends_above[1 - post.top - lowest_offset..] { mask |= opening }
  }
}
