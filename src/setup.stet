// The numbers that describe a machine, as its organizer gives them.
import ./space { cell_mm, tick_ms }

const max_force = 100_000

// The ranges keep the fixed-point arithmetic inside 64 bits and the swing stable. The winch can't
// pull down as hard as gravity does, and a finger moves at most one cell in a tick.
pub table Setting     | standard: Int | low: Int | high: Int | multiple: Int | unit: Str {
  width               | 600           | 200      | 2000      | cell_mm       | "mm"
  depth               | 500           | 200      | 2000      | cell_mm       | "mm"
  height              | 750           | 200      | 2000      | cell_mm       | "mm"
  chute_width         | 200           | 50       | 1000      | cell_mm       | "mm"
  guard_height        | 100           | 5        | 1000      | cell_mm       | "mm"
  gantry_speed        | 200           | 10       | 1000      | 1             | "mm/s"
  gantry_acceleration | 1500          | 50       | 5000      | 1             | "mm/s²"
  winch_speed         | 250           | 10       | 1000      | 1             | "mm/s"
  winch_acceleration  | 1000          | 50       | 5000      | 1             | "mm/s²"
  cable_length        | 250           | 100      | 1000      | cell_mm       | "mm"
  swing_half_life     | 3000          | 100      | 20_000    | 1             | "ms"
  finger_length       | 110           | 50       | 300       | cell_mm       | "mm"
  finger_reach        | 80            | 30       | 150       | cell_mm       | "mm"
  finger_speed        | 100           | 10       | 500       | 1             | "mm/s"
  finger_force        | 600           | 0        | max_force | 1             | "mN"
  release_delay       | 3000          | 0        | 60_000    | 1             | "ms"
  time_limit          | 0             | 0        | 600_000   | tick_ms       | "ms"
}

// Of each finger, in millinewtons.
pub type Force = Int where 0 <= it <= max_force

pub fn Setting.allows(self, value: Int) -> Bool {
  @low <= value <= @high and value % @multiple == 0
}

pub type Settings { given: Map<Setting, Int> }
  claim every setting, value in @given { setting.allows(value) }

pub fn Settings.standard() -> Settings { Settings { given: Map() } }

pub fn Settings.get(self, setting: Setting) -> Int {
  claim setting.allows(result)

  @given.get(setting) else setting.standard
}

pub fn Settings.is_given(self, setting: Setting) -> Bool { @given.has(setting) }

pub fn Settings.set(edit self, setting: Setting, value: Int) {
  require setting.allows(value)

  @given[setting] = value
}

expect Setting.all.all(setting => setting.allows(setting.standard))
