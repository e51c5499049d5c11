import ./cells { cells_where }
import ./setup { Setting }

fn cube(side: Int) -> Prize {
  bounds = Bounds { low: Vector {}, high: Vector { x: side, y: side, z: side } }
  Prize.new("cube", 50, 50, Shape.of(cells_where(bounds, _ => true)))
}

fn with_setting(setting: Setting, value: Int) -> Cabinet {
  var settings = Settings.standard()
  settings.set(setting, value)
  Cabinet.new(settings)
}

test "the walls, the floor and the guard are solid, and the chute is open" {
  cabinet = Cabinet.new(Settings.standard())
  speck = cube(1).shape
  for x in [-1, 0, 39, 40, 41, 119, 120] {
    for y in [-1, 0, 39, 40, 41, 99, 100] {
      for z in [-50, -1, 0, 19, 20] {
        is_wall = not (0 <= x < 120 and 0 <= y < 100)
        is_floor = z < 0 and max(x, y) >= 40
        is_guard = z < 20 and max(x, y) == 40
        expect cabinet.blocks(speck, Vector { x, y, z }) == (is_wall or is_floor or is_guard)
      }
    }
  }
}

test "a prize is lowered onto the floor, another prize or the guard" {
  var cabinet = Cabinet.new(Settings.standard())
  for (x, y) in [(300, 300), (345, 300), (200, 100)] { cabinet.add_prize(cube(10), x, y) }
  expect cabinet.stock.map(stocked => stocked.start)
    == [Vector { x: 55, y: 55 }, Vector { x: 64, y: 55, z: 10 }, Vector { x: 35, y: 15, z: 20 }]
}

test "a prize that doesn't fit is refused" {
  var cabinet = Cabinet.new(Settings.standard())
  expect cabinet.add_prize(cube(10), 580, 300) fails :prize_outside
  expect cabinet.add_prize(cube(10), 100, 100) fails :prize_in_chute
  cabinet.add_prize(cube(40), 400, 300)
  expect cabinet.add_prize(cube(35), 400, 300) fails :prize_too_high
  cabinet.add_prize(cube(34), 400, 300)
  expect cabinet.stock.size == 2
}

test "settings that don't fit together are refused" {
  expect with_setting(:chute_width, 500) fails :chute_too_wide
  expect with_setting(:finger_reach, 100) fails :chute_too_narrow
  expect with_setting(:guard_height, 370) fails :claw_too_low
  expect with_setting(:guard_height, 365).home == Vector { x: 20, y: 20, z: 74 }
}
