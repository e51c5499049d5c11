import ./machine { Machine, Stick }
import ./pile { Pile }
import ./setup { Settings }
import ./space { mm }
import ./worlds

fn hold_for(position: Int) -> Int {
  stop = Rails.new(Cabinet.new(Settings.standard())).x.nearest(position)
  stop.lean * stop.ticks
}

test "a tie goes to the shorter hold" {
  expect hold_for(100 * mm) == 0
  expect hold_for(301 * mm) == 100 and hold_for(301 * mm + 1) == 101
}

test "a place past the rail gets the first hold that reaches its end" {
  expect hold_for(525 * mm) == hold_for(600 * mm) and hold_for(75 * mm) == hold_for(0)
}

type Place = Int where 0 <= it <= 600

test "no hold stops the real machine nearer, or as near and sooner" (seed: u32, place: Place) {
  set_time_limit(120s)
  built = worlds.odd(seed)
  rails = Rails.new(built)
  (x, y) = (rails.x.nearest(place * mm), rails.y.nearest(place * mm))
  for lean in [-1, 1] {
    var run = Machine.new(built, Pile.new(built))
    loop {
      for (best, held) in [(x, run.gantry_x), (y, run.gantry_y)] {
        var gantry = copy held
        while gantry.speed != 0 { gantry.brake(built.gantry) }
        expect ((best.position - place * mm).abs(), best.ticks)
          <= ((gantry.position - place * mm).abs(), run.ticks)
        if lean * run.ticks == best.lean * best.ticks { expect gantry.position == best.position }
      }

      if run.ticks > 0 and run.gantry_x.speed == 0 and run.gantry_y.speed == 0 { break }
      run.step(built, Stick { x: lean, y: lean })
    }
  }
}
