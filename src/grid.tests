import ./cabinet_file
import ./motor { Motor }
import ./pile { Pile }
import ./survey { Survey }
import ./toys { ball }

test "the grid covers the rails, on both sides of home" {
  built = cabinet_file.parse(ball())
  plan = Grid.new(built, 50)
  expect plan.columns.map(stop => space.nearest_cell(stop.position))
    == [15, 20, 30, 40, 50, 60, 70, 80, 90, 100, 105]
  expect plan.rows.map(stop => space.nearest_cell(stop.position))
    == [9, 10, 20, 30, 40, 50, 60, 70, 80, 83]
  expect Survey.run(built, 50).attempt_count == 11 * 10 * 9
  expect plan.attempt(plan.point(13), patient).text() == "right:250 front:250 wait:24140 drop"
  expect plan.attempt(plan.point(23), 0).text() == "drop"
  points = List.filled_by(plan.point_count(), number => plan.point(number))
  expect points.sum(point => plan.patch(point).size().x * plan.patch(point).size().y)
    == 450 * mm * 370 * mm
}

test "a point is out of reach, then coasted to, then at rest, as the limit grows" {
  // Its moves take 2500 ms, and the gantry then coasts for 140 ms.
  for (limit, expected) in [
    (2490, Arrival.out_of_reach),
    (2500, :coasting),
    (2630, :coasting),
    (2640, :at_rest(Timing { ticks_to_rest: 114, longest_wait: 0 })),
    (3000, :at_rest(Timing { ticks_to_rest: 114, longest_wait: 36 })),
    (0, :at_rest(Timing { ticks_to_rest: 114, longest_wait: 2400 })),
  ] {
    plan = Grid.new(cabinet_file.parse("time_limit {limit}\n{ball()}"), 100)
    expect plan.arrival(Point { column: 4, row: 3 }) == expected
  }
}

fn landing(built: Cabinet, attempt: Attempt) -> Vector {
  var at = Vector {}
  _ = attempt.play(built, Pile.new(built), now => if now.phase is :closing { at = now.at })
  at
}

test "a patient drop on a long, heavily damped cable lands under the gantry" {
  built = cabinet_file.parse("""
    swing_half_life 100\ncable_length 1000\nheight 1400
    gantry_speed 1000\ngantry_acceleration 5000\nwinch_speed 1000\nwinch_acceleration 5000
    {ball()}
    """)
  (plan, point) = (Grid.new(built, 100), Point { column: 4, row: 3 })
  expect landing(built, plan.attempt(point, patient)).x
    == space.nearest_cell(plan.position(point).x)
}

type CableCells = Int where 20 <= it <= 200
type Degrees = Int where 0 <= it < 360

test "a patient drop waits until a hundredth of any swing is left" (
  cells: CableCells,
  phase: Degrees,
) {
  for half_life in [100, 120, 150, 200, 250, 320, 400, 460, 600, 1000, 3000, 20_000] {
    built = cabinet_file.parse(
      "height 1400\ncable_length {5 * cells}\nswing_half_life {half_life}\n{ball()}"
    )
    (rope, wait) =
      (cable.Cable.new(built.shortest_cable, half_life), Grid.new(built, 500).waits[patient])

    // Without damping, it would swing 100 mm.
    (angle, frequency) =
      (F64(phase).to_radians(), (F64(space.gravity) / F64(built.shortest_cable)).sqrt())
    var swing = cable.Swing {
      position: i32((1e8 * angle.cos()).to_int() else panic("it's finite")),
      speed: i32((1e8 * frequency * angle.sin()).to_int() else panic("it's finite")),
    }

    for tick in 0..wait + 300 {
      if tick >= wait { expect swing.position.abs() <= mm }
      _ = swing.advance(Motor.at_rest(0), rope)
    }
  }
}
