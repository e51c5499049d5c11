import ./cabinet_file
import ./pile { Pile }

const one_ball = "prize ball\ngrams 60\nfriction 50\nat 400 300\nball 80 80 80\n"

test "the grid covers the rails, on both sides of home" {
  plan = Grid.new(cabinet_file.parse(one_ball), 50)
  expect plan.columns.map(stop => space.nearest_cell(stop.position))
    == [15, 20, 30, 40, 50, 60, 70, 80, 90, 100, 105]
  expect plan.rows.map(stop => space.nearest_cell(stop.position))
    == [9, 10, 20, 30, 40, 50, 60, 70, 80, 83]
  expect plan.attempt_count() == 11 * 10 * 9
  expect plan.attempt(plan.point(13), patient).text() == "right:250 front:250 wait:24140 drop"
  expect plan.attempt(plan.point(23), 0).text() == "drop"
  points = List.filled_by(plan.point_count(), number => plan.point(number))
  expect points.sum(point => plan.patch(point).size().x * plan.patch(point).size().y)
    == 450 * mm * 370 * mm
}

fn landing(built: Cabinet, attempt: Attempt) -> Vector {
  var at = Vector {}
  _ = attempt.play(built, Pile.new(built), now => if now.phase is :closing { at = now.at })
  at
}

test "a patient drop on a long, heavily damped cable lands under the gantry" {
  built = cabinet_file.parse("""
    swing_half_life 100\ncable_length 1000\nheight 1400
    gantry_speed 1000\ngantry_acceleration 5000\nwinch_speed 1000\nwinch_acceleration 5000
    {one_ball}
    """)
  (plan, point) = (Grid.new(built, 100), Point { column: 4, row: 3 })
  expect landing(built, plan.attempt(point, patient)).x
    == space.nearest_cell(plan.position(point).x)
}
