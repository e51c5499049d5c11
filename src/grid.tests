import ./cabinet_file

const one_ball = "prize ball\ngrams 60\nfriction 50\nat 400 300\nball 80 80 80\n"

test "the grid covers the rails, on both sides of home" {
  plan = Grid.new(cabinet_file.parse(one_ball), 50)
  expect plan.columns.map(stop => space.nearest_cell(stop.position))
    == [15, 20, 30, 40, 50, 60, 70, 80, 90, 100, 105]
  expect plan.rows.map(stop => space.nearest_cell(stop.position))
    == [9, 10, 20, 30, 40, 50, 60, 70, 80, 83]
  expect plan.attempt_count() == 11 * 10 * 9
  expect plan.attempt(plan.point(13), patient).text() == "right:250 front:250 wait:24140 drop"
  expect plan.attempt(plan.point(23), 0).text() == "drop"
  points = List.filled_by(plan.point_count(), number => plan.point(number))
  expect points.sum(point => plan.patch(point).size().x * plan.patch(point).size().y)
    == 450 * mm * 370 * mm
}
