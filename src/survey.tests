import ./cabinet_file
import ./worlds { World }

const one_ball = "prize ball\ngrams 60\nfriction 50\nat 400 300\nball 80 80 80\n"

// The plain version plays each recording from its text, on one core and to its very end.
fn expect_replays_agree(built: Cabinet, found: Survey, point: Point) {
  for drop in 0..drops_per_point {
    attempt = recording.parse(found.attempt(point, drop).text())[0]
    var dropped_from = (0, 0)
    run = attempt.play(built, Pile.new(built), now => {
      if now.events.size == 1 and now.phase is :closing {
        dropped_from = (now.gantry_x.position, now.gantry_y.position)
      }
    })

    expect dropped_from == (found.columns[point.column].position, found.rows[point.row].position)
    expect run.events[1..] == point.findings.filter(it => it.drop == drop).map(it => it.event)
  }
}

test "every attempt of a survey replays the same" {
  built =
    cabinet_file.parse(one_ball + "prize can\ngrams 80\nfriction 60\nat 300 300\ncan 55 55 90")
  found = Survey.run(built, 40)
  expect found.points.count(point => point.findings.any(it => it.event is :won(_))) >= 4
  for point in found.points { expect_replays_agree(built, found, point) }
}

test "so do those in any other cabinet" (world: World) {
  set_time_limit(300s)
  built = world.build()
  found = Survey.run(built, if max(built.size.x, built.size.y) > 120 { 180 } else { 85 })
  for point in found.points.sorted_by(it => -it.findings.size).first_items(3) {
    expect_replays_agree(built, found, point)
  }
}

test "the grid covers the rails, on both sides of home" {
  found = Survey.run(cabinet_file.parse(one_ball), 50)
  expect found.columns.map(stop => space.nearest_cell(stop.position))
    == [15, 20, 30, 40, 50, 60, 70, 80, 90, 100, 105]
  expect found.rows.map(stop => space.nearest_cell(stop.position))
    == [9, 10, 20, 30, 40, 50, 60, 70, 80, 83]
  expect found.attempt_count() == 11 * 10 * 9
  expect found.attempt(found.points[13], patient).text() == "right:250 front:250 wait:24140 drop"
  expect found.attempt(found.points[23], 0).text() == "drop"
  expect found.points.sum(point => found.patch(point).size().x * found.patch(point).size().y)
    == 450 * mm * 370 * mm
}
