import random
import ./cabinet_file
import ./grid { drops_per_point }
import ./pile { Forces, Hold }
import ./plain_machine
import ./plain_verdict { Finding, Tried }
import ./recording
import ./report
import ./setup { Setting }
import ./space { mm }
import ./toys { ball }
import ./verdict
import ./worlds { Extreme, Trap, World }

// A time limit that may end any move or wait in an odd cabinet.
type Ticks = Int where 1 <= it <= 500

// This asks where the gantry really goes, and doesn't add up any moves.
fn gets_to(built: Cabinet, plan: Grid, point: Point) -> Bool {
  plain_machine.gantry_stop(built, plan.attempt(point, 0)) == plan.position(point)
}

// Returns the drops that the map should make at a point.
fn drops_at(built: Cabinet, plan: Grid, point: Point) -> List<Int> {
  if built.timer.limit_ticks is not none and not gets_to(built, plan, point) { return [] }
  List.filled_by(drops_per_point, drop => drop)
}

fn all_findings(built: Cabinet, plan: Grid) -> List<Tried> {
  var points =
    List.filled_by(plan.point_count(), number => Tried { at: plan.point(number), findings: [] })
  course = Course.new(built, plan)
  for strip in 0..course.strip_count() {
    var crew = Crew.new(course, strip)
    for row in 0..plan.rows.size {
      crew.lower(row)
      for column in crew.first..crew.first + crew.columns.size {
        edit tried = points[plan.number(Point { column, row })]
        for drop in drops_at(built, plan, tried.at) {
          for event in crew.finish(row, column, drop) {
            tried.findings.push(Finding { drop, event })
          }
        }
      }
    }
  }

  points
}

// Each attempt, against its replay.

// The map has a weak grip for each prize. A replay has the best of them, unless one held.
fn expect_same_story(told: [Event], mapped: [Event]) {
  expect told.filter(it => it is not :too_weak(_, _))
    == mapped.filter(it => it is not :too_weak(_, _))
  if told is [:too_weak(_, best)] and best.support > 0 {
    expect mapped.has(told[0])
    expect not mapped.any(it => it is :too_weak(_, forces) and forces.is_better_than(best))
  } else if told is [:gripped(_, _), ..] {
    expect not told.any(it => it is :too_weak(_, _))
  } else {
    expect mapped.is_empty()
  }
}

// The plain version plays each recording from its text, on one core and to its very end. This
// returns the events of all those replays.
fn expect_replays_agree(built: Cabinet, plan: Grid, point: Tried) -> List<Event> {
  var events = List<Event>()
  for drop in drops_at(built, plan, point.at) {
    attempt = recording.parse(plan.attempt(point.at, drop).text())[0]
    var dropped_from = (0, 0)
    run = attempt.play(built, Pile.new(built), now => {
      if now.phase is :closing {
        dropped_from = (now.gantry_x.position, now.gantry_y.position)
      }
    })

    // The first drop is as soon as the gantry stops, so it's late just if the gantry is.
    if not plain_machine.read_sticks(built, plan.attempt(point.at, 0)).1 {
      expect dropped_from
        == (plan.columns[point.at.column].position, plan.rows[point.at.row].position)
    }

    mapped = point.findings.filter(it => it.drop == drop).map(it => it.event)
    expect_same_story(run.events.filter(it => it is not :time_up)[1..], mapped)
    expect mapped.filter(it => it is :too_weak(_, _))
      == run.misses.by_prize
        .filter(it => it.forces.support > 0)
        .map(it => Event.too_weak(it.hold, it.forces))
    events.extend(run.events)
  }

  events
}

test "every attempt of a survey replays the same" {
  built = cabinet_file.parse(ball() + "prize can\ngrams 80\nfriction 60\nat 300 300\ncan 55 55 90")
  plan = Grid.new(built, 40)
  points = all_findings(built, plan)
  expect points.count(point => point.findings.any(it => it.event is :won(_))) >= 4
  for point in points { _ = expect_replays_agree(built, plan, point) }
}

// The limits end the first move, the second, the rushed drops' waits and the patient one's.
test "a survey's attempts replay the same in a heap, with or without a timer" {
  set_time_limit(300s)
  limit = each(0, 10, 1100, 2000, 3000, 9000)
  (force, spacing) = if limit == 0 { (each(700, 3000), 60) } else { (1500, 70) }
  built = worlds.heap(force, limit)
  plan = Grid.new(built, spacing)
  for point in all_findings(built, plan) { _ = expect_replays_agree(built, plan, point) }
}

test "a survey's attempts replay the same in any cabinet" (world: World) {
  set_time_limit(300s)
  built = world.build()
  plan = Grid.new(built, if max(built.size.x, built.size.y) > 120 { 180 } else { 85 })
  points = all_findings(built, plan)
  for point in points.sorted_by(it => -it.findings.size).first_items(3) {
    _ = expect_replays_agree(built, plan, point)
  }
}

test "a survey's attempts replay the same when prizes trap each other" (trap: Trap) {
  set_time_limit(300s)
  built = trap.build()
  plan = Grid.new(built, 100)
  for point in all_findings(built, plan) {
    if not point.findings.is_empty() { _ = expect_replays_agree(built, plan, point) }
  }
}

// This includes the points where the survey found nothing, which a scout may have given up on.
test "all of a survey's attempts near the prizes replay the same, at extreme settings" {
  set_time_limit(300s)
  var rng = random.new(each(0..12))
  tweaks =
    List.filled_by(3, _ => (Setting.all[rng.below(Setting.all.size)], Extreme.all[rng.below(2)]))
  built = World { tweaks, toys: worlds.scatter(edit rng, 6, [:feather, :light, :middle]) }.build()
  plan = Grid.new(built, 35)
  for point in all_findings(built, plan) {
    at = plan.position(point.at)
    if 210 * mm <= at.x <= 330 * mm and 100 * mm <= at.y <= 220 * mm {
      _ = expect_replays_agree(built, plan, point)
    }
  }
}

test "a survey's attempts replay the same if the gantry stops within a tick of the limit" {
  set_time_limit(300s)
  built = cabinet_file.parse("time_limit {10 * each(262..267)}\n{ball()}")
  plan = Grid.new(built, 100)
  points = all_findings(built, plan)
  expect plan.attempt(Point { column: 4, row: 3 }, 0).text() == "right:1500 back:1000 wait:140 drop"
  expect points.any(point => point.findings.any(it => it.event is :won(_)))
  for point in points { _ = expect_replays_agree(built, plan, point) }
}

test "a survey's attempts replay the same if the gantry still coasts as the claw rises" {
  set_time_limit(300s)
  built = cabinet_file.parse("""
    time_limit {each(2000, 2500, 4000)}\ngantry_acceleration 50\nfinger_force 3000
    winch_speed 1000\nwinch_acceleration 5000\nfinger_speed 500
    {ball(place: "270 110")}
    """)
  plan = Grid.new(built, 60)
  points = all_findings(built, plan)
  expect points.any(point => point.findings.any(it => it.event is :won(_)))
  for point in points { _ = expect_replays_agree(built, plan, point) }
}

test "the map counts drops at just the points that the gantry gets to" (seed: u32, limit: Ticks) {
  set_time_limit(300s)
  built = worlds.odd(seed, 10 * limit)
  found = Survey.run(built, 45)
  points = List.filled_by(found.grid.point_count(), number => found.grid.point(number))
  missed = points.filter(point => not gets_to(built, found.grid, point))
  expect points.filter(point => found.outcome(point) is none) == missed
  for record in found.ledger.records {
    for win in record.wins { expect not missed.has(found.grid.point(win.point)) }
    if record.closest is some((attempt, _)) {
      expect not missed.has(found.grid.point(attempt.point))
    }
  }

  expect found.reach_limit_ms() == if missed.is_empty() { none } else { 10 * limit }
  attempts = 9 * (points.size - missed.size)
  expect report.text(built, found, []).starts_with("{attempts.with_commas()} attempts")
}

// The verdicts, against the plain ones.

fn expect_records_are_enough(built: Cabinet, spacing: Spacing) {
  found = Survey.run(built, spacing)
  points = all_findings(built, found.grid)
  for id in 0..built.stock.size {
    expect verdict.judge(built, found, id) == plain_verdict.judge(built, found.grid, points, id)
  }

  for point in points {
    winners = point.findings.filter(it => it.event is :won(_)).map(it => it.drop)
    expect (found.outcome(point.at) is none) == drops_at(built, found.grid, point.at).is_empty()
    outcome = found.outcome(point.at) else continue
    expect outcome.win_count() == Set.of(winners).size
    expect outcome.has_lifted == point.findings.any(it => it.event is :lifted(_))
  }
}

test "a heap's records give the verdicts that all its events would, with or without a timer" {
  set_time_limit(300s)
  expect_records_are_enough(worlds.heap(1000, time_limit: each(0, 2000)), 35)
}

test "any cabinet's records give the verdicts that all its events would" (world: World) {
  set_time_limit(300s)
  built = world.build()
  expect_records_are_enough(built, if max(built.size.x, built.size.y) > 120 { 180 } else { 60 })
}

// Flags.

// The expected flags come from replays alone, without the survey's own list of events.
fn expect_true_flags(built: Cabinet) {
  found = Survey.run(built, 90)
  var events = List<Event>()
  for point in all_findings(built, found.grid) {
    events.extend(expect_replays_agree(built, found.grid, point))
  }

  for id in 0..built.stock.size {
    judged = verdict.judge(built, found, id)
    expect (judged.flag?.reason is some(:never_lifted(_))) == not events.has(:lifted(id))
    expect (judged.flag is none) == (events.has(:lifted(id)) and events.has(:won(id)))
    expect judged.wins == events.count(event => event == :won(id))
  }
}

test "in an odd cabinet, a prize is flagged just if no replay lifts or wins it" (
  seed: u32,
  limit: Ticks,
) {
  set_time_limit(300s)
  for time_limit in [0, 10 * limit] { expect_true_flags(worlds.odd(seed, time_limit)) }
}

test "odd cabinets have plenty of prizes with each kind of flag, and with none" {
  set_time_limit(300s)
  var flags = List<verdict.Reason?>()
  for seed in 0..200 {
    built = worlds.odd(u32(seed))
    found = Survey.run(built, 90)
    for id in 0..built.stock.size { flags.push(verdict.judge(built, found, id).flag?.reason) }
  }

  expect flags.count(flag => flag is none) >= 20
  expect flags.count(flag => flag == :never_won) >= 20
  expect flags.count(flag => flag is some(:never_lifted(_))) >= 20
}

// The expected reasons come from every grip that the plain machine tries, and not from any events.
fn expect_true_reasons(built: Cabinet, spacing: Spacing) {
  found = Survey.run(built, spacing)
  var tries = List<(Hold, Forces)>()
  for number in 0..found.grid.point_count() {
    point = found.grid.point(number)
    for drop in drops_at(built, found.grid, point) {
      tries.extend(plain_machine.play(built, found.grid.attempt(point, drop)).tries)
    }
  }

  for id in 0..built.stock.size {
    some(:never_lifted(obstacle)) = verdict.judge(built, found, id).flag?.reason else continue
    grips =
      tries.filter(((hold, forces)) => hold.prize == id and forces.support > 0).map(it => it.1)
    expect (obstacle is :no_grip) == grips.is_empty()
    expect (obstacle is :pinned) == grips.any(forces => forces.load <= forces.support)
    if obstacle is :too_heavy(best) {
      expect grips.has(best) and not grips.any(forces => forces.is_better_than(best))
    }
  }
}

test "in a heap, the reason that a prize was never lifted is true" {
  set_time_limit(300s)
  expect_true_reasons(worlds.heap(700, time_limit: each(0, 2000)), 90)
}

test "in an odd cabinet, the reason that a prize was never lifted is true" (
  seed: u32,
  limit: Ticks,
) {
  set_time_limit(300s)
  for time_limit in [0, 10 * limit] { expect_true_reasons(worlds.odd(seed, time_limit), 90) }
}

test "a flag gives an exact player's time to its prize, just if that's too long" (
  seed: u32,
  limit: Ticks,
) {
  set_time_limit(300s)
  built = worlds.odd(seed, 10 * limit)
  found = Survey.run(built, 90)
  verdicts = List.filled_by(built.stock.size, id => verdict.judge(built, found, id))
  printed = report.text(built, found, verdicts).lines().map(line => "{line}")
  for id, judged in verdicts {
    ms = plain_verdict.reach_ms(built, id)
    in_text = printed.first_where(line => line.starts_with("  {built.prize(id).name}: ")) else ""
    for words in [in_text, report.summary(built, judged)] {
      expect words.cut_text(". Reaching it one way at a time takes ").1
        == if judged.flag is not none and ms > 10 * limit { "{ms} ms." } else { none }
    }
  }
}
