import ./cabinet_file
import ./grid { AttemptId }
import ./plain_verdict { distance }
import ./toys { ball, lid, oar, toy }

fn verdict_on(file: Str) -> Verdict {
  built = cabinet_file.parse(file)
  judge(built, Survey.run(built, 20), 0)
}

test "the margin is the distance to the nearest losing point, and no winning point has more" {
  built = cabinet_file.parse(ball(60))
  found = Survey.run(built, 10)
  (plan, wins) = (found.grid, found.ledger.records[0].wins)
  points = List.filled_by(plan.point_count(), number => plan.point(number))
  winners = points.filter(point => wins.has(AttemptId { point: u32(plan.number(point)), drop: 8 }))
  losers = points.filter(point => not winners.has(point))
  margins = winners.map(winner => losers.map(loser => distance(plan, winner, loser)).min() else 0)

  verdict = judge(built, found, 0)
  spot = verdict.sweet_spot else panic("the ball can be won")
  expect spot.margin == margins.max() and spot.drop == patient and verdict.flag is none
  expect (plan.position(spot.point).x - 400 * mm).abs() <= 20 * mm
  expect (plan.position(spot.point).y - 300 * mm).abs() <= 20 * mm
  expect verdict.patient_wins == winners.size and verdict.area == 100 * winners.size
  expect verdict.wins == points.sum(point => found.outcome(point)?.win_count() else 0)
  expect verdict.rushed_wins_there
    == wins.count(attempt => attempt.drop < 8 and winners.has(plan.point(attempt.point)))
}

test "a heavier ball needs better aim" {
  expect verdict_on(ball(30)).patient_wins > verdict_on(ball(120)).patient_wins > 0
}

test "timing matters less if the swing dies away sooner" {
  lively = verdict_on("swing_half_life 20000\n" + ball(60))
  steady = verdict_on("swing_half_life 100\n" + ball(60))
  expect lively.rushed_wins_there < 6 * lively.patient_wins
  expect steady.rushed_wins_there == 8 * steady.patient_wins > 0
}

test "a prize that can't be won is flagged with the reason" {
  expect verdict_on(ball(500)).flag?.reason is some(:never_lifted(:too_heavy(forces)))
    and forces.load > 4905
  expect verdict_on(ball(60) + lid(900)).flag?.reason == :never_lifted(:pinned)
  expect verdict_on(toy("pea", 5, "590 490", "ball 20 20 20")).flag?.reason
    == :never_lifted(:no_grip)

  too_long = verdict_on(oar())
  expect too_long.flag?.reason == :never_won and too_long.wins == 0 and too_long.sweet_spot is none
}

test "a prize's best grip counts even if the fingers go on to take the one above it" {
  stack =
    toy("weight", 900, "400 300", "can 40 40 30") + toy("ball", 10, "400 300", "ball 60 60 60")
  expect verdict_on(stack).flag?.reason is some(:never_lifted(:too_heavy(_)))
}

test "any flag has the time to reach its prize, unless that's within the limit" {
  // The moves to 400, 300 take 1500 and 1000 ms.
  expect verdict_on("time_limit 2500\n" + ball(500)).flag is some(Flag { late_reach_ms: none, .. })
  expect verdict_on("time_limit 2490\n" + ball(500)).flag?.late_reach_ms == 2500
  expect verdict_on("time_limit 2490\n" + ball(60)).flag is none
  expect verdict_on("time_limit 2490\n" + oar()).flag
    == Flag { reason: :never_won, late_reach_ms: 2500 }
}
