import ./cabinet_file
import ./players
import ./recording
import ./toys { ball, lid, toy }
import ./transcript
import ./worlds { Trap, World }

const three = "exact 0 3000\nhasty 60 0\nwild 400 5"

// Counts everything again from the text of each recording and its replay, as an organizer could.
fn expect_true_tally(built: Cabinet, turns: Count, evenings: Count) -> Tally {
  queue = players.parse(three)
  stall = Stall.new(built, built.finger_force, queue, turns)
  var scores = List.filled(queue.size, Score {}), fates = List.filled(built.stock.size, Fate {})
  var hauls = List<Int>()
  for number in 1..=evenings {
    night = Evening.play(stall, number)
    moves = night.recording(stall)
    told = transcript.replay(built, recording.parse(moves), _ => {})
    attempts = told.split_text("\n\n").list()
    for turn, line in moves.lines() {
      player =
        queue.find_where(one => line.contains(" # {one.name} for ")) else panic("nobody played")
      scores[player].turns += 1
      scores[player].winning_turns += attempts[turn].count("WIN")
    }

    for id, edit fate in fates {
      name = built.prize(id).name
      fate.aimed += moves.count(" for {name}\n")
      fate.lifted += attempts.count(attempt => attempt.contains(" lifts {name}\n"))
      fate.won += told.count(" {name}: won\n")
      fate.was_seen = fate.was_seen or night.seen[id]
    }

    hauls.push(told.count(": won\n"))
  }

  tally = compare(built, queue, turns, evenings, [built.finger_force])[0]
  expect tally.scores == scores and tally.fates == fates and tally.hauls == hauls
  tally
}

test "a tally of the full cabinet is what the replays show" {
  set_time_limit(300s)
  tally = expect_true_tally(worlds.heap(700), 40, 4)
  expect tally.hauls.sum() >= 5 and tally.fates.any(fate => fate.lifted > 0 and fate.won == 0)
}

test "a tally with a timer is what the replays show, and the timer changes who wins" {
  set_time_limit(300s)
  tally = expect_true_tally(worlds.heap(1500, time_limit: 2000), 40, 4)
  expect tally.hauls.sum() >= 5
  expect tally.scores != compare(worlds.heap(1500), players.parse(three), 40, 4, [1500])[0].scores
}

test "a tally of several batches is what the replays show, even if a turn wins two prizes" {
  set_time_limit(300s)
  built = cabinet_file.parse(ball() + lid(20) + toy("plum", 60, "130 350", "ball 70 70 70"))
  tally = expect_true_tally(built, 2, 2 * batch_size + 1)
  expect tally.hauls.sum() > tally.scores.sum(score => score.winning_turns)
}

test "a tally of any cabinet is what the replays show" (world: World) {
  set_time_limit(300s)
  _ = expect_true_tally(world.build(), 3, 2)
}

test "a tally is what the replays show when prizes trap each other" (trap: Trap) {
  set_time_limit(300s)
  _ = expect_true_tally(trap.build(), 3, 2)
}

test "a force's tally is that of a cabinet that gives it, whatever else is listed" {
  set_time_limit(300s)
  queue = players.parse(three)
  forces: List<Force> = [100_000, 0, 1500]
  for index, tally in compare(worlds.heap(600), queue, 20, 3, forces) {
    alone = expect_true_tally(worlds.heap(forces[index]), 20, 3)
    expect (tally.force, tally.scores, tally.fates, tally.hauls)
      == (forces[index], alone.scores, alone.fates, alone.hauls)
  }
}
