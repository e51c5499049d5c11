import ./cabinet_file
import ./lines { Mistake }
import ./plain_machine
import ./plain_pile
import ./worlds { Trap, World }

test "what's written reads back the same" (attempts: List<Attempt>) {
  expect parse(attempts.map(attempt => attempt.text()).join("\n")) == attempts
}

test "a line is an attempt" {
  expect parse("# Ann\nright+front:20   wait:5 drop # close\n\ndrop") == [
    Attempt {
      moves: [Move { stick: Stick { x: 1, y: -1 }, ms: 20 }, Move { stick: Stick {}, ms: 5 }],
    },
    Attempt { moves: [] },
  ]
}

test "aiming one way at a time leaves out the moves that take no time" {
  expect Attempt.one_way_at_a_time(30, -20, 10).text() == "right:30 front:20 wait:10 drop"
  expect Attempt.one_way_at_a_time(-30, 0, 0).text() == "left:30 drop"
  expect Attempt.one_way_at_a_time(0, 20, 0).text() == "back:20 drop"
}

test "a mistake is reported with its line" {
  expect parse("drop\nright:5") fails Mistake {
    line: some(2),
    message: "an attempt has to end with `drop`",
  }

  for move in ["up:5", "right", "right:", "right:-1", "right:3600001", "right:1.5", "drop"] {
    expect parse("{move} drop") fails Mistake { line: some(1), .. }
  }
}

const toy = "prize toy\ngrams 9\nfriction 9\nat 400 300\nbox 5 5 5"

fn aiming_ticks(line: Str, time_limit: Int = 0) -> Int {
  built = cabinet_file.parse("time_limit {time_limit}\n{toy}")
  var ticks = 0
  _ = parse(line)[0].play(built, Pile.new(built), run => ticks += Int(run.phase is :aiming))
  ticks
}

test "moves that fall between ticks add up" {
  expect aiming_ticks("drop") == 0 and aiming_ticks("wait:1 drop") == 1
  expect aiming_ticks("right:15 ".repeat(10) + "drop") == 15
}

test "the timer counts every move and wait, however they're split" {
  expect aiming_ticks("right:15 ".repeat(10) + "drop", time_limit: 100) == 10
  expect aiming_ticks("wait:0 left:1 wait:3600000 back:5 drop", time_limit: 10) == 1
  expect aiming_ticks("wait:3600000 drop", time_limit: 600_000) == 60_000
  expect aiming_ticks("wait:90 drop", time_limit: 100) == 9
}

test "time is only up for an attempt that adds up to more than the limit" {
  built = cabinet_file.parse("time_limit 100\n{toy}")
  for (moves, is_late) in [
    ("", false),
    ("right:95 wait:5 left:0", false),
    ("right:95 wait:6", true),
    ("right:100 wait:0 left:1", true),
  ] {
    run = parse("{moves} drop")[0].play(built, Pile.new(built), _ => {})
    expect run.events.has(:time_up) == is_late
  }
}

test "an attempt is cut off at the limit, with no empty move left over" {
  for (limit, kept) in [
    (0, "right:95 back:5 wait:20 drop"),
    (90, "right:90 drop"),
    (100, "right:95 back:5 drop"),
    (110, "right:95 back:5 wait:10 drop"),
    (130, "right:95 back:5 wait:20 drop"),
  ] {
    built = cabinet_file.parse("time_limit {limit}\n{toy}")
    expect parse("right:95 back:5 wait:20 drop")[0].cut_off(built.timer).text() == kept
  }
}

fn expect_plays_plainly(built: Cabinet, attempts: [Attempt]) {
  var prizes = Pile.new(built), plain_prizes = plain_pile.Pile.new(built)
  for attempt in attempts {
    (sticks, is_cut_off) = plain_machine.read_sticks(built, attempt)
    var plain = plain_machine.Machine.new(built, plain_prizes)
    run = attempt.play(built, prizes, now => {
      if plain.ticks == sticks.size { plain.begin_drop(is_cut_off) }
      plain.step(built, sticks.get(plain.ticks) else Stick {})
      expect (now.phase, now.at, now.openings) == (plain.phase, plain.at, plain.openings)
      expect (now.gantry_x, now.gantry_y, now.winch)
        == (plain.gantry_x, plain.gantry_y, plain.winch)
      expect now.events == plain.events and now.pile.spots == plain.pile.spots
    })

    (prizes, plain_prizes) = (run.pile, plain.pile)
  }
}

test "every tick of a day's play is the plain machine's" {
  set_time_limit(300s)
  expect_plays_plainly(worlds.heap(1500), parse(worlds.day).first_items(80))
}

type Press = Int where 0 <= it <= 1200
type Presses = List<(Press, Press, Press)> where 1 <= it.size <= 3

test "every tick in any cabinet is the plain machine's" (world: World, presses: Presses) {
  set_time_limit(300s)
  written = presses.map(((x, y, wait)) => "right:{550 + x / 2} back:{y / 2} wait:{wait} drop")
  expect_plays_plainly(world.build(), parse(written.join("\n")))
}

test "every tick is the plain machine's when prizes trap each other" (trap: Trap, wait: Press) {
  set_time_limit(300s)
  expect_plays_plainly(trap.build(), parse("right:1500 back:1000 wait:{wait} drop\n".repeat(2)))
}

test "with a timer, every tick of a day's play is that of the recording cut off" {
  set_time_limit(300s)
  expect_plays_plainly(worlds.heap(1500, each(10, 1500, 3000)), parse(worlds.day).first_items(40))
}

type Ticks = Int where 1 <= it <= 300

test "with a timer, every tick in an odd cabinet is that of the recording cut off" (
  seed: u32,
  limit: Ticks,
  presses: Presses,
) {
  set_time_limit(300s)
  written = presses.map(((x, y, wait)) => "right:{x} wait:{wait} left+back:{y} drop")
  expect_plays_plainly(worlds.odd(seed, 10 * limit), parse(written.join("\n")))
}
