import ./cabinet_file
import ./lines { Mistake }
import ./plain_machine
import ./plain_pile
import ./worlds { Trap, World }

test "what's written reads back the same" (attempts: List<Attempt>) {
  expect parse(attempts.map(attempt => attempt.text()).join("\n")) == attempts
}

test "a line is an attempt" {
  expect parse("# Ann\nright+front:20   wait:5 drop # close\n\ndrop") == [
    Attempt {
      moves: [Move { stick: Stick { x: 1, y: -1 }, ms: 20 }, Move { stick: Stick {}, ms: 5 }],
    },
    Attempt { moves: [] },
  ]
}

test "a mistake is reported with its line" {
  expect parse("drop\nright:5") fails Mistake {
    line: some(2),
    message: "an attempt has to end with `drop`",
  }

  for move in ["up:5", "right", "right:", "right:-1", "right:3600001", "right:1.5", "drop"] {
    expect parse("{move} drop") fails Mistake { line: some(1), .. }
  }
}

fn aiming_ticks(line: Str) -> Int {
  built = cabinet_file.parse("prize toy\ngrams 9\nfriction 9\nat 400 300\nbox 5 5 5")
  var ticks = 0
  _ = parse(line)[0].play(built, Pile.new(built), run => ticks += Int(run.phase is :aiming))
  ticks
}

test "moves that fall between ticks add up" {
  expect aiming_ticks("drop") == 0 and aiming_ticks("wait:1 drop") == 1
  expect aiming_ticks("right:15 ".repeat(10) + "drop") == 15
}

fn expect_plays_plainly(built: Cabinet, attempts: [Attempt]) {
  var prizes = Pile.new(built), plain_prizes = plain_pile.Pile.new(built)
  for attempt in attempts {
    var sticks = List<Stick>(), ms = 0
    for move in attempt.moves {
      ms += move.ms
      sticks.grow_to(ms.ceil_div(tick_ms), move.stick)
    }

    var plain = plain_machine.Machine.new(built, plain_prizes)
    run = attempt.play(built, prizes, now => {
      if plain.ticks == sticks.size { plain.press_button() }
      plain.step(built, sticks.get(plain.ticks) else Stick {})
      expect (now.phase, now.at, now.openings) == (plain.phase, plain.at, plain.openings)
      expect (now.gantry_x, now.gantry_y, now.winch)
        == (plain.gantry_x, plain.gantry_y, plain.winch)
      expect now.events == plain.events and now.pile.spots == plain.pile.spots
    })

    (prizes, plain_prizes) = (run.pile, plain.pile)
  }
}

test "every tick of a day's play is the plain machine's" {
  set_time_limit(300s)
  expect_plays_plainly(worlds.heap(1500), parse(worlds.day).first_items(80))
}

type Press = Int where 0 <= it <= 1200
type Presses = List<(Press, Press, Press)> where 1 <= it.size <= 3

test "so is every tick in any other cabinet" (world: World, presses: Presses) {
  set_time_limit(300s)
  written = presses.map(((x, y, wait)) => "right:{550 + x / 2} back:{y / 2} wait:{wait} drop")
  expect_plays_plainly(world.build(), parse(written.join("\n")))
}

test "and in one whose prizes trap each other" (trap: Trap, wait: Press) {
  set_time_limit(300s)
  expect_plays_plainly(trap.build(), parse("right:1500 back:1000 wait:{wait} drop\n".repeat(2)))
}
