import ./cabinet_file
import ./lines { Mistake }

test "what's written reads back the same" (attempts: List<Attempt>) {
  expect parse(attempts.map(attempt => attempt.text()).join("\n")) == attempts
}

test "a line is an attempt" {
  expect parse("# Ann\nright+front:20   wait:5 drop # close\n\ndrop") == [
    Attempt {
      moves: [Move { stick: Stick { x: 1, y: -1 }, ms: 20 }, Move { stick: Stick {}, ms: 5 }],
    },
    Attempt { moves: [] },
  ]
}

test "a mistake is reported with its line" {
  expect parse("drop\nright:5") fails Mistake {
    line: some(2),
    message: "an attempt has to end with `drop`",
  }

  for move in ["up:5", "right", "right:", "right:-1", "right:3600001", "right:1.5", "drop"] {
    expect parse("{move} drop") fails Mistake { line: some(1), .. }
  }
}

fn aiming_ticks(line: Str) -> Int {
  built = cabinet_file.parse("prize toy\ngrams 9\nfriction 9\nat 400 300\nbox 5 5 5")
  var ticks = 0
  _ = parse(line)[0].play(built, Pile.new(built), run => ticks += Int(run.phase is :aiming))
  ticks
}

test "moves that fall between ticks add up" {
  expect aiming_ticks("drop") == 0 and aiming_ticks("wait:1 drop") == 1
  expect aiming_ticks("right:15 ".repeat(10) + "drop") == 15
}
