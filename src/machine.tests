import ./cabinet_file

fn ball(grams: Int = 60) -> Text {
  "prize ball\ngrams {grams}\nfriction 50\nat 400 300\nball 80 80 80\n"
}

// With the standard gantry, this stops at x and y, in millimeters.
fn attempt(
  built: Cabinet,
  take prizes: Pile,
  x: Int = 400,
  y: Int = 300,
  wait: Int = 2000,
) -> Machine {
  var run = Machine.new(built, prizes)
  for _ in 0..(x - 100) / 2 { run.step(built, Stick { x: 1 }) }
  for _ in 0..(y - 100) / 2 { run.step(built, Stick { y: 1 }) }
  for _ in 0..wait { run.step(built) }
  run.press_button()
  while run.phase is not :finished { run.step(built) }
  run
}

fn events_of(file: Str, x: Int = 400, y: Int = 300) -> List<Event> {
  built = cabinet_file.parse(file)
  attempt(built, Pile.new(built), x, y).events
}

test "a light ball is carried to the chute and won" {
  expect events_of(ball()) is [:touched_down, :gripped(_, _), :lifted(0), :released(0), :won(0)]
}

test "a claw that misses touches nothing" { expect events_of(ball(), x: 240) == [:touched_down] }

test "the fingers slide off a heavy ball, and leave it where it was" {
  built = cabinet_file.parse(ball(grams: 500))
  run = attempt(built, Pile.new(built))
  expect run.events is [:touched_down, :too_weak(_, forces)] and forces.load > 4905 > forces.support
  expect run.pile.spots == Pile.new(built).spots
}

fn lid(grams: Int) -> Text {
  "prize lid\ngrams {grams}\nfriction 50\nat 400 300\ncan 20 20 10\n"
}

test "a light prize on top rides along, and is won too" {
  expect events_of(ball() + lid(20))
    is [_, :gripped(_, _), :lifted(0), :released(0), :won(0), :won(1)]
}

test "a prize that's pinned under a heavy one is gripped but never lifted" {
  expect events_of(ball() + lid(900))
      is [_, :gripped(_, _), :slipped(0, forces), :landed(0), :landed(1)]
    and forces.load > 9400 > forces.support > 0
}

test "a hard stop on the way home shakes a heavy prize loose" {
  jerky = "gantry_acceleration 5000\ngantry_speed 600\ncable_length 100\n"
  built = cabinet_file.parse(jerky + ball(grams: 130))
  var run = Machine.new(built, Pile.new(built))
  for _ in 0..50 { run.step(built, Stick { x: 1 }) }
  for _ in 0..33 { run.step(built, Stick { y: 1 }) }
  for _ in 0..2000 { run.step(built) }
  run.press_button()
  while run.phase is not :finished { run.step(built) }
  expect run.events is [:touched_down, :gripped(_, _), :lifted(0), :slipped(0, _), :landed(0)]
}

test "the grip is the same after any number of wins and losses" (plays: List<Bool>) {
  var file = ball()
  for x in [300, 400, 500] {
    file += "prize at{x}\ngrams 30\nfriction 50\nat {x} 100\nball 60 60 60\n"
  }

  built = cabinet_file.parse(file)
  var prizes = Pile.new(built), wins = 0
  for is_aimed in plays.first_items(6) {
    is_win = is_aimed and wins < 3
    run = if is_win {
      attempt(built, prizes, 300 + 100 * wins, 100)
    } else {
      attempt(built, prizes, 100, 400)
    }

    expect run.events.any(event => event is :won(_)) == is_win
    wins += Int(is_win)
    prizes = run.pile
  }

  expect attempt(built, prizes).events == attempt(built, Pile.new(built)).events
}
