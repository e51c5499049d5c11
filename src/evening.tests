import ./cabinet_file
import ./plain_machine
import ./toys
import ./worlds { Trap, World }

test "chance is the minimal standard generator" {
  // The C++ standard gives this value for minstd_rand.
  var chance = Chance { number: 1 }
  for _ in 1..10_000 { _ = chance.below(1) }
  expect chance.below(modulus) == 399_268_537
}

test "a move of 0 ms is left out" {
  // The ladle's middle is just to the right of the parked claw.
  built = cabinet_file.parse(toys.ladle())
  queue = players.parse("ann 0 0")
  stall = Stall.new(built, built.finger_force, queue, 1)
  expect Evening.play(stall, 1).recording(stall) == "right:90 drop # ann for ladle\n"
}

// The rest of this file compares evenings with a plain version of their rules.

fn plain_middle(box: Bounds) -> (Int, Int) {
  (5 * box.low.x + 5 * box.size().x / 2, 5 * box.low.y + 5 * box.size().y / 2)
}

fn plain_view(prizes: Pile) -> List<Int> {
  unwon =
    List.filled_by(prizes.spots.size, id => id).filter(id => prizes.spots[id].place is not :won)
  unwon.filter(id => not unwon.any(other => {
    (own, box) = (prizes.spots[id].bounds, prizes.spots[other].bounds)
    (x, y) = plain_middle(own)
    box.high.z > own.high.z
      and 5 * box.low.x < x < 5 * box.high.x
      and 5 * box.low.y < y < 5 * box.high.y
  }))
}

fn plain_draw(edit number: Int, below: Int) -> Int {
  number = number * 48271 % 2147483647
  number % below
}

fn plain_move(ms: Int, positive: Str, negative: Str) -> Text {
  if ms > 0 { "{positive}:{ms} " } else if ms < 0 { "{negative}:{-ms} " } else { "" }
}

// Returns how many prizes were won, and how many were dug out.
fn expect_plain_evening(built: Cabinet, turns: Count, evening: Count) -> (Int, Int) {
  queue = players.parse("exact 0 3000\nhasty 60 0\nwild 1500 5")
  var prizes = Pile.new(built), number: Int = evening, text = "", events = List<List<Event>>()
  var seen = List.filled(built.stock.size, false)
  for turn in 0..turns {
    (player, view) = (queue[turn % 3], plain_view(prizes))
    if view.is_empty() { break }
    for id in view { seen[id] = true }
    target = view[plain_draw(edit number, view.size)]
    (x, y) = plain_middle(prizes.spots[target].bounds)
    error = player.error_ms
    right = plain_machine.best_hold_ms(built, machine.Stick { x: 1 }, x)
      + plain_draw(edit number, 2 * error + 1)
      - error
    back = plain_machine.best_hold_ms(built, machine.Stick { y: 1 }, y)
      + plain_draw(edit number, 2 * error + 1)
      - error
    line = plain_move(right, "right", "left")
      + plain_move(back, "back", "front")
      + plain_move(player.wait_ms, "wait", "")
      + "drop # {player.name} for {built.prize(target).name}\n"
    run = recording.parse(line)[0].play(built, prizes, _ => {})
    text.add(line)
    events.push(run.events)
    prizes = run.pile
  }

  stall = Stall.new(built, built.finger_force, queue, turns)
  night = Evening.play(stall, evening)
  expect night.recording(stall) == text
  expect night.turns.map(turn => turn.events) == events and night.seen == seen
  (
    prizes.spots.count(spot => spot.place is :won),
    seen.count(it => it) - plain_view(Pile.new(built)).size,
  )
}

test "an evening at the full cabinet is the plain one, as prizes are won and dug out" {
  set_time_limit(300s)
  (won, dug_out) = expect_plain_evening(worlds.heap(5000), 150, 1000)
  expect won >= 5 and dug_out >= 5
}

test "an evening at any cabinet is the plain one" (world: World, evening: Count) {
  set_time_limit(300s)
  _ = expect_plain_evening(world.build(), 5, evening)
}

test "an evening at an odd cabinet is the plain one" (seed: u32, evening: Count) {
  set_time_limit(300s)
  _ = expect_plain_evening(worlds.odd(seed), 5, evening)
}

test "an evening is the plain one when prizes trap each other" (trap: Trap, evening: Count) {
  set_time_limit(300s)
  _ = expect_plain_evening(trap.build(), 5, evening)
}
