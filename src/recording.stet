// Joystick recordings. Each line is one attempt, such as `right:1500 left+back:400 wait:250 drop`.
import ./cabinet { Cabinet }
import ./lines { Line }
import ./machine { Machine, Stick }
import ./pile { Pile }
import ./space { tick_ms }
import ./timer { Timer }

const an_hour_ms = 3_600_000

pub type Milliseconds = Int where 0 <= it <= an_hour_ms

// The stick is held one way for a time.
pub data Move { stick: Stick, ms: Milliseconds }

// The button is pressed as the last move ends, unless the time has run out by then.
pub data Attempt { moves: List<Move> }

// Returns how the map and the crowd aim: right, then back, then a wait. A time is negative for left
// or front, and a move of 0 ms is left out.
pub fn Attempt.one_way_at_a_time(right_ms: Int, back_ms: Int, wait_ms: Milliseconds) -> Attempt {
  moves: List<Move> = [
    Move { stick: Stick { x: right_ms.sign() }, ms: right_ms.abs() },
    Move { stick: Stick { y: back_ms.sign() }, ms: back_ms.abs() },
    Move { stick: Stick {}, ms: wait_ms },
  ]

  Attempt { moves: moves.filter(move => move.ms > 0) }
}

table stick_name(x: machine.Lean, y: machine.Lean) -> Str {
  0  | 0  => "wait"
  -1 | 0  => "left"
  1  | 0  => "right"
  0  | -1 => "front"
  0  | 1  => "back"
  -1 | -1 => "left+front"
  -1 | 1  => "left+back"
  1  | -1 => "right+front"
  1  | 1  => "right+back"
}

pub fn parse(text: Str) -> List<Attempt> { lines.split(text).map(line => parse_attempt(line)) }

fn parse_attempt(line: Line) -> Attempt {
  last = line.words.size - 1
  if line.words[last] != "drop" { fail line.mistake("an attempt has to end with `drop`") }
  Attempt { moves: line.words[..last].map(word => parse_move(line, word)) }
}

fn parse_move(line: Line, word: Str) -> Move {
  (name, time) = word.cut(':')
  for x in -1..=1 {
    for y in -1..=1 {
      if stick_name(x, y) == name and time is some(ms) {
        return Move { stick: Stick { x, y }, ms: line.read_number(ms, "a time", 0, an_hour_ms) }
      }
    }
  }

  fail line.mistake(
    "expected a move such as right:500, left+back:200 or wait:100, but found `{word}`"
  )
}

pub fn Attempt.text(self) -> Text {
  var line = ""
  for move in @moves {
    line.add("{stick_name(move.stick.x, move.stick.y)}:{move.ms} ")
  }

  line + "drop"
}

spec fn total_ms(moves: [Move]) -> Int { moves.sum(move => move.ms) }

// Returns true if the player is still in time, or else was stopped in moves that last `ms`.
spec fn is_timed(run: Machine, built: Cabinet, ms: Int) -> Bool {
  if run.phase is :aiming {
    not run.events.has(:time_up) and not built.timer.is_late(run.ticks * tick_ms)
  } else {
    run.events.has(:time_up) and built.timer.is_late(ms)
  }
}

// Returns as much of the attempt as the timer allows.
pub fn Attempt.cut_off(self, clock: Timer) -> Attempt {
  ticks = @moves.sum(move => move.ms).ceil_div(tick_ms)
  var moves = List<Move>(), left_ms = clock.cut_short(ticks) * tick_ms
  for move in @moves {
    if left_ms == 0 { break }
    ms = min(move.ms, left_ms)
    moves.push(Move { ..move, ms })
    left_ms -= ms
  }

  Attempt { moves }
}

// Plays the attempt to its end, and shows the machine to `watch` after each tick.
pub fn Attempt.play(self, built: Cabinet, take prizes: Pile, watch: fn(Machine)) -> Machine {
  // The motors end just as a new Machine's begin, so none jumps between two attempts.
  claim result.is_parked(built)

  // Its events tell of wins since this pile.
  claim result.start == prizes.spots

  // The time is up just if the moves and waits add up to more than the limit.
  claim result.events.has(:time_up) == built.timer.is_late(total_ms(@moves))

  // Nobody is still aiming or waiting after the limit.
  claim before Machine.step(now, stepped_in, _) {
    identical(stepped_in, built)
      and not (now.phase is :aiming and built.timer.is_late(now.ticks * tick_ms))
  }

  var run = Machine.new(built, prizes), move_ends_ms = 0
  for done, move in @moves {
    invariant run.is_parking(built)
    invariant move_ends_ms == total_ms(@moves[..done])
    invariant (run.phase is :aiming) == not built.timer.is_late(move_ends_ms)

    // The stick is read at the start of each tick, so times that fall between ticks don't drift.
    move_ends_ms += move.ms
    while run.phase is :aiming and run.ticks * tick_ms < move_ends_ms {
      invariant is_timed(run, built, move_ends_ms)

      run.step(built, move.stick)
      watch(run)
    }
  }

  if run.phase is :aiming { run.press_button() }
  while run.phase is not :finished {
    invariant run.is_parking(built) and run.phase is not :aiming

    run.step(built)
    watch(run)
  }

  run
}
