// Replays a recording as text: what happened in each attempt, and where the prizes ended up.
import ./cabinet { Cabinet }
import ./machine { Event, Machine }
import ./pile { Forces, Hold, Pile }
import ./recording { Attempt }
import ./space { Bounds, cell_mm, mm, tick_ms }

// Each attempt finds the prizes where the last one left them. `watch` sees every tick.
pub fn replay(built: Cabinet, attempts: [Attempt], watch: fn(Machine)) -> Text {
  var prizes = Pile.new(built), text = ""
  for index, attempt in attempts {
    text.add("attempt {index + 1}: {attempt.text()}\n")
    var told = 0
    run = attempt.play(built, prizes, now => {
      for event in now.events[told..] {
        // Time runs out as a tick begins. The other events are timed by its end.
        ticks = if event is :time_up { now.ticks - 1 } else { now.ticks }
        text.add("{seconds(ticks).pad_start(8)} s  {describe(built, now, event)}\n")
      }

      told = now.events.size
      watch(now)
    })

    won = run.events.filter_map(event => if event is :won(id) {
      built.prize(id).name
    } else {
      none
    })

    outcome = if won.is_empty() { "no win" } else { "WIN: {won.join(", ")}" }
    text.add("{seconds(run.ticks).pad_start(8)} s  {outcome}\n\n")
    prizes = run.pile
  }

  wins = prizes.spots.count(spot => spot.place is :won)
  text.add(
    "{wins.with_noun("prize", "prizes")} won in {attempts.size.with_noun("attempt", "attempts")}\n"
  )
  for id, spot in prizes.spots {
    text.add(
      "  {built.prize(id).name}: {if spot.place is :won { "won" } else { place(spot.bounds) }}\n"
    )
  }

  text
}

pub fn describe(built: Cabinet, now: Machine, event: Event) -> Text {
  match event {
    :time_up => "time is up"
    :touched_down => {
      "the claw stops at {now.at.x * cell_mm}, {now.at.y * cell_mm}, {height(now.at.z)}"
    }
    :gripped(hold, forces) => "grips {built.prize(hold.prize).name} {grip_text(hold, forces)}"
    :too_weak(hold, forces) =>
      "slid off {built.prize(hold.prize).name}, at best {grip_text(hold, forces)}"
    :lifted(id) => "lifts {built.prize(id).name}"
    :slipped(id, forces) => "{built.prize(id).name} slips: {forces_text(forces)}"
    :released(id) => "lets go of {built.prize(id).name}"
    :landed(id) => "{built.prize(id).name} comes to rest {place(now.pile.spots[id].bounds)}"
    :won(id) => "{built.prize(id).name} clears the chute"
  }
}

fn grip_text(hold: Hold, forces: Forces) -> Text {
  fingers = hold.grip.touching().with_noun("finger", "fingers")
  "with {fingers}, {hold.grip.off_center / mm} mm off center: {forces_text(forces)}"
}

pub fn forces_text(forces: Forces) -> Text { "load {forces.load} mN, support {forces.support} mN" }

// Gives the middle of the bounds, as a cabinet file does.
fn place(bounds: Bounds) -> Text {
  (x, y) = bounds.middle_mm()
  "at {x}, {y}, {height(bounds.low.z)}"
}

fn height(cells: Int) -> Text {
  if cells == 0 {
    "on the floor"
  } else if cells > 0 {
    "{cells * cell_mm} mm up"
  } else {
    "{-cells * cell_mm} mm down the chute"
  }
}

fn seconds(ticks: Int) -> Text {
  hundredths = ticks * tick_ms / 10
  "{hundredths / 100}.{(hundredths % 100).zero_pad(2)}"
}
