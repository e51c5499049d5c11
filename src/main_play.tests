// `claw play`, run as in main.tests.
import server/scenarios { CommandResult, run_command }
import ./main { fair, near, on_target, tower, with_timer, with_tool }
import ./toys { ball, ladle, lid }

// The toy is off balance on the stand, and the brick is on the toy.
const perched = """
  winch_speed 1000\nwinch_acceleration 5000
  prize stand\ngrams 500\nfriction 60\nat 400 300\nbox 40 30 100
  prize toy\ngrams 20\nfriction 60\nat 430 300\nball 80 40 40
  prize brick\ngrams 500\nfriction 60\nat 370 300\nbox 70 20 40
  """

const example_evening: Str = embed "../examples/evening.moves"

// Recordings.

test "a prize that's won is gone for the next attempt" with scenarios {
  with_tool(() => {
    expect run_command("play ball twice") == CommandResult {
      stdout: """
        attempt 1: right:1000 wait:9000 drop
           11.73 s  the claw stops at 300, 100, on the floor
           12.33 s  grips ball with 3 fingers, 0 mm off center: load 650 mN, support 1800 mN
           12.33 s  lifts ball
           18.11 s  lets go of ball
           18.43 s  ball clears the chute
           18.56 s  WIN: ball

        attempt 2: right:1000 wait:9000 drop
           11.73 s  the claw stops at 300, 100, on the floor
           19.18 s  no win

        1 prize won in 2 attempts
          ball: won

        """,
    }
  })
}

test "a recording can come from standard input, and can be empty" with scenarios {
  with_tool(() => {
    expect run_command("play ball -", input: on_target).stdout.contains("WIN: ball")
    expect run_command("play ball -", input: "")
      == CommandResult { stdout: "0 prizes won in 0 attempts\n  ball: at 300, 100, on the floor\n" }
  })
}

test "each diagonal move goes to its own corner" with scenarios {
  with_tool(() => {
    scenarios.write_file("stall", ball())
    moves = """
      right+back:9000 wait:20000 drop
      left+front:9000 wait:20000 drop
      right+front:9000 wait:20000 drop
      left+back:9000 wait:20000 drop
      """
    expect run_command("play stall -", input: moves) == CommandResult {
      stdout: """
        attempt 1: right+back:9000 wait:20000 drop
           30.73 s  the claw stops at 525, 415, on the floor
           39.33 s  no win

        attempt 2: left+front:9000 wait:20000 drop
           30.73 s  the claw stops at 75, 45, on the floor
           37.48 s  no win

        attempt 3: right+front:9000 wait:20000 drop
           30.73 s  the claw stops at 525, 45, on the floor
           39.33 s  no win

        attempt 4: left+back:9000 wait:20000 drop
           30.73 s  the claw stops at 75, 415, on the floor
           38.78 s  no win

        0 prizes won in 4 attempts
          ball: at 400, 300, on the floor

        """,
    }
  })
}

test "a replay can have another force" with scenarios {
  with_tool(() => {
    moves = """
      right:1323 back:185 drop # novice for bun
      right:1474 back:1223 wait:6000 drop # expert for slab
      right:231 back:1187 drop # novice for plum
      right:1510 back:1271 wait:6000 drop # expert for slab
      """
    expect run_command("play stacked - --force 1500", input: moves) == CommandResult {
      stdout: """
        attempt 1: right:1323 back:185 drop
            2.99 s  the claw stops at 405, 115, 35 mm up
            5.38 s  slid off bun, at best with 1 finger, 42 mm off center: load 951 mN, support 0 mN
           10.64 s  no win

        attempt 2: right:1474 back:1223 wait:6000 drop
           10.16 s  the claw stops at 405, 345, 40 mm up
           17.91 s  no win

        attempt 3: right:231 back:1187 drop
            3.15 s  the claw stops at 170, 360, on the floor
            4.15 s  grips plum with 2 fingers, 11 mm off center: load 1717 mN, support 2250 mN
            4.15 s  lifts plum
           10.01 s  lets go of plum
           10.33 s  plum clears the chute
           10.76 s  WIN: plum

        attempt 4: right:1510 back:1271 wait:6000 drop
           10.25 s  the claw stops at 410, 355, 40 mm up
           18.05 s  no win

        1 prize won in 4 attempts
          egg: at 330, 120, on the floor
          bun: at 330, 120, 60 mm up
          coin: at 400, 350, on the floor
          slab: at 400, 350, 10 mm up
          plum: won

        """,
    }
  })
}

// What a replay tells of.

test "a replay tells of a prize that rides along, and of both wins" with scenarios {
  with_tool(() => {
    scenarios.write_file("stall", ball() + lid(20))
    expect run_command("play stall -", input: "right:1500 back:1000 wait:20000 drop\n")
      == CommandResult {
        stdout: """
          attempt 1: right:1500 back:1000 wait:20000 drop
             24.23 s  the claw stops at 400, 300, on the floor
             24.83 s  grips ball with 3 fingers, 0 mm off center: load 649 mN, support 1800 mN
             24.83 s  lifts ball
             24.83 s  lifts lid
             31.11 s  lets go of ball
             31.43 s  ball clears the chute
             31.48 s  lid clears the chute
             31.56 s  WIN: ball, lid

          2 prizes won in 1 attempt
            ball: won
            lid: won

          """,
      }
  })
}

test "a replay tells of a prize that's caught down the chute" with scenarios {
  with_tool(() => {
    scenarios.write_file("stall", ball() + ladle())
    expect run_command("play stall -", input: "right:1500 back:1000 wait:20000 drop\n")
      == CommandResult {
        stdout: """
          attempt 1: right:1500 back:1000 wait:20000 drop
             24.23 s  the claw stops at 400, 300, on the floor
             24.83 s  grips ball with 3 fingers, 0 mm off center: load 649 mN, support 1800 mN
             24.83 s  lifts ball
             31.11 s  lets go of ball
             31.46 s  ball comes to rest at 90, 100, 195 mm down the chute
             31.56 s  no win

          0 prizes won in 1 attempt
            ball: at 90, 100, 195 mm down the chute
            ladle: at 112, 100, 200 mm down the chute

          """,
      }
  })
}

test "a replay tells of just the best of its weak grips" with scenarios {
  with_tool(() => {
    scenarios.write_file("stall", tower)
    expect run_command("play stall -", input: "right:1500 back:1000 wait:24140 drop\n")
      == CommandResult {
        stdout: """
          attempt 1: right:1500 back:1000 wait:24140 drop
             28.37 s  the claw stops at 400, 300, on the floor
             30.60 s  slid off top, at best with 3 fingers, 0 mm off center: load 2944 mN, support 1350 mN
             36.02 s  no win

          0 prizes won in 1 attempt
            base: at 400, 300, on the floor
            top: at 400, 300, 40 mm up

          """,
      }
  })
}

test "a replay tells of a slip on the way home" with scenarios {
  with_tool(() => {
    scenarios.write_file(
      "stall",
      "gantry_acceleration 5000\ngantry_speed 600\ncable_length 100\n" + ball(130),
    )
    expect run_command("play stall -", input: "right:500 back:330 wait:20000 drop\n")
      == CommandResult {
        stdout: """
          attempt 1: right:500 back:330 wait:20000 drop
             23.16 s  the claw stops at 400, 295, on the floor
             23.80 s  grips ball with 3 fingers, 1 mm off center: load 1466 mN, support 1650 mN
             23.80 s  lifts ball
             26.07 s  ball slips: load 1675 mN, support 1650 mN
             26.40 s  ball comes to rest at 380, 285, on the floor
             30.39 s  no win

          0 prizes won in 1 attempt
            ball: at 380, 285, on the floor

          """,
      }
  })
}

test "a prize on one that slips at once only falls" with scenarios {
  with_tool(() => {
    scenarios.write_file("stack", perched)
    expect run_command("play stack -", input: "right:1600 back:950 wait:24140 drop\n")
      == CommandResult {
        stdout: """
          attempt 1: right:1600 back:950 wait:24140 drop
             27.15 s  the claw stops at 420, 290, 35 mm up
             28.08 s  grips toy with 2 fingers, 23 mm off center: load 470 mN, support 720 mN
             28.08 s  toy slips: load 12172 mN, support 720 mN
             28.37 s  toy comes to rest at 460, 300, on the floor
             28.37 s  brick comes to rest at 345, 300, on the floor
             33.95 s  no win

          0 prizes won in 1 attempt
            stand: at 400, 300, on the floor
            toy: at 460, 300, on the floor
            brick: at 345, 300, on the floor

          """,
      }
  })
}

// The timer.

test "the claw drops when time is up, even partway through a move" with scenarios {
  with_timer(2500, () => {
    moves = "right:1100 wait:9000 left:800 drop\nright:1750 back:1250 wait:4000 drop\nleft:50 back:1150 drop\n"
    expect run_command("play stall -", input: moves) == CommandResult {
      stdout: """
        attempt 1: right:1100 wait:9000 left:800 drop
            2.50 s  time is up
            4.23 s  the claw stops at 315, 100, on the floor
            4.88 s  grips ball with 3 fingers, 2 mm off center: load 687 mN, support 1800 mN
            4.88 s  lifts ball
           10.76 s  lets go of ball
           11.08 s  ball clears the chute
           11.21 s  WIN: ball

        attempt 2: right:1750 back:1250 wait:4000 drop
            2.50 s  time is up
            3.86 s  the claw stops at 430, 280, 65 mm up
           11.81 s  no win

        attempt 3: left:50 back:1150 drop
            2.93 s  the claw stops at 95, 350, on the floor
            3.99 s  grips soda with 3 fingers, 11 mm off center: load 922 mN, support 1080 mN
            3.99 s  lifts soda
            9.70 s  lets go of soda
           10.01 s  soda clears the chute
           10.35 s  WIN: soda

        2 prizes won in 3 attempts
          ball: won
          soda: won
          duck: at 450, 350, on the floor

        """,
    }
  })
}

test "an attempt that takes exactly the limit is in time" with scenarios {
  with_timer(3000, () => {
    moves = "right:600 wait:2400 drop\nright:600 wait:2401 drop\n"
    expect run_command("play stall -", input: moves) == CommandResult {
      stdout: """
        attempt 1: right:600 wait:2400 drop
            4.73 s  the claw stops at 215, 100, on the floor
           11.78 s  no win

        attempt 2: right:600 wait:2401 drop
            3.00 s  time is up
            4.73 s  the claw stops at 215, 100, on the floor
           11.78 s  no win

        0 prizes won in 2 attempts
          ball: at 320, 100, on the floor
          soda: at 90, 330, on the floor
          duck: at 450, 350, on the floor

        """,
    }
  })
}

test "a limit of 0 is no limit" with scenarios {
  with_timer(0, () => {
    moves = "right:1100 wait:700000 drop\n"
    expect run_command("play stall -", input: moves) == CommandResult {
      stdout: """
        attempt 1: right:1100 wait:700000 drop
          702.83 s  the claw stops at 320, 100, on the floor
          703.43 s  grips ball with 3 fingers, 0 mm off center: load 649 mN, support 1800 mN
          703.43 s  lifts ball
          709.31 s  lets go of ball
          709.63 s  ball clears the chute
          709.76 s  WIN: ball

        1 prize won in 1 attempt
          ball: won
          soda: at 90, 330, on the floor
          duck: at 450, 350, on the floor

        """,
    }
  })
}

// Animations.

test "a replay can be drawn, and a prize's name can't add markup" with scenarios {
  with_tool(() => {
    scenarios.write_file("odd", ball(place: near).replace("prize ball", "prize <b>&"))
    expect run_command("play odd twice --svg play.svg") == run_command("play odd twice")
    picture = scenarios.read_file("play.svg") else panic("the replay wasn't saved")
    expect picture.contains("Attempt 1: &lt;b&gt;&amp; clears the chute")
      and not picture.contains("<b>")

    // The ball vanishes in the frame after it's won, at 18.43 s of 18.56 + 19.18 + 2.
    expect picture.count(`values="visible;hidden" keyTimes="0.00000000;0.46401610" dur="39740ms"`)
      == 2
    expect run_command("play ball - --svg empty.svg", input: "").exit_code == 0
  })
}

test "the animation has a caption for each grip, which it shares with the lift" with scenarios {
  with_tool(() => {
    scenarios.write_file("fair", fair)
    told = run_command("play fair - --svg play.svg", input: example_evening).stdout
    picture = scenarios.read_file("play.svg") else panic("the replay wasn't saved")
    expect told.count(" grips ") == 4 and picture.count(" grips ") == 4
    expect picture.contains(
      ">Attempt 1: grips ball with 3 fingers, 2 mm off center: load 701 mN, support 1500 mN; lifts ball<"
    )
  })
}

test "an animated replay shows the timer's drop, and adds only a caption" with scenarios {
  with_timer(1100, () => {
    _ = run_command("play stall - --svg late.svg", input: "right:5000 back:300 drop")
    _ = run_command("play stall - --svg cut.svg", input: "right:1100 drop")
    late = scenarios.read_file("late.svg") else panic("the replay wasn't saved")
    cut = scenarios.read_file("cut.svg") else panic("the replay wasn't saved")
    expect late.lines().filter(line => not line.contains(">Attempt 1"))
      == cut.lines().filter(line => not line.contains(">Attempt 1"))
    expect late.contains("Attempt 1: time is up") and late.count("<text") == cut.count("<text") + 1
  })
}
