// These tests run the real main on a simulated machine.
import server/scenarios { CommandResult, run_command, start_command }
import ./toys { ball, ladle, lid, oar }

// Where the ball is in the file "ball", and a recording that wins it.
const near = "300 100"
const on_target = "right:1000 wait:9000 drop\n"

// The bun is on the egg, and the slab is on the coin.
const stacked = """
  finger_force 900
  prize egg\ngrams 40\nfriction 70\nat 330 120\nball 60 60 60
  prize bun\ngrams 40\nfriction 80\nat 330 120\nball 80 80 60
  prize coin\ngrams 10\nfriction 50\nat 400 350\ncan 30 30 10
  prize slab\ngrams 9000\nfriction 20\nat 400 350\nbox 160 160 30
  prize plum\ngrams 120\nfriction 50\nat 130 350\nball 70 70 70
  """

// Both are too heavy to lift.
const tower = """
  prize base\ngrams 400\nfriction 50\nat 400 300\ncan 60 60 40
  prize top\ngrams 300\nfriction 50\nat 400 300\nball 60 60 60
  """

const spread = """
  prize ball\ngrams 60\nfriction 50\nat 320 100\nball 80 80 80
  prize soda\ngrams 70\nfriction 60\nat 90 330\ncan 60 60 90
  prize speaker\ngrams 320\nfriction 30\nat 350 380\nbox 80 60 60
  prize marble\ngrams 20\nfriction 40\nat 575 475\nball 40 40 40
  """

fn with_tool(scene: fn()) {
  files: [(Str, [u8])] = [
    ("ball", ball(place: near)),
    ("twice", on_target + on_target),
    ("stacked", stacked),
    ("spread", spread),
    ("pair", "# name, error, wait\nnovice 300 0\n\nexpert 30 6000  # waits out the swing\n"),
    ("narrow", "\nwidth 3"),
  ]
  scenarios.run(main, autostart: false, files: files, scene)
}

fn refusal(message: Str) -> CommandResult {
  CommandResult { exit_code: 2, stderr: "claw: {message}\n" }
}

test "a prize that's won is gone for the next attempt" with scenarios {
  with_tool(() => {
    expect run_command("play ball twice") == CommandResult {
      stdout: """
        attempt 1: right:1000 wait:9000 drop
           11.73 s  the claw stops at 300, 100, on the floor
           12.33 s  grips ball with 3 fingers, 0 mm off center: load 650 mN, support 1800 mN
           12.33 s  lifts ball
           18.11 s  lets go of ball
           18.43 s  ball clears the chute
           18.56 s  WIN: ball

        attempt 2: right:1000 wait:9000 drop
           11.73 s  the claw stops at 300, 100, on the floor
           19.18 s  no win

        1 prize won in 2 attempts
          ball: won

        """,
    }
  })
}

test "a recording can come from standard input, and can be empty" with scenarios {
  with_tool(() => {
    expect run_command("play ball -", input: on_target).stdout.contains("WIN: ball")
    expect run_command("play ball -", input: "")
      == CommandResult { stdout: "0 prizes won in 0 attempts\n  ball: at 300, 100, on the floor\n" }
  })
}

test "a map shows where a prize is won" with scenarios {
  with_tool(() => {
    expect run_command("map ball --step 40") == CommandResult {
      stdout: """
        1,287 attempts: 13 by 11 drop points, 40 mm apart, with 8 rushed drops and a patient one at each

         415 . . . . . . . . . . . . .
         380 . . . . . . . . . . . . .
         340 . . . . . . . . . . . . .
         300 . . . . . . . . . . . . .
         260 . . . . . . . . . . . . .
         220 . . . . . . . . . . . . .
         180 # # # # . . - . . . . . .
         140 # # # # . . 4 4 . . . . .
         100 # # # # . 3 9 4 . . . . .
          60 # # # # . . 3 1 . . . . .
          45 # # # # . . . . . . . . .
             75        260       460

        1-9 drops that win   - lifted, never won   o over a prize   # over the chute

        prize  wins  sweet spot      area     aim margin  rushed wins
        ball     28    300, 100  64.0 cm²  40 mm, 200 ms          50%

        Recordings that win:
          ball  right:1000 wait:24140 drop

        """,
    }
  })
}

test "a map doesn't show the part of a prize that hangs down the chute" with scenarios {
  with_tool(() => {
    hook = "prize hook\ngrams 9000\nfriction 0\nat 130 100\nbox 140 20 5\nbox 5 20 150 at 65 0 0\nbox 40 20 5 at 85 0 145"
    scenarios.write_file("hook", hook)
    expect run_command("map hook --step 40").stdout.contains("\n 100 # # # o . . ")
  })
}

test "a map flags a prize that it never lifted" with scenarios {
  with_tool(() => {
    scenarios.write_file("brick", ball(900, near))
    printed = run_command("map brick --step 40").stdout
    expect printed.ends_with(
      "\nFlagged:\n  ball: NEVER LIFTED. The best grip had load 9730 mN, support 1800 mN.\n"
    )
    expect not printed.contains("Recordings that win")
  })
}

test "a map can be drawn, with a patch for each winning point" with scenarios {
  with_tool(() => {
    scenarios.write_file("odd", ball(place: near).replace("prize ball", "prize <b>&"))
    expect run_command("map odd --step 40 --svg map.svg") == run_command("map odd --step 40")
    picture = scenarios.read_file("map.svg") else panic("the map wasn't saved")
    expect picture.starts_with("<svg")
      and picture.contains("&lt;b&gt;&amp;")
      and not picture.contains("<b>")
    expect picture.contains(`<rect x="280" y="-120" width="40" height="40" fill="#005532"`)
    expect picture.count(`opacity="0.8"`) == 8
  })
}

test "a replay can be drawn, and a prize's name can't add markup" with scenarios {
  with_tool(() => {
    scenarios.write_file("odd", ball(place: near).replace("prize ball", "prize <b>&"))
    expect run_command("play odd twice --svg play.svg") == run_command("play odd twice")
    picture = scenarios.read_file("play.svg") else panic("the replay wasn't saved")
    expect picture.contains("Attempt 1: &lt;b&gt;&amp; clears the chute")
      and not picture.contains("<b>")

    // The ball vanishes in the frame after it's won, at 18.43 s of 18.56 + 19.18 + 2.
    expect picture.count(`values="visible;hidden" keyTimes="0.00000000;0.46401610" dur="39740ms"`)
      == 2
    expect run_command("play ball - --svg empty.svg", input: "").exit_code == 0
  })
}

test "a prize's name can't hide its flag from a terminal" with scenarios {
  with_tool(() => {
    brick = ball(900, near)
    scenarios.write_file("sly", brick.replace("prize ball", "prize ball\u{1b}[8m"))
    expect not run_command("map sly --step 40").stdout.contains("\u{1b}")
  })
}

test "a picture never replaces an input, and one that can't be saved is an error" with scenarios {
  with_tool(() => {
    expect run_command("map ball --svg ball") == refusal("--svg would overwrite the input ball")
    expect run_command("play ball twice --svg twice")
      == refusal("--svg would overwrite the input twice")
    expect scenarios.read_file("ball") == ball(place: near)
    expect run_command("map ball --step 500 --svg nowhere/map.svg").exit_code == 3
  })
}

test "bad input is refused before anything is played" with scenarios {
  with_tool(() => {
    expect run_command("play missing twice") == refusal("missing: no such file or folder")
    expect run_command("play narrow twice")
      == refusal("narrow:2: width has to be a multiple of 5 from 200 to 2000")
    expect run_command("play ball -", input: "drop\nwait:5")
      == refusal("-:2: an attempt has to end with `drop`")
    expect run_command("map ball --step 4").exit_code == 2
    expect run_command("play ball").exit_code == 2
  })
}

test "a reader that goes away ends the tool with 141" with scenarios {
  with_tool(() => {
    process = start_command("play ball twice")
    process.close_output()
    expect process.wait_for_exit(1m) == 141
  })
}

test "a replay can have another force" with scenarios {
  with_tool(() => {
    moves = """
      right:1323 back:185 drop # novice for bun
      right:1474 back:1223 wait:6000 drop # expert for slab
      right:231 back:1187 drop # novice for plum
      right:1510 back:1271 wait:6000 drop # expert for slab
      """
    expect run_command("play stacked - --force 1500", input: moves) == CommandResult {
      stdout: """
        attempt 1: right:1323 back:185 drop
            2.99 s  the claw stops at 405, 115, 35 mm up
            5.38 s  slid off bun, at best with 1 finger, 42 mm off center: load 951 mN, support 0 mN
           10.64 s  no win

        attempt 2: right:1474 back:1223 wait:6000 drop
           10.16 s  the claw stops at 405, 345, 40 mm up
           17.91 s  no win

        attempt 3: right:231 back:1187 drop
            3.15 s  the claw stops at 170, 360, on the floor
            4.15 s  grips plum with 2 fingers, 11 mm off center: load 1717 mN, support 2250 mN
            4.15 s  lifts plum
           10.01 s  lets go of plum
           10.33 s  plum clears the chute
           10.76 s  WIN: plum

        attempt 4: right:1510 back:1271 wait:6000 drop
           10.25 s  the claw stops at 410, 355, 40 mm up
           18.05 s  no win

        1 prize won in 4 attempts
          egg: at 330, 120, on the floor
          bun: at 330, 120, 60 mm up
          coin: at 400, 350, on the floor
          slab: at 400, 350, 10 mm up
          plum: won

        """,
    }
  })
}

test "a map can have another force" with scenarios {
  with_tool(() => {
    expect run_command("map stacked --step 50 --force 400") == CommandResult {
      stdout: """
        990 attempts: 11 by 10 drop points, 50 mm apart, with 8 rushed drops and a patient one at each

         415 . . . . . . o o o . .
         400 . . . . . . o o o . .
         350 . o o . . . o o o . .
         300 . . . . . . o o o . .
         250 . . . . . . . . . . .
         200 . . . . . . . . . . .
         150 # # # . . 3 5 . . . .
         100 # # # . . 9 7 . . . .
          50 # # # . . . . . . . .
          45 # # # . . . . . . . .
             75        300       525

        1-9 drops that win   - lifted, never won   o over a prize   # over the chute

        prize  wins  sweet spot      area     aim margin  rushed wins
        egg       0
        bun      24    300, 100  75.0 cm²  50 mm, 250 ms          75%
        coin      0
        slab      0
        plum      0

        Recordings that win:
          bun  right:1000 wait:24140 drop

        Flagged:
          egg: NEVER LIFTED. It was gripped, but something holds it down.
          coin: NEVER LIFTED. The fingers never got a grip on it.
          slab: NEVER LIFTED. The fingers never got a grip on it.
          plum: NEVER LIFTED. The best grip had load 1530 mN, support 1200 mN.

        """,
    }
  })
}

test "--force is as if the cabinet gave it, and takes one value in its range" with scenarios {
  with_tool(() => {
    for command in ["play ball twice", "map ball --step 100"] {
      for force in [0, 250, 100_000] {
        scenarios.write_file("given", "finger_force {force}\n{ball(place: near)}")
        expect run_command("{command} --force {force}")
          == CommandResult { stdout: run_command(command.replace("ball", "given")).stdout }
      }

      for force in ["-1", "100001", "400,700", "firm"] {
        refused = run_command("{command} --force {force}")
        expect refused.exit_code == 2
          and refused.stdout == ""
          and refused.stderr.contains("--force")
      }
    }
  })
}

test "a crowd's report has each player's share, and the prizes that were never won" with scenarios {
  with_tool(() => {
    expect run_command("crowd spread pair --turns 7 --evenings 3") == CommandResult {
      stdout: """
        force  novice  expert  fewest  mean  most
          600    0.0%   33.3%       0   1.0     2

        Never won at 600 mN:
          speaker: aimed 3, lifted 0
          marble: aimed 13, lifted 0

        """,
    }
  })
}

test "an evening ends once everything is won, even if some haven't played" with scenarios {
  with_tool(() => {
    scenarios.write_file(
      "tin",
      """
        finger_force 3000
        prize tin\ngrams 50\nfriction 90\nat 350 300\ncan 70 70 60
        prize dice\ngrams 5\nfriction 50\nat 350 300\nbox 20 20 20
        """,
    )
    scenarios.write_file("three", "steady 0 9000\nquick 0 0\nlate 100 500\n")
    expect run_command("crowd tin three") == CommandResult {
      stdout: """
        force  steady  quick  late  fewest  mean  most
         3000  100.0%      -     -       2   2.0     2

        """,
    }
  })
}

test "a crowd's bad input is refused" with scenarios {
  with_tool(() => {
    scenarios.write_file("twins", "novice 300 0\nexpert 30 6000\nnovice 200 0\n")
    scenarios.write_file("nobody", "# closed\n")
    expect run_command("crowd spread twins") == refusal("twins:3: another player has this name")
    expect run_command("crowd spread nobody") == refusal("nobody: there are no players")
    expect run_command("crowd spread missing") == refusal("missing: no such file or folder")
    for option in ["--turns", "--evenings"] {
      for count in [0, 1001] { expect_bad_option("{option} {count}", option) }
    }
  })
}

fn expect_bad_option(options: Str, named: Str) {
  refused = run_command("crowd spread pair {options}")
  expect refused.exit_code == 2 and refused.stdout == "" and refused.stderr.contains(named)
}

test "forces are compared in the order given" with scenarios {
  with_tool(() => {
    expect run_command("crowd stacked pair --turns 6 --force 1500,0,400") == CommandResult {
      stdout: """
        force  novice  expert  fewest  mean  most
         1500   16.6%   41.6%       0   2.4     3
            0    0.0%    0.0%       0   0.0     0
          400   10.0%   16.6%       0   0.8     2

        Never won at 1500 mN:
          coin: aimed 0, lifted 0, always buried
          slab: aimed 64, lifted 0

        Never won at 0 mN:
          egg: aimed 0, lifted 0, always buried
          bun: aimed 38, lifted 0
          coin: aimed 0, lifted 0, always buried
          slab: aimed 36, lifted 0
          plum: aimed 46, lifted 0

        Never won at 400 mN:
          coin: aimed 0, lifted 0, always buried
          slab: aimed 37, lifted 0
          plum: aimed 47, lifted 0

        """,
    }
  })
}

test "a crowd takes up to 20 different forces" with scenarios {
  with_tool(() => {
    twenty = List.filled_by(20, index => "{100_000 - index}").join(",")
    expect run_command("crowd spread pair --turns 1 --evenings 1 --force {twenty}").stdout
        .count("Never won")
      == 20
    for forces in ["{twenty},5", "400,700,0400", "100001", "5,-1", "5,", ",5", "5,,6", "", "firm"] {
      expect_bad_option("--force={forces}", "--force")
    }
  })
}

test "an evening can be recorded" with scenarios {
  with_tool(() => {
    expect run_command("crowd spread pair --turns 10 --record 2") == CommandResult {
      stdout: """
        right:1065 back:1122 drop # novice for speaker
        right:2252 back:1682 wait:6000 drop # expert for marble
        right:2256 back:1568 drop # novice for marble
        right:2277 back:1715 wait:6000 drop # expert for marble
        right:2134 back:1704 drop # novice for marble
        right:2252 back:1705 wait:6000 drop # expert for marble
        right:2327 back:1752 drop # novice for marble
        right:1261 back:1384 wait:6000 drop # expert for speaker
        right:2284 back:1571 drop # novice for marble
        left:108 back:1139 wait:6000 drop # expert for soda

        """,
    }
  })
}

test "a recording is of one of the evenings, at one force" with scenarios {
  with_tool(() => {
    for options in [
      "--force 400,700 --record 1",
      "--record 0",
      "--record 21",
      "--evenings 3 --record 4",
    ] {
      expect_bad_option(options, "--record")
    }

    expect run_command("crowd spread pair --turns 1 --record 20").stdout.lines().size == 1
  })
}

test "a recording is made at the force that's given" with scenarios {
  with_tool(() => {
    scenarios.write_file("limp", stacked.replace("finger_force 900", "finger_force 0"))
    recorded = run_command("crowd stacked pair --force 0 --record 1")
    expect recorded == run_command("crowd limp pair --record 1")
    expect recorded != run_command("crowd stacked pair --record 1")
  })
}

const stall = """
  prize ball\ngrams 60\nfriction 50\nat 320 100\nball 80 80 80
  prize soda\ngrams 70\nfriction 60\nat 90 330\ncan 60 60 90
  prize duck\ngrams 35\nfriction 60\nat 450 350\nball 70 70 70
  """

fn with_timer(limit: Int, scene: fn()) {
  with_tool(() => {
    scenarios.write_file("stall", "time_limit {limit}\n{stall}")
    scene()
  })
}

test "the claw drops when time is up, even partway through a move" with scenarios {
  with_timer(2500, () => {
    moves = "right:1100 wait:9000 left:800 drop\nright:1750 back:1250 wait:4000 drop\nleft:50 back:1150 drop\n"
    expect run_command("play stall -", input: moves) == CommandResult {
      stdout: """
        attempt 1: right:1100 wait:9000 left:800 drop
            2.50 s  time is up
            4.23 s  the claw stops at 315, 100, on the floor
            4.88 s  grips ball with 3 fingers, 2 mm off center: load 687 mN, support 1800 mN
            4.88 s  lifts ball
           10.76 s  lets go of ball
           11.08 s  ball clears the chute
           11.21 s  WIN: ball

        attempt 2: right:1750 back:1250 wait:4000 drop
            2.50 s  time is up
            3.86 s  the claw stops at 430, 280, 65 mm up
           11.81 s  no win

        attempt 3: left:50 back:1150 drop
            2.93 s  the claw stops at 95, 350, on the floor
            3.99 s  grips soda with 3 fingers, 11 mm off center: load 922 mN, support 1080 mN
            3.99 s  lifts soda
            9.70 s  lets go of soda
           10.01 s  soda clears the chute
           10.35 s  WIN: soda

        2 prizes won in 3 attempts
          ball: won
          soda: won
          duck: at 450, 350, on the floor

        """,
    }
  })
}

test "an attempt that takes exactly the limit is in time" with scenarios {
  with_timer(3000, () => {
    moves = "right:600 wait:2400 drop\nright:600 wait:2401 drop\n"
    expect run_command("play stall -", input: moves) == CommandResult {
      stdout: """
        attempt 1: right:600 wait:2400 drop
            4.73 s  the claw stops at 215, 100, on the floor
           11.78 s  no win

        attempt 2: right:600 wait:2401 drop
            3.00 s  time is up
            4.73 s  the claw stops at 215, 100, on the floor
           11.78 s  no win

        0 prizes won in 2 attempts
          ball: at 320, 100, on the floor
          soda: at 90, 330, on the floor
          duck: at 450, 350, on the floor

        """,
    }
  })
}

test "a limit of 0 is no limit" with scenarios {
  with_timer(0, () => {
    moves = "right:1100 wait:700000 drop\n"
    expect run_command("play stall -", input: moves) == CommandResult {
      stdout: """
        attempt 1: right:1100 wait:700000 drop
          702.83 s  the claw stops at 320, 100, on the floor
          703.43 s  grips ball with 3 fingers, 0 mm off center: load 649 mN, support 1800 mN
          703.43 s  lifts ball
          709.31 s  lets go of ball
          709.63 s  ball clears the chute
          709.76 s  WIN: ball

        1 prize won in 1 attempt
          ball: won
          soda: at 90, 330, on the floor
          duck: at 450, 350, on the floor

        """,
    }
  })
}

test "a bad limit is refused, and so is a bad word after the time is up" with scenarios {
  with_timer(1000, () => {
    scenarios.write_file("uneven", "width 600\ntime_limit 2505\n{stall}")
    expect run_command("play uneven -", input: "drop\n")
      == refusal("uneven:2: time_limit has to be a multiple of 10 from 0 to 600000")

    scenarios.write_file("late", "drop\nwait:2000 up:100 drop\n")
    expect run_command("play stall late") == refusal(
      "late:2: expected a move such as right:500, left+back:200 or wait:100, but found `up:100`"
    )
  })
}

test "an animated replay shows the timer's drop, and adds only a caption" with scenarios {
  with_timer(1100, () => {
    _ = run_command("play stall - --svg late.svg", input: "right:5000 back:300 drop")
    _ = run_command("play stall - --svg cut.svg", input: "right:1100 drop")
    late = scenarios.read_file("late.svg") else panic("the replay wasn't saved")
    cut = scenarios.read_file("cut.svg") else panic("the replay wasn't saved")
    expect late.lines().filter(line => not line.contains(">Attempt 1"))
      == cut.lines().filter(line => not line.contains(">Attempt 1"))
    expect late.contains("Attempt 1: time is up") and late.count("<text") == cut.count("<text") + 1
  })
}

test "a crowd plays against the timer" with scenarios {
  with_timer(2500, () => {
    expect run_command("crowd stall pair --turns 6 --evenings 10 --force 600,1500")
      == CommandResult {
        stdout: """
          force  novice  expert  fewest  mean  most
            600    3.3%   50.0%       1   1.6     2
           1500   10.0%   43.3%       1   1.6     2

          Never won at 600 mN:
            duck: aimed 30, lifted 0

          Never won at 1500 mN:
            duck: aimed 32, lifted 0

          """,
      }
  })
}

test "a crowd doesn't hurry, and its moves are recorded in full" with scenarios {
  with_timer(2500, () => {
    expect run_command("crowd stall pair --turns 6 --record 3") == CommandResult {
      stdout: """
        right:1273 back:65 drop # novice for ball
        left:106 back:1123 wait:6000 drop # expert for soda
        right:1181 front:63 drop # novice for ball
        right:1760 back:1271 wait:6000 drop # expert for duck
        right:1330 front:128 drop # novice for ball
        right:1074 back:9 wait:6000 drop # expert for ball

        """,
    }
  })
}

test "a limit that no attempt goes over leaves the map as it was" with scenarios {
  with_timer(600_000, () => {
    expect run_command("map stall --step 50") == CommandResult {
      stdout: """
        990 attempts: 11 by 10 drop points, 50 mm apart, with 8 rushed drops and a patient one at each

         415 . . . . . . . . . . .
         400 . . . . . . . . 2 . .
         350 6 5 . . . . . 2 9 . .
         300 - 2 . . . . . . . . .
         250 . . . . . . . . . . .
         200 . . . . . . . . . . .
         150 # # # . . 3 3 . . . .
         100 # # # . . 9 6 . . . .
          50 # # # . . . . . . . .
          45 # # # . . . . . . . .
             75        300       525

        1-9 drops that win   - lifted, never won   o over a prize   # over the chute

        prize  wins  sweet spot      area     aim margin  rushed wins
        ball     21    300, 100  50.0 cm²  50 mm, 250 ms          81%
        soda     13     75, 350  25.0 cm²  50 mm, 250 ms          56%
        duck     13    450, 350  25.0 cm²  50 mm, 250 ms         100%

        Recordings that win:
          ball  right:1000 wait:24140 drop
          soda  left:260 back:1250 wait:24140 drop
          duck  right:1750 back:1250 wait:24140 drop

        """,
    }
  })
}

test "the map flags a prize that's out of reach in the time, and its recordings win"
    with scenarios {
  with_timer(1500, () => {
    expect run_command("map stall --step 50").stdout.ends_with("""
      Recordings that win:
        ball  right:1000 wait:24140 drop
        soda  back:1000 wait:140 drop

      Flagged:
        duck: NEVER LIFTED. The fingers never got a grip on it. Reaching it one way at a time takes 3000 ms.

      """)
    for (name, moves) in [("ball", "right:1000 wait:24140"), ("soda", "back:1000 wait:140")] {
      expect run_command("play stall -", input: "{moves} drop").stdout.contains("WIN: {name}")
    }
  })
}

const fair: Str = embed "../examples/fair.cabinet"

test "the map wins nothing at a point that's out of reach in the time" with scenarios {
  with_tool(() => {
    scenarios.write_file("fair", "time_limit 1000\n{fair}")
    row = run_command("map fair").stdout.lines().first_where(line => line.starts_with("ball "))
      else panic("the ball has no row")
    expect row.contains("  260, 140  ") and row.contains(" 6.9 cm²")
  })
}

test "a point whose moves take exactly the limit is in reach, and any farther is an x"
    with scenarios {
  with_timer(1000, () => {
    expect run_command("map stall --step 100").stdout.starts_with("""
      99 attempts: 7 by 6 drop points, 100 mm apart, with 8 rushed drops and a patient one at each

       415 x x x x x x x
       400 x x x x x x x
       300 x 9 x x x x x
       200 . . . x x x x
       100 # # . 9 x x x
        45 # # . x x x x
           75        500

      1-9 drops that win   - lifted, never won   o over a prize   # over the chute   x out of reach in 1000 ms

      prize  wins  sweet spot      area     aim margin  rushed wins
      ball      9    300, 100  77.5 cm²  55 mm, 275 ms         100%
      soda      9    100, 300  62.5 cm²  25 mm, 125 ms         100%
      """)
  })
}

test "the picture shades the points that are out of reach, and says so" with scenarios {
  with_timer(1000, () => {
    _ = run_command("map stall --step 100 --svg map.svg")
    picture = scenarios.read_file("map.svg") else panic("the map wasn't saved")
    expect picture.contains("from 99 attempts") and picture.contains(">out of reach in 1000 ms<")

    // These are the x's of the test above, from the front row.
    runs = [
      "M250 -45H525V-72H250z",
      "M350 -72H525V-150H350z",
      "M250 -150H525V-250H250z",
      "M75 -250H87V-350H75zM150 -250H525V-350H150z",
      "M75 -350H525V-407H75z",
      "M75 -407H525V-415H75z",
    ]
    expect picture.contains("<path d=\"{runs.join("")}\" fill=\"#8e4a9e\" fill-opacity=\"0.3\"/>")
    expect picture.count(`fill="#8e4a9e"`) == 2 and picture.count(`fill="#a8a39a"`) == 3
  })
}

test "a limit that leaves every point in reach adds no shade or legend" with scenarios {
  with_timer(5000, () => {
    expect not run_command("map stall --step 100 --svg map.svg").stdout.contains("out of reach")
    picture = scenarios.read_file("map.svg") else panic("the map wasn't saved")
    expect not picture.contains("out of reach") and not picture.contains("#8e4a9e")
  })
}

const speaker = "prize speaker\ngrams 320\nfriction 30\nat 300 280\nbox 80 60 60\n"

test "a flag says how long it takes to reach a prize, just if that's over the limit"
    with scenarios {
  with_tool(() => {
    scenarios.write_file("stall", "time_limit 1900\n{stall}\n{speaker}")
    expect run_command("map stall --step 50") == CommandResult {
      stdout: """
        522 attempts: 11 by 10 drop points, 50 mm apart, with 8 rushed drops and a patient one at each

         415 x . x x x x x x x x x
         400 . . . x x x x x x x x
         350 7 7 . . x x x x x x x
         300 - 1 . . . x x x x x x
         250 . . . . . o x x x x x
         200 . . . . . . . x x x x
         150 # # # . . 6 . . x x x
         100 # # # . . 9 7 . . x x
          50 # # # . . . . . x x x
          45 # # # . . . . x x x x
             75        300       525

        1-9 drops that win   - lifted, never won   o over a prize   # over the chute   x out of reach in 1900 ms

        prize    wins  sweet spot      area     aim margin  rushed wins
        ball       22    300, 100  75.0 cm²  50 mm, 250 ms          79%
        soda       15     75, 350  25.0 cm²  50 mm, 250 ms          75%
        duck        0
        speaker     0

        Recordings that win:
          ball  right:1000 wait:24140 drop
          soda  left:260 back:1250 wait:24140 drop

        Flagged:
          duck: NEVER LIFTED. The fingers never got a grip on it. Reaching it one way at a time takes 3000 ms.
          speaker: NEVER LIFTED. The best grip had load 4220 mN, support 540 mN.

        """,
    }
  })
}

test "a finer map is an x even over a prize or the chute" with scenarios {
  with_timer(1000, () => {
    expect run_command("map stall --step 25") == CommandResult {
      stdout: """
        666 attempts: 19 by 17 drop points, 25 mm apart, with 8 rushed drops and a patient one at each

         415 x x x x x x x x x x x x x x x x x x x
         400 x x x x x x x x x x x x x x x x x x x
         374 x x x x x x x x x x x x x x x x x x x
         350 x x x x x x x x x x x x x x x x x x x
         324 x x x x x x x x x x x x x x x x x x x
         300 x 9 x x x x x x x x x x x x x x x x x
         274 x . . x x x x x x x x x x x x x x x x
         250 x . . . x x x x x x x x x x x x x x x
         224 . . . . . x x x x x x x x x x x x x x
         200 . . . . . . x x x x x x x x x x x x x
         174 # # # # # . . x x x x x x x x x x x x
         150 # # # # # . . . x x x x x x x x x x x
         125 # # # # # . . . 9 x x x x x x x x x x
         100 # # # # # . . . . 9 x x x x x x x x x
          75 # # # # # . . . . x x x x x x x x x x
          50 # # # # # . . . x x x x x x x x x x x
          45 # # # # # . x x x x x x x x x x x x x
             75        200       324       450

        1-9 drops that win   - lifted, never won   o over a prize   # over the chute   x out of reach in 1000 ms

        prize  wins  sweet spot      area     aim margin  rushed wins
        ball     18    300, 100  12.5 cm²  24 mm, 120 ms         100%
        soda      9    100, 300   6.2 cm²  24 mm, 120 ms         100%
        duck      0

        Recordings that win:
          ball  right:1000 wait:24140 drop
          soda  back:1000 wait:24140 drop

        Flagged:
          duck: NEVER LIFTED. The fingers never got a grip on it. Reaching it one way at a time takes 3000 ms.

        """,
    }
  })
}

test "with the shortest limit, only the claw's home is in reach" with scenarios {
  with_timer(10, () => {
    expect run_command("map stall --step 100") == CommandResult {
      stdout: """
        9 attempts: 7 by 6 drop points, 100 mm apart, with 8 rushed drops and a patient one at each

         415 x x x x x x x
         400 x x x x x x x
         300 x x x x x x x
         200 x x x x x x x
         100 x # x x x x x
          45 x x x x x x x
             75        500

        1-9 drops that win   - lifted, never won   o over a prize   # over the chute   x out of reach in 10 ms

        prize  wins  sweet spot  area  aim margin  rushed wins
        ball      0
        soda      0
        duck      0

        Flagged:
          ball: NEVER LIFTED. The fingers never got a grip on it. Reaching it one way at a time takes 1100 ms.
          soda: NEVER LIFTED. The fingers never got a grip on it. Reaching it one way at a time takes 1230 ms.
          duck: NEVER LIFTED. The fingers never got a grip on it. Reaching it one way at a time takes 3000 ms.

        """,
    }
  })
}

test "a limit that only cuts off waits adds nothing to a flag" with scenarios {
  with_tool(() => {
    scenarios.write_file("stall", "time_limit 5000\n{stall}\n{speaker}")
    expect run_command("map stall --step 50") == CommandResult {
      stdout: """
        990 attempts: 11 by 10 drop points, 50 mm apart, with 8 rushed drops and a patient one at each

         415 . . . . . . . . . . .
         400 . . . . . . . . 2 . .
         350 6 5 . . . . . . 9 . .
         300 - 2 . . . o . . . . .
         250 . . . . . o . . . . .
         200 . . . . . . . . . . .
         150 # # # . . 3 3 . . . .
         100 # # # . . 9 6 . . . .
          50 # # # . . . . . . . .
          45 # # # . . . . . . . .
             75        300       525

        1-9 drops that win   - lifted, never won   o over a prize   # over the chute

        prize    wins  sweet spot      area     aim margin  rushed wins
        ball       21    300, 100  50.0 cm²  50 mm, 250 ms          81%
        soda       13     75, 350  25.0 cm²  50 mm, 250 ms          56%
        duck       11    450, 350  25.0 cm²  50 mm, 250 ms         100%
        speaker     0

        Recordings that win:
          ball  right:1000 wait:24140 drop
          soda  left:260 back:1250 wait:24140 drop
          duck  right:1750 back:1250 wait:24140 drop

        Flagged:
          speaker: NEVER LIFTED. The best grip had load 3698 mN, support 540 mN.

        """,
    }
  })
}

test "a prize that a diagonal move wins in time has the sentence, in the picture too"
    with scenarios {
  with_tool(() => {
    scenarios.write_file("fair", "time_limit 2000\n{fair}")
    flag = "NEVER LIFTED. The fingers never got a grip on it. Reaching it one way at a time takes 2860 ms."
    expect run_command("map fair --svg map.svg").stdout.contains("\n  bear: {flag}\n")
    picture = scenarios.read_file("map.svg") else panic("the map wasn't saved")
    expect picture.contains(">bear</tspan>: {flag}</text>")
    expect run_command("play fair -", input: "right+back:1000 right:740 drop").stdout
      .contains("WIN: bear")
  })
}

// The toy is off balance on the stand, and the brick is on the toy.
const perched = """
  winch_speed 1000\nwinch_acceleration 5000
  prize stand\ngrams 500\nfriction 60\nat 400 300\nbox 40 30 100
  prize toy\ngrams 20\nfriction 60\nat 430 300\nball 80 40 40
  prize brick\ngrams 500\nfriction 60\nat 370 300\nbox 70 20 40
  """

test "a prize on one that slips at once only falls" with scenarios {
  with_tool(() => {
    scenarios.write_file("stack", perched)
    expect run_command("play stack -", input: "right:1600 back:950 wait:24140 drop\n")
      == CommandResult {
        stdout: """
          attempt 1: right:1600 back:950 wait:24140 drop
             27.15 s  the claw stops at 420, 290, 35 mm up
             28.08 s  grips toy with 2 fingers, 23 mm off center: load 470 mN, support 720 mN
             28.08 s  toy slips: load 12172 mN, support 720 mN
             28.37 s  toy comes to rest at 460, 300, on the floor
             28.37 s  brick comes to rest at 345, 300, on the floor
             33.95 s  no win

          0 prizes won in 1 attempt
            stand: at 400, 300, on the floor
            toy: at 460, 300, on the floor
            brick: at 345, 300, on the floor

          """,
      }
  })
}

const example_evening: Str = embed "../examples/evening.moves"

test "the animation has a caption for each grip, which it shares with the lift" with scenarios {
  with_tool(() => {
    scenarios.write_file("fair", fair)
    told = run_command("play fair - --svg play.svg", input: example_evening).stdout
    picture = scenarios.read_file("play.svg") else panic("the replay wasn't saved")
    expect told.count(" grips ") == 4 and picture.count(" grips ") == 4
    expect picture.contains(
      ">Attempt 1: grips ball with 3 fingers, 2 mm off center: load 701 mN, support 1500 mN; lifts ball<"
    )
  })
}

test "a recording's lines can end with a lone CR" with scenarios {
  with_tool(() => {
    scenarios.write_file("stall", stall)
    moves = "# my evening\rright:1100 wait:9000 drop # for the ball\r\rleft:50 back:1150 drop\r"
    expect run_command("play stall -", input: moves) == CommandResult {
      stdout: """
        attempt 1: right:1100 wait:9000 drop
           11.83 s  the claw stops at 320, 100, on the floor
           12.43 s  grips ball with 3 fingers, 0 mm off center: load 650 mN, support 1800 mN
           12.43 s  lifts ball
           18.31 s  lets go of ball
           18.63 s  ball clears the chute
           18.76 s  WIN: ball

        attempt 2: left:50 back:1150 drop
            2.93 s  the claw stops at 95, 350, on the floor
            3.99 s  grips soda with 3 fingers, 11 mm off center: load 922 mN, support 1080 mN
            3.99 s  lifts soda
            9.70 s  lets go of soda
           10.01 s  soda clears the chute
           10.35 s  WIN: soda

        2 prizes won in 2 attempts
          ball: won
          soda: won
          duck: at 450, 350, on the floor

        """,
    }
  })
}

test "so can those of a cabinet and of its players" with scenarios {
  with_tool(() => {
    scenarios.write_file(
      "stall",
      "# my stall\nfinger_force 900 # strong\n{stall}\n".replace("\n", "\r"),
    )
    scenarios.write_file("two", "# name, error, wait\rnovice 300 0\rexpert 30 6000\r")
    expect run_command("crowd stall two --turns 6 --evenings 4") == CommandResult {
      stdout: """
        force  novice  expert  fewest  mean  most
          900   20.0%  100.0%       3   3.0     3

        """,
    }
  })
}

test "a mistake's line number counts every kind of line end" with scenarios {
  with_tool(() => {
    scenarios.write_file("mixed", "# one\r\ndrop\r\rdrop\nup:100 drop\r")
    expect run_command("play ball mixed") == refusal(
      "mixed:5: expected a move such as right:500, left+back:200 or wait:100, but found `up:100`"
    )
  })
}

test "a replay tells of a prize that rides along, and of both wins" with scenarios {
  with_tool(() => {
    scenarios.write_file("stall", ball() + lid(20))
    expect run_command("play stall -", input: "right:1500 back:1000 wait:20000 drop\n")
      == CommandResult {
        stdout: """
          attempt 1: right:1500 back:1000 wait:20000 drop
             24.23 s  the claw stops at 400, 300, on the floor
             24.83 s  grips ball with 3 fingers, 0 mm off center: load 649 mN, support 1800 mN
             24.83 s  lifts ball
             24.83 s  lifts lid
             31.11 s  lets go of ball
             31.43 s  ball clears the chute
             31.48 s  lid clears the chute
             31.56 s  WIN: ball, lid

          2 prizes won in 1 attempt
            ball: won
            lid: won

          """,
      }
  })
}

test "a replay tells of a prize that's caught down the chute" with scenarios {
  with_tool(() => {
    scenarios.write_file("stall", ball() + ladle())
    expect run_command("play stall -", input: "right:1500 back:1000 wait:20000 drop\n")
      == CommandResult {
        stdout: """
          attempt 1: right:1500 back:1000 wait:20000 drop
             24.23 s  the claw stops at 400, 300, on the floor
             24.83 s  grips ball with 3 fingers, 0 mm off center: load 649 mN, support 1800 mN
             24.83 s  lifts ball
             31.11 s  lets go of ball
             31.46 s  ball comes to rest at 90, 100, 195 mm down the chute
             31.56 s  no win

          0 prizes won in 1 attempt
            ball: at 90, 100, 195 mm down the chute
            ladle: at 112, 100, 200 mm down the chute

          """,
      }
  })
}

test "a map flags a prize that's lifted but never won, and marks one that only rushed drops win"
    with scenarios {
  with_tool(() => {
    file = """
      {oar()}
      prize ring\ngrams 30\nfriction 60\nat 150 380\nlayer 20 40\n.oo.\no..o\no..o\n.oo.
      prize plum\ngrams 125\nfriction 50\nat 425 85\nball 70 70 70
      """
    scenarios.write_file("stall", file)
    expect run_command("map stall --step 50") == CommandResult {
      stdout: """
        990 attempts: 11 by 10 drop points, 50 mm apart, with 8 rushed drops and a patient one at each

         415 . . 8 . . . . . . . .
         400 . . 9 1 . . . . . . .
         350 . . 4 3 . - . - . - .
         300 . . . . - - - - - - -
         250 . . . . . . . - . . .
         200 . . . . . . . . . . .
         150 # # # . . . . . . . .
         100 # # # . . . . 2 o . .
          50 # # # . . . . . . . .
          45 # # # . . . . . . . .
             75        300       525

        1-9 drops that win   - lifted, never won   o over a prize   # over the chute

        prize  wins  sweet spot      area     aim margin  rushed wins
        oar       0
        ring     25    150, 400  45.0 cm²  50 mm, 250 ms          75%
        plum      2    400, 100   0.0 cm²           none   only these

        Recordings that win:
          ring  right:250 back:1500 wait:24140 drop
          plum  right:1500 wait:1010 drop

        Flagged:
          oar: NEVER WON. It was lifted, but never cleared the chute.

        """,
    }
  })
}

test "a replay tells of just the best of its weak grips" with scenarios {
  with_tool(() => {
    scenarios.write_file("stall", tower)
    expect run_command("play stall -", input: "right:1500 back:1000 wait:24140 drop\n")
      == CommandResult {
        stdout: """
          attempt 1: right:1500 back:1000 wait:24140 drop
             28.37 s  the claw stops at 400, 300, on the floor
             30.60 s  slid off top, at best with 3 fingers, 0 mm off center: load 2944 mN, support 1350 mN
             36.02 s  no win

          0 prizes won in 1 attempt
            base: at 400, 300, on the floor
            top: at 400, 300, 40 mm up

          """,
      }
  })
}

test "a map gives each prize in a stack its own best grip" with scenarios {
  with_tool(() => {
    scenarios.write_file("stall", tower)
    expect run_command("map stall --step 100") == CommandResult {
      stdout: """
        378 attempts: 7 by 6 drop points, 100 mm apart, with 8 rushed drops and a patient one at each

         415 . . . . . . .
         400 . . . . . . .
         300 . . . . o . .
         200 . . . . . . .
         100 # # . . . . .
          45 # # . . . . .
             75        500

        1-9 drops that win   - lifted, never won   o over a prize   # over the chute

        prize  wins  sweet spot  area  aim margin  rushed wins
        base      0
        top       0

        Flagged:
          base: NEVER LIFTED. The best grip had load 3925 mN, support 900 mN.
          top: NEVER LIFTED. The best grip had load 2944 mN, support 1350 mN.

        """,
    }
  })
}

test "a replay tells of a slip on the way home" with scenarios {
  with_tool(() => {
    scenarios.write_file(
      "stall",
      "gantry_acceleration 5000\ngantry_speed 600\ncable_length 100\n" + ball(130),
    )
    expect run_command("play stall -", input: "right:500 back:330 wait:20000 drop\n")
      == CommandResult {
        stdout: """
          attempt 1: right:500 back:330 wait:20000 drop
             23.16 s  the claw stops at 400, 295, on the floor
             23.80 s  grips ball with 3 fingers, 1 mm off center: load 1466 mN, support 1650 mN
             23.80 s  lifts ball
             26.07 s  ball slips: load 1675 mN, support 1650 mN
             26.40 s  ball comes to rest at 380, 285, on the floor
             30.39 s  no win

          0 prizes won in 1 attempt
            ball: at 380, 285, on the floor

          """,
      }
  })
}

test "each diagonal move goes to its own corner" with scenarios {
  with_tool(() => {
    scenarios.write_file("stall", ball())
    moves = """
      right+back:9000 wait:20000 drop
      left+front:9000 wait:20000 drop
      right+front:9000 wait:20000 drop
      left+back:9000 wait:20000 drop
      """
    expect run_command("play stall -", input: moves) == CommandResult {
      stdout: """
        attempt 1: right+back:9000 wait:20000 drop
           30.73 s  the claw stops at 525, 415, on the floor
           39.33 s  no win

        attempt 2: left+front:9000 wait:20000 drop
           30.73 s  the claw stops at 75, 45, on the floor
           37.48 s  no win

        attempt 3: right+front:9000 wait:20000 drop
           30.73 s  the claw stops at 525, 45, on the floor
           39.33 s  no win

        attempt 4: left+back:9000 wait:20000 drop
           30.73 s  the claw stops at 75, 415, on the floor
           38.78 s  no win

        0 prizes won in 4 attempts
          ball: at 400, 300, on the floor

        """,
    }
  })
}

test "a prize that would reach the parked claw is refused" with scenarios {
  with_tool(() => {
    file = """
      prize crate\ngrams 900\nfriction 50\nat 400 300\nbox 100 100 200
      prize vase\ngrams 90\nfriction 50\nat 400 300\ncan 60 60 175
      """
    scenarios.write_file("stall", file)
    expect run_command("play stall -", input: "drop\n")
      == refusal("stall:6: this prize can't go there: it would stick up into the claw's path")
  })
}
