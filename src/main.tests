// These tests run the real main on a simulated machine.
import server/scenarios { CommandResult, run_command, start_command }

const one_ball = "prize ball\ngrams 60\nfriction 50\nat 300 100\nball 80 80 80\n"
const on_target = "right:1000 wait:9000 drop\n"

// The bun is on the egg, and the slab is on the coin.
const stacked = """
  finger_force 900
  prize egg\ngrams 40\nfriction 70\nat 330 120\nball 60 60 60
  prize bun\ngrams 40\nfriction 80\nat 330 120\nball 80 80 60
  prize coin\ngrams 10\nfriction 50\nat 400 350\ncan 30 30 10
  prize slab\ngrams 9000\nfriction 20\nat 400 350\nbox 160 160 30
  prize plum\ngrams 120\nfriction 50\nat 130 350\nball 70 70 70
  """

const spread = """
  prize ball\ngrams 60\nfriction 50\nat 320 100\nball 80 80 80
  prize soda\ngrams 70\nfriction 60\nat 90 330\ncan 60 60 90
  prize speaker\ngrams 320\nfriction 30\nat 350 380\nbox 80 60 60
  prize marble\ngrams 20\nfriction 40\nat 575 475\nball 40 40 40
  """

fn with_tool(scene: fn()) {
  files: [(Str, [u8])] = [
    ("ball", one_ball),
    ("twice", on_target + on_target),
    ("stacked", stacked),
    ("spread", spread),
    ("pair", "# name, error, wait\nnovice 300 0\n\nexpert 30 6000  # waits out the swing\n"),
    ("narrow", "\nwidth 3"),
  ]
  scenarios.run(main, autostart: false, files: files, scene)
}

fn refusal(message: Str) -> CommandResult {
  CommandResult { exit_code: 2, stderr: "claw: {message}\n" }
}

test "a prize that's won is gone for the next attempt" with scenarios {
  with_tool(() => {
    expect run_command("play ball twice") == CommandResult {
      stdout: """
        attempt 1: right:1000 wait:9000 drop
           11.73 s  the claw stops at 300, 100, on the floor
           12.33 s  grips ball with 3 fingers, 0 mm off center: load 650 mN, support 1800 mN
           12.33 s  lifts ball
           18.11 s  lets go of ball
           18.43 s  ball clears the chute
           18.56 s  WIN: ball

        attempt 2: right:1000 wait:9000 drop
           11.73 s  the claw stops at 300, 100, on the floor
           19.18 s  no win

        1 prize won in 2 attempts
          ball: won

        """,
    }
  })
}

test "a recording can come from standard input, and can be empty" with scenarios {
  with_tool(() => {
    expect run_command("play ball -", input: on_target).stdout.contains("WIN: ball")
    expect run_command("play ball -", input: "")
      == CommandResult { stdout: "0 prizes won in 0 attempts\n  ball: at 300, 100, on the floor\n" }
  })
}

test "a map shows where a prize is won" with scenarios {
  with_tool(() => {
    expect run_command("map ball --step 40") == CommandResult {
      stdout: """
        1,287 attempts: 13 by 11 drop points, 40 mm apart, with 8 rushed drops and a patient one at each

         415 . . . . . . . . . . . . .
         380 . . . . . . . . . . . . .
         340 . . . . . . . . . . . . .
         300 . . . . . . . . . . . . .
         260 . . . . . . . . . . . . .
         220 . . . . . . . . . . . . .
         180 # # # # . . - . . . . . .
         140 # # # # . . 4 4 . . . . .
         100 # # # # . 3 9 4 . . . . .
          60 # # # # . . 3 1 . . . . .
          45 # # # # . . . . . . . . .
             75        260       460

        1-9 drops that win   - lifted, never won   o over a prize   # over the chute

        prize  wins  sweet spot      area     aim margin  rushed wins
        ball     28    300, 100  64.0 cm²  40 mm, 200 ms          50%

        Recordings that win:
          ball  right:1000 wait:24140 drop

        """,
    }
  })
}

test "a map doesn't show the part of a prize that hangs down the chute" with scenarios {
  with_tool(() => {
    hook = "prize hook\ngrams 9000\nfriction 0\nat 130 100\nbox 140 20 5\nbox 5 20 150 at 65 0 0\nbox 40 20 5 at 85 0 145"
    scenarios.write_file("hook", hook)
    expect run_command("map hook --step 40").stdout.contains("\n 100 # # # o . . ")
  })
}

test "a map flags a prize that it never lifted" with scenarios {
  with_tool(() => {
    scenarios.write_file("brick", one_ball.replace("grams 60", "grams 900"))
    printed = run_command("map brick --step 40").stdout
    expect printed.ends_with(
      "\nFlagged:\n  ball: NEVER LIFTED. The best grip had load 9730 mN, support 1800 mN.\n"
    )
    expect not printed.contains("Recordings that win")
  })
}

test "a map can be drawn, with a patch for each winning point" with scenarios {
  with_tool(() => {
    scenarios.write_file("odd", one_ball.replace("prize ball", "prize <b>&"))
    expect run_command("map odd --step 40 --svg map.svg") == run_command("map odd --step 40")
    picture = scenarios.read_file("map.svg") else panic("the map wasn't saved")
    expect picture.starts_with("<svg")
      and picture.contains("&lt;b&gt;&amp;")
      and not picture.contains("<b>")
    expect picture.contains(`<rect x="280" y="-120" width="40" height="40" fill="#005532"`)
    expect picture.count(`opacity="0.8"`) == 8
  })
}

test "a replay can be drawn, and a prize's name can't add markup" with scenarios {
  with_tool(() => {
    scenarios.write_file("odd", one_ball.replace("prize ball", "prize <b>&"))
    expect run_command("play odd twice --svg play.svg") == run_command("play odd twice")
    picture = scenarios.read_file("play.svg") else panic("the replay wasn't saved")
    expect picture.contains("Attempt 1: &lt;b&gt;&amp; clears the chute")
      and not picture.contains("<b>")

    // The ball vanishes in the frame after it's won, at 18.43 s of 18.56 + 19.18 + 2.
    expect picture.count(`values="visible;hidden" keyTimes="0.00000000;0.46401610" dur="39740ms"`)
      == 2
    expect run_command("play ball - --svg empty.svg", input: "").exit_code == 0
  })
}

test "a prize's name can't hide its flag from a terminal" with scenarios {
  with_tool(() => {
    brick = one_ball.replace("grams 60", "grams 900")
    scenarios.write_file("sly", brick.replace("prize ball", "prize ball\u{1b}[8m"))
    expect not run_command("map sly --step 40").stdout.contains("\u{1b}")
  })
}

test "a picture never replaces an input, and one that can't be saved is an error" with scenarios {
  with_tool(() => {
    expect run_command("map ball --svg ball") == refusal("--svg would overwrite the input ball")
    expect run_command("play ball twice --svg twice")
      == refusal("--svg would overwrite the input twice")
    expect scenarios.read_file("ball") == one_ball
    expect run_command("map ball --step 500 --svg nowhere/map.svg").exit_code == 3
  })
}

test "bad input is refused before anything is played" with scenarios {
  with_tool(() => {
    expect run_command("play missing twice") == refusal("missing: no such file or folder")
    expect run_command("play narrow twice")
      == refusal("narrow:2: width has to be a multiple of 5 from 200 to 2000")
    expect run_command("play ball -", input: "drop\nwait:5")
      == refusal("-:2: an attempt has to end with `drop`")
    expect run_command("map ball --step 4").exit_code == 2
    expect run_command("play ball").exit_code == 2
  })
}

test "a reader that goes away ends the tool with 141" with scenarios {
  with_tool(() => {
    process = start_command("play ball twice")
    process.close_output()
    expect process.wait_for_exit(1m) == 141
  })
}

test "a replay can have another force" with scenarios {
  with_tool(() => {
    moves = """
      right:1323 back:185 drop # novice for bun
      right:1474 back:1223 wait:6000 drop # expert for slab
      right:231 back:1187 drop # novice for plum
      right:1510 back:1271 wait:6000 drop # expert for slab
      """
    expect run_command("play stacked - --force 1500", input: moves) == CommandResult {
      stdout: """
        attempt 1: right:1323 back:185 drop
            2.99 s  the claw stops at 405, 115, 35 mm up
            5.38 s  slid off bun, at best with 1 finger, 42 mm off center: load 951 mN, support 0 mN
           10.64 s  no win

        attempt 2: right:1474 back:1223 wait:6000 drop
           10.16 s  the claw stops at 405, 345, 40 mm up
           17.91 s  no win

        attempt 3: right:231 back:1187 drop
            3.15 s  the claw stops at 170, 360, on the floor
            4.15 s  grips plum with 2 fingers, 11 mm off center: load 1717 mN, support 2250 mN
            4.15 s  lifts plum
           10.01 s  lets go of plum
           10.33 s  plum clears the chute
           10.76 s  WIN: plum

        attempt 4: right:1510 back:1271 wait:6000 drop
           10.25 s  the claw stops at 410, 355, 40 mm up
           18.05 s  no win

        1 prize won in 4 attempts
          egg: at 330, 120, on the floor
          bun: at 330, 120, 60 mm up
          coin: at 400, 350, on the floor
          slab: at 400, 350, 10 mm up
          plum: won

        """,
    }
  })
}

test "a map can have another force" with scenarios {
  with_tool(() => {
    expect run_command("map stacked --step 50 --force 400") == CommandResult {
      stdout: """
        990 attempts: 11 by 10 drop points, 50 mm apart, with 8 rushed drops and a patient one at each

         415 . . . . . . o o o . .
         400 . . . . . . o o o . .
         350 . o o . . . o o o . .
         300 . . . . . . o o o . .
         250 . . . . . . . . . . .
         200 . . . . . . . . . . .
         150 # # # . . 3 5 . . . .
         100 # # # . . 9 7 . . . .
          50 # # # . . . . . . . .
          45 # # # . . . . . . . .
             75        300       525

        1-9 drops that win   - lifted, never won   o over a prize   # over the chute

        prize  wins  sweet spot      area     aim margin  rushed wins
        egg       0
        bun      24    300, 100  75.0 cm²  50 mm, 250 ms          75%
        coin      0
        slab      0
        plum      0

        Recordings that win:
          bun  right:1000 wait:24140 drop

        Flagged:
          egg: NEVER LIFTED. It was gripped, but something holds it down.
          coin: NEVER LIFTED. The fingers never got a grip on it.
          slab: NEVER LIFTED. The fingers never got a grip on it.
          plum: NEVER LIFTED. The best grip had load 1530 mN, support 1200 mN.

        """,
    }
  })
}

test "--force is as if the cabinet gave it, and takes one value in its range" with scenarios {
  with_tool(() => {
    for command in ["play ball twice", "map ball --step 100"] {
      for force in [0, 250, 100_000] {
        scenarios.write_file("given", "finger_force {force}\n{one_ball}")
        expect run_command("{command} --force {force}")
          == CommandResult { stdout: run_command(command.replace("ball", "given")).stdout }
      }

      for force in ["-1", "100001", "400,700", "firm"] {
        refused = run_command("{command} --force {force}")
        expect refused.exit_code == 2
          and refused.stdout == ""
          and refused.stderr.contains("--force")
      }
    }
  })
}

test "a crowd's report has each player's share, and the prizes that were never won" with scenarios {
  with_tool(() => {
    expect run_command("crowd spread pair --turns 7 --evenings 3") == CommandResult {
      stdout: """
        force  novice  expert  fewest  mean  most
          600    0.0%   33.3%       0   1.0     2

        Never won at 600 mN:
          speaker: aimed 3, lifted 0
          marble: aimed 13, lifted 0

        """,
    }
  })
}

test "an evening ends once everything is won, even if some haven't played" with scenarios {
  with_tool(() => {
    scenarios.write_file(
      "tin",
      """
        finger_force 3000
        prize tin\ngrams 50\nfriction 90\nat 350 300\ncan 70 70 60
        prize dice\ngrams 5\nfriction 50\nat 350 300\nbox 20 20 20
        """,
    )
    scenarios.write_file("three", "steady 0 9000\nquick 0 0\nlate 100 500\n")
    expect run_command("crowd tin three") == CommandResult {
      stdout: """
        force  steady  quick  late  fewest  mean  most
         3000  100.0%      -     -       2   2.0     2

        """,
    }
  })
}

test "a crowd's bad input is refused" with scenarios {
  with_tool(() => {
    scenarios.write_file("twins", "novice 300 0\nexpert 30 6000\nnovice 200 0\n")
    scenarios.write_file("nobody", "# closed\n")
    expect run_command("crowd spread twins") == refusal("twins:3: another player has this name")
    expect run_command("crowd spread nobody") == refusal("nobody: there are no players")
    expect run_command("crowd spread missing") == refusal("missing: no such file or folder")
    for option in ["--turns", "--evenings"] {
      for count in [0, 1001] { expect_bad_option("{option} {count}", option) }
    }
  })
}

fn expect_bad_option(options: Str, named: Str) {
  refused = run_command("crowd spread pair {options}")
  expect refused.exit_code == 2 and refused.stdout == "" and refused.stderr.contains(named)
}

test "forces are compared in the order given" with scenarios {
  with_tool(() => {
    expect run_command("crowd stacked pair --turns 6 --force 1500,0,400") == CommandResult {
      stdout: """
        force  novice  expert  fewest  mean  most
         1500   16.6%   41.6%       0   2.4     3
            0    0.0%    0.0%       0   0.0     0
          400   10.0%   16.6%       0   0.8     2

        Never won at 1500 mN:
          coin: aimed 0, lifted 0, always buried
          slab: aimed 64, lifted 0

        Never won at 0 mN:
          egg: aimed 0, lifted 0, always buried
          bun: aimed 38, lifted 0
          coin: aimed 0, lifted 0, always buried
          slab: aimed 36, lifted 0
          plum: aimed 46, lifted 0

        Never won at 400 mN:
          coin: aimed 0, lifted 0, always buried
          slab: aimed 37, lifted 0
          plum: aimed 47, lifted 0

        """,
    }
  })
}

test "a crowd takes up to 20 different forces" with scenarios {
  with_tool(() => {
    twenty = List.filled_by(20, index => "{100_000 - index}").join(",")
    expect run_command("crowd spread pair --turns 1 --evenings 1 --force {twenty}").stdout
        .count("Never won")
      == 20
    for forces in ["{twenty},5", "400,700,0400", "100001", "5,-1", "5,", ",5", "5,,6", "", "firm"] {
      expect_bad_option("--force={forces}", "--force")
    }
  })
}

test "an evening can be recorded" with scenarios {
  with_tool(() => {
    expect run_command("crowd spread pair --turns 10 --record 2") == CommandResult {
      stdout: """
        right:1065 back:1122 drop # novice for speaker
        right:2252 back:1682 wait:6000 drop # expert for marble
        right:2256 back:1568 drop # novice for marble
        right:2277 back:1715 wait:6000 drop # expert for marble
        right:2134 back:1704 drop # novice for marble
        right:2252 back:1705 wait:6000 drop # expert for marble
        right:2327 back:1752 drop # novice for marble
        right:1261 back:1384 wait:6000 drop # expert for speaker
        right:2284 back:1571 drop # novice for marble
        left:108 back:1139 wait:6000 drop # expert for soda

        """,
    }
  })
}

test "a recording is of one of the evenings, at one force" with scenarios {
  with_tool(() => {
    for options in [
      "--force 400,700 --record 1",
      "--record 0",
      "--record 21",
      "--evenings 3 --record 4",
    ] {
      expect_bad_option(options, "--record")
    }

    expect run_command("crowd spread pair --turns 1 --record 20").stdout.lines().size == 1
  })
}

test "a recording is made at the force that's given" with scenarios {
  with_tool(() => {
    scenarios.write_file("limp", stacked.replace("finger_force 900", "finger_force 0"))
    recorded = run_command("crowd stacked pair --force 0 --record 1")
    expect recorded == run_command("crowd limp pair --record 1")
    expect recorded != run_command("crowd stacked pair --record 1")
  })
}
