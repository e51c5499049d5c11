// `claw crowd`, run as in main.tests.
import server/scenarios { CommandResult, run_command }
import ./main { refusal, stacked, with_timer, with_tool }

fn expect_bad_option(options: Str, named: Str) {
  refused = run_command("crowd spread pair {options}")
  expect refused.exit_code == 2 and refused.stdout == "" and refused.stderr.contains(named)
}

// Reports.

test "a crowd's report has each player's share, and the prizes that were never won" with scenarios {
  with_tool(() => {
    expect run_command("crowd spread pair --turns 7 --evenings 3") == CommandResult {
      stdout: """
        force  novice  expert  fewest  mean  most
          600    0.0%   33.3%       0   1.0     2

        Never won at 600 mN:
          speaker: aimed 3, lifted 0
          marble: aimed 13, lifted 0

        """,
    }
  })
}

test "an evening ends once everything is won, even if some haven't played" with scenarios {
  with_tool(() => {
    scenarios.write_file(
      "tin",
      """
        finger_force 3000
        prize tin\ngrams 50\nfriction 90\nat 350 300\ncan 70 70 60
        prize dice\ngrams 5\nfriction 50\nat 350 300\nbox 20 20 20
        """,
    )
    scenarios.write_file("three", "steady 0 9000\nquick 0 0\nlate 100 500\n")
    expect run_command("crowd tin three") == CommandResult {
      stdout: """
        force  steady  quick  late  fewest  mean  most
         3000  100.0%      -     -       2   2.0     2

        """,
    }
  })
}

test "forces are compared in the order given" with scenarios {
  with_tool(() => {
    expect run_command("crowd stacked pair --turns 6 --force 1500,0,400") == CommandResult {
      stdout: """
        force  novice  expert  fewest  mean  most
         1500   16.6%   41.6%       0   2.4     3
            0    0.0%    0.0%       0   0.0     0
          400   10.0%   16.6%       0   0.8     2

        Never won at 1500 mN:
          coin: aimed 0, lifted 0, always buried
          slab: aimed 64, lifted 0

        Never won at 0 mN:
          egg: aimed 0, lifted 0, always buried
          bun: aimed 38, lifted 0
          coin: aimed 0, lifted 0, always buried
          slab: aimed 36, lifted 0
          plum: aimed 46, lifted 0

        Never won at 400 mN:
          coin: aimed 0, lifted 0, always buried
          slab: aimed 37, lifted 0
          plum: aimed 47, lifted 0

        """,
    }
  })
}

test "a crowd plays against the timer" with scenarios {
  with_timer(2500, () => {
    expect run_command("crowd stall pair --turns 6 --evenings 10 --force 600,1500")
      == CommandResult {
        stdout: """
          force  novice  expert  fewest  mean  most
            600    3.3%   50.0%       1   1.6     2
           1500   10.0%   43.3%       1   1.6     2

          Never won at 600 mN:
            duck: aimed 30, lifted 0

          Never won at 1500 mN:
            duck: aimed 32, lifted 0

          """,
      }
  })
}

// Recordings.

test "an evening can be recorded" with scenarios {
  with_tool(() => {
    expect run_command("crowd spread pair --turns 10 --record 2") == CommandResult {
      stdout: """
        right:1065 back:1122 drop # novice for speaker
        right:2252 back:1682 wait:6000 drop # expert for marble
        right:2256 back:1568 drop # novice for marble
        right:2277 back:1715 wait:6000 drop # expert for marble
        right:2134 back:1704 drop # novice for marble
        right:2252 back:1705 wait:6000 drop # expert for marble
        right:2327 back:1752 drop # novice for marble
        right:1261 back:1384 wait:6000 drop # expert for speaker
        right:2284 back:1571 drop # novice for marble
        left:108 back:1139 wait:6000 drop # expert for soda

        """,
    }
  })
}

test "a recording is made at the force that's given" with scenarios {
  with_tool(() => {
    scenarios.write_file("limp", stacked.replace("finger_force 900", "finger_force 0"))
    recorded = run_command("crowd stacked pair --force 0 --record 1")
    expect recorded == run_command("crowd limp pair --record 1")
    expect recorded != run_command("crowd stacked pair --record 1")
  })
}

test "a crowd doesn't hurry, and its moves are recorded in full" with scenarios {
  with_timer(2500, () => {
    expect run_command("crowd stall pair --turns 6 --record 3") == CommandResult {
      stdout: """
        right:1273 back:65 drop # novice for ball
        left:106 back:1123 wait:6000 drop # expert for soda
        right:1181 front:63 drop # novice for ball
        right:1760 back:1271 wait:6000 drop # expert for duck
        right:1330 front:128 drop # novice for ball
        right:1074 back:9 wait:6000 drop # expert for ball

        """,
    }
  })
}

// Input that's refused.

test "a crowd's bad input is refused" with scenarios {
  with_tool(() => {
    scenarios.write_file("twins", "novice 300 0\nexpert 30 6000\nnovice 200 0\n")
    scenarios.write_file("nobody", "# closed\n")
    expect run_command("crowd spread twins") == refusal("twins:3: another player has this name")
    expect run_command("crowd spread nobody") == refusal("nobody: there are no players")
    expect run_command("crowd spread missing") == refusal("missing: no such file or folder")
    for option in ["--turns", "--evenings"] {
      for count in [0, 1001] { expect_bad_option("{option} {count}", option) }
    }
  })
}

test "a crowd takes up to 20 different forces" with scenarios {
  with_tool(() => {
    twenty = List.filled_by(20, index => "{100_000 - index}").join(",")
    expect run_command("crowd spread pair --turns 1 --evenings 1 --force {twenty}").stdout
        .count("Never won")
      == 20
    for forces in ["{twenty},5", "400,700,0400", "100001", "5,-1", "5,", ",5", "5,,6", "", "firm"] {
      expect_bad_option("--force={forces}", "--force")
    }
  })
}

test "a recording is of one of the evenings, at one force" with scenarios {
  with_tool(() => {
    for options in [
      "--force 400,700 --record 1",
      "--record 0",
      "--record 21",
      "--evenings 3 --record 4",
    ] {
      expect_bad_option(options, "--record")
    }

    expect run_command("crowd spread pair --turns 1 --record 20").stdout.lines().size == 1
  })
}
