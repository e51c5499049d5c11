// `claw map`, run as in main.tests.
import server/scenarios { CommandResult, run_command }
import ./main { fair, near, stall, tower, with_timer, with_tool }
import ./toys { ball, oar }

const speaker = "prize speaker\ngrams 320\nfriction 30\nat 300 280\nbox 80 60 60\n"

// The map and its measures.

test "a map shows where a prize is won" with scenarios {
  with_tool(() => {
    expect run_command("map ball --step 40") == CommandResult {
      stdout: """
        1,287 attempts: 13 by 11 drop points, 40 mm apart, with 8 rushed drops and a patient one at each

         415 . . . . . . . . . . . . .
         380 . . . . . . . . . . . . .
         340 . . . . . . . . . . . . .
         300 . . . . . . . . . . . . .
         260 . . . . . . . . . . . . .
         220 . . . . . . . . . . . . .
         180 # # # # . . - . . . . . .
         140 # # # # . . 4 4 . . . . .
         100 # # # # . 3 9 4 . . . . .
          60 # # # # . . 3 1 . . . . .
          45 # # # # . . . . . . . . .
             75        260       460

        1-9 drops that win   - lifted, never won   o over a prize   # over the chute

        prize  wins  sweet spot      area     aim margin  rushed wins
        ball     28    300, 100  64.0 cm²  40 mm, 200 ms          50%

        Recordings that win:
          ball  right:1000 wait:24140 drop

        """,
    }
  })
}

test "a map doesn't show the part of a prize that hangs down the chute" with scenarios {
  with_tool(() => {
    hook = "prize hook\ngrams 9000\nfriction 0\nat 130 100\nbox 140 20 5\nbox 5 20 150 at 65 0 0\nbox 40 20 5 at 85 0 145"
    scenarios.write_file("hook", hook)
    expect run_command("map hook --step 40").stdout.contains("\n 100 # # # o . . ")
  })
}

test "a map can have another force" with scenarios {
  with_tool(() => {
    expect run_command("map stacked --step 50 --force 400") == CommandResult {
      stdout: """
        990 attempts: 11 by 10 drop points, 50 mm apart, with 8 rushed drops and a patient one at each

         415 . . . . . . o o o . .
         400 . . . . . . o o o . .
         350 . o o . . . o o o . .
         300 . . . . . . o o o . .
         250 . . . . . . . . . . .
         200 . . . . . . . . . . .
         150 # # # . . 3 5 . . . .
         100 # # # . . 9 7 . . . .
          50 # # # . . . . . . . .
          45 # # # . . . . . . . .
             75        300       525

        1-9 drops that win   - lifted, never won   o over a prize   # over the chute

        prize  wins  sweet spot      area     aim margin  rushed wins
        egg       0
        bun      24    300, 100  75.0 cm²  50 mm, 250 ms          75%
        coin      0
        slab      0
        plum      0

        Recordings that win:
          bun  right:1000 wait:24140 drop

        Flagged:
          egg: NEVER LIFTED. It was gripped, but something holds it down.
          coin: NEVER LIFTED. The fingers never got a grip on it.
          slab: NEVER LIFTED. The fingers never got a grip on it.
          plum: NEVER LIFTED. The best grip had load 1530 mN, support 1200 mN.

        """,
    }
  })
}

// Flags.

test "a map flags a prize that it never lifted" with scenarios {
  with_tool(() => {
    scenarios.write_file("brick", ball(900, near))
    printed = run_command("map brick --step 40").stdout
    expect printed.ends_with(
      "\nFlagged:\n  ball: NEVER LIFTED. The best grip had load 9730 mN, support 1800 mN.\n"
    )
    expect not printed.contains("Recordings that win")
  })
}

test "a map flags a prize that's lifted but never won, and marks one that only rushed drops win"
    with scenarios {
  with_tool(() => {
    file = """
      {oar()}
      prize ring\ngrams 30\nfriction 60\nat 150 380\nlayer 20 40\n.oo.\no..o\no..o\n.oo.
      prize plum\ngrams 125\nfriction 50\nat 425 85\nball 70 70 70
      """
    scenarios.write_file("stall", file)
    expect run_command("map stall --step 50") == CommandResult {
      stdout: """
        990 attempts: 11 by 10 drop points, 50 mm apart, with 8 rushed drops and a patient one at each

         415 . . 8 . . . . . . . .
         400 . . 9 1 . . . . . . .
         350 . . 4 3 . - . - . - .
         300 . . . . - - - - - - -
         250 . . . . . . . - . . .
         200 . . . . . . . . . . .
         150 # # # . . . . . . . .
         100 # # # . . . . 2 o . .
          50 # # # . . . . . . . .
          45 # # # . . . . . . . .
             75        300       525

        1-9 drops that win   - lifted, never won   o over a prize   # over the chute

        prize  wins  sweet spot      area     aim margin  rushed wins
        oar       0
        ring     25    150, 400  45.0 cm²  50 mm, 250 ms          75%
        plum      2    400, 100   0.0 cm²           none   only these

        Recordings that win:
          ring  right:250 back:1500 wait:24140 drop
          plum  right:1500 wait:1010 drop

        Flagged:
          oar: NEVER WON. It was lifted, but never cleared the chute.

        """,
    }
  })
}

test "a map gives each prize in a stack its own best grip" with scenarios {
  with_tool(() => {
    scenarios.write_file("stall", tower)
    expect run_command("map stall --step 100") == CommandResult {
      stdout: """
        378 attempts: 7 by 6 drop points, 100 mm apart, with 8 rushed drops and a patient one at each

         415 . . . . . . .
         400 . . . . . . .
         300 . . . . o . .
         200 . . . . . . .
         100 # # . . . . .
          45 # # . . . . .
             75        500

        1-9 drops that win   - lifted, never won   o over a prize   # over the chute

        prize  wins  sweet spot  area  aim margin  rushed wins
        base      0
        top       0

        Flagged:
          base: NEVER LIFTED. The best grip had load 3925 mN, support 900 mN.
          top: NEVER LIFTED. The best grip had load 2944 mN, support 1350 mN.

        """,
    }
  })
}

test "a prize's name can't hide its flag from a terminal" with scenarios {
  with_tool(() => {
    brick = ball(900, near)
    scenarios.write_file("sly", brick.replace("prize ball", "prize ball\u{1b}[8m"))
    expect not run_command("map sly --step 40").stdout.contains("\u{1b}")
  })
}

// Points that a timer puts out of reach.

test "a limit that no attempt goes over leaves the map as it was" with scenarios {
  with_timer(600_000, () => {
    expect run_command("map stall --step 50") == CommandResult {
      stdout: """
        990 attempts: 11 by 10 drop points, 50 mm apart, with 8 rushed drops and a patient one at each

         415 . . . . . . . . . . .
         400 . . . . . . . . 2 . .
         350 6 5 . . . . . 2 9 . .
         300 - 2 . . . . . . . . .
         250 . . . . . . . . . . .
         200 . . . . . . . . . . .
         150 # # # . . 3 3 . . . .
         100 # # # . . 9 6 . . . .
          50 # # # . . . . . . . .
          45 # # # . . . . . . . .
             75        300       525

        1-9 drops that win   - lifted, never won   o over a prize   # over the chute

        prize  wins  sweet spot      area     aim margin  rushed wins
        ball     21    300, 100  50.0 cm²  50 mm, 250 ms          81%
        soda     13     75, 350  25.0 cm²  50 mm, 250 ms          56%
        duck     13    450, 350  25.0 cm²  50 mm, 250 ms         100%

        Recordings that win:
          ball  right:1000 wait:24140 drop
          soda  left:260 back:1250 wait:24140 drop
          duck  right:1750 back:1250 wait:24140 drop

        """,
    }
  })
}

test "a point whose moves take exactly the limit is in reach, and any farther is an x"
    with scenarios {
  with_timer(1000, () => {
    expect run_command("map stall --step 100").stdout.starts_with("""
      99 attempts: 7 by 6 drop points, 100 mm apart, with 8 rushed drops and a patient one at each

       415 x x x x x x x
       400 x x x x x x x
       300 x 9 x x x x x
       200 . . . x x x x
       100 # # . 9 x x x
        45 # # . x x x x
           75        500

      1-9 drops that win   - lifted, never won   o over a prize   # over the chute   x out of reach in 1000 ms

      prize  wins  sweet spot      area     aim margin  rushed wins
      ball      9    300, 100  77.5 cm²  55 mm, 275 ms         100%
      soda      9    100, 300  62.5 cm²  25 mm, 125 ms         100%
      """)
  })
}

test "a point that's out of reach is an x, even over a prize or the chute" with scenarios {
  with_timer(1000, () => {
    expect run_command("map stall --step 25") == CommandResult {
      stdout: """
        666 attempts: 19 by 17 drop points, 25 mm apart, with 8 rushed drops and a patient one at each

         415 x x x x x x x x x x x x x x x x x x x
         400 x x x x x x x x x x x x x x x x x x x
         374 x x x x x x x x x x x x x x x x x x x
         350 x x x x x x x x x x x x x x x x x x x
         324 x x x x x x x x x x x x x x x x x x x
         300 x 9 x x x x x x x x x x x x x x x x x
         274 x . . x x x x x x x x x x x x x x x x
         250 x . . . x x x x x x x x x x x x x x x
         224 . . . . . x x x x x x x x x x x x x x
         200 . . . . . . x x x x x x x x x x x x x
         174 # # # # # . . x x x x x x x x x x x x
         150 # # # # # . . . x x x x x x x x x x x
         125 # # # # # . . . 9 x x x x x x x x x x
         100 # # # # # . . . . 9 x x x x x x x x x
          75 # # # # # . . . . x x x x x x x x x x
          50 # # # # # . . . x x x x x x x x x x x
          45 # # # # # . x x x x x x x x x x x x x
             75        200       324       450

        1-9 drops that win   - lifted, never won   o over a prize   # over the chute   x out of reach in 1000 ms

        prize  wins  sweet spot      area     aim margin  rushed wins
        ball     18    300, 100  12.5 cm²  24 mm, 120 ms         100%
        soda      9    100, 300   6.2 cm²  24 mm, 120 ms         100%
        duck      0

        Recordings that win:
          ball  right:1000 wait:24140 drop
          soda  back:1000 wait:24140 drop

        Flagged:
          duck: NEVER LIFTED. The fingers never got a grip on it. Reaching it one way at a time takes 3000 ms.

        """,
    }
  })
}

test "with the shortest limit, only the claw's home is in reach" with scenarios {
  with_timer(10, () => {
    expect run_command("map stall --step 100") == CommandResult {
      stdout: """
        9 attempts: 7 by 6 drop points, 100 mm apart, with 8 rushed drops and a patient one at each

         415 x x x x x x x
         400 x x x x x x x
         300 x x x x x x x
         200 x x x x x x x
         100 x # x x x x x
          45 x x x x x x x
             75        500

        1-9 drops that win   - lifted, never won   o over a prize   # over the chute   x out of reach in 10 ms

        prize  wins  sweet spot  area  aim margin  rushed wins
        ball      0
        soda      0
        duck      0

        Flagged:
          ball: NEVER LIFTED. The fingers never got a grip on it. Reaching it one way at a time takes 1100 ms.
          soda: NEVER LIFTED. The fingers never got a grip on it. Reaching it one way at a time takes 1230 ms.
          duck: NEVER LIFTED. The fingers never got a grip on it. Reaching it one way at a time takes 3000 ms.

        """,
    }
  })
}

test "the map wins nothing at a point that's out of reach in the time" with scenarios {
  with_tool(() => {
    scenarios.write_file("fair", "time_limit 1000\n{fair}")
    row = run_command("map fair").stdout.lines().first_where(line => line.starts_with("ball "))
      else panic("the ball has no row")
    expect row.contains("  260, 140  ") and row.contains(" 6.9 cm²")
  })
}

// Flags, with a timer.

test "the map flags a prize that's out of reach in the time, and its recordings win"
    with scenarios {
  with_timer(1500, () => {
    expect run_command("map stall --step 50").stdout.ends_with("""
      Recordings that win:
        ball  right:1000 wait:24140 drop
        soda  back:1000 wait:140 drop

      Flagged:
        duck: NEVER LIFTED. The fingers never got a grip on it. Reaching it one way at a time takes 3000 ms.

      """)
    for (name, moves) in [("ball", "right:1000 wait:24140"), ("soda", "back:1000 wait:140")] {
      expect run_command("play stall -", input: "{moves} drop").stdout.contains("WIN: {name}")
    }
  })
}

test "a flag says how long it takes to reach a prize, just if that's over the limit"
    with scenarios {
  with_tool(() => {
    scenarios.write_file("stall", "time_limit 1900\n{stall}\n{speaker}")
    expect run_command("map stall --step 50") == CommandResult {
      stdout: """
        522 attempts: 11 by 10 drop points, 50 mm apart, with 8 rushed drops and a patient one at each

         415 x . x x x x x x x x x
         400 . . . x x x x x x x x
         350 7 7 . . x x x x x x x
         300 - 1 . . . x x x x x x
         250 . . . . . o x x x x x
         200 . . . . . . . x x x x
         150 # # # . . 6 . . x x x
         100 # # # . . 9 7 . . x x
          50 # # # . . . . . x x x
          45 # # # . . . . x x x x
             75        300       525

        1-9 drops that win   - lifted, never won   o over a prize   # over the chute   x out of reach in 1900 ms

        prize    wins  sweet spot      area     aim margin  rushed wins
        ball       22    300, 100  75.0 cm²  50 mm, 250 ms          79%
        soda       15     75, 350  25.0 cm²  50 mm, 250 ms          75%
        duck        0
        speaker     0

        Recordings that win:
          ball  right:1000 wait:24140 drop
          soda  left:260 back:1250 wait:24140 drop

        Flagged:
          duck: NEVER LIFTED. The fingers never got a grip on it. Reaching it one way at a time takes 3000 ms.
          speaker: NEVER LIFTED. The best grip had load 4220 mN, support 540 mN.

        """,
    }
  })
}

test "a limit that only cuts off waits adds nothing to a flag" with scenarios {
  with_tool(() => {
    scenarios.write_file("stall", "time_limit 5000\n{stall}\n{speaker}")
    expect run_command("map stall --step 50") == CommandResult {
      stdout: """
        990 attempts: 11 by 10 drop points, 50 mm apart, with 8 rushed drops and a patient one at each

         415 . . . . . . . . . . .
         400 . . . . . . . . 2 . .
         350 6 5 . . . . . . 9 . .
         300 - 2 . . . o . . . . .
         250 . . . . . o . . . . .
         200 . . . . . . . . . . .
         150 # # # . . 3 3 . . . .
         100 # # # . . 9 6 . . . .
          50 # # # . . . . . . . .
          45 # # # . . . . . . . .
             75        300       525

        1-9 drops that win   - lifted, never won   o over a prize   # over the chute

        prize    wins  sweet spot      area     aim margin  rushed wins
        ball       21    300, 100  50.0 cm²  50 mm, 250 ms          81%
        soda       13     75, 350  25.0 cm²  50 mm, 250 ms          56%
        duck       11    450, 350  25.0 cm²  50 mm, 250 ms         100%
        speaker     0

        Recordings that win:
          ball  right:1000 wait:24140 drop
          soda  left:260 back:1250 wait:24140 drop
          duck  right:1750 back:1250 wait:24140 drop

        Flagged:
          speaker: NEVER LIFTED. The best grip had load 3698 mN, support 540 mN.

        """,
    }
  })
}

test "a flag gives the time to reach a prize that a diagonal move wins, in the picture too"
    with scenarios {
  with_tool(() => {
    scenarios.write_file("fair", "time_limit 2000\n{fair}")
    flag = "NEVER LIFTED. The fingers never got a grip on it. Reaching it one way at a time takes 2860 ms."
    expect run_command("map fair --svg map.svg").stdout.contains("\n  bear: {flag}\n")
    picture = scenarios.read_file("map.svg") else panic("the map wasn't saved")
    expect picture.contains(">bear</tspan>: {flag}</text>")
    expect run_command("play fair -", input: "right+back:1000 right:740 drop").stdout
      .contains("WIN: bear")
  })
}

// Pictures.

test "a map can be drawn, with a patch for each winning point" with scenarios {
  with_tool(() => {
    scenarios.write_file("odd", ball(place: near).replace("prize ball", "prize <b>&"))
    expect run_command("map odd --step 40 --svg map.svg") == run_command("map odd --step 40")
    picture = scenarios.read_file("map.svg") else panic("the map wasn't saved")
    expect picture.starts_with("<svg")
      and picture.contains("&lt;b&gt;&amp;")
      and not picture.contains("<b>")
    expect picture.contains(`<rect x="280" y="-120" width="40" height="40" fill="#005532"`)
    expect picture.count(`opacity="0.8"`) == 8
  })
}

test "a map's picture shades the points that are out of reach, and says so" with scenarios {
  with_timer(1000, () => {
    _ = run_command("map stall --step 100 --svg map.svg")
    picture = scenarios.read_file("map.svg") else panic("the map wasn't saved")
    expect picture.contains("from 99 attempts") and picture.contains(">out of reach in 1000 ms<")

    // These are the x's of the same map as text, from the front row.
    runs = [
      "M250 -45H525V-72H250z",
      "M350 -72H525V-150H350z",
      "M250 -150H525V-250H250z",
      "M75 -250H87V-350H75zM150 -250H525V-350H150z",
      "M75 -350H525V-407H75z",
      "M75 -407H525V-415H75z",
    ]
    expect picture.contains("<path d=\"{runs.join("")}\" fill=\"#8e4a9e\" fill-opacity=\"0.3\"/>")
    expect picture.count(`fill="#8e4a9e"`) == 2 and picture.count(`fill="#a8a39a"`) == 3
  })
}

test "a limit that leaves every point in reach adds no shade or legend" with scenarios {
  with_timer(5000, () => {
    expect not run_command("map stall --step 100 --svg map.svg").stdout.contains("out of reach")
    picture = scenarios.read_file("map.svg") else panic("the map wasn't saved")
    expect not picture.contains("out of reach") and not picture.contains("#8e4a9e")
  })
}
