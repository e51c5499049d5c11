// These tests run the real main on a simulated machine. This file sets that up, and tests what the
// commands share. Each command has its own in main_play.tests, main_map.tests or main_crowd.tests.
import server/scenarios { CommandResult, run_command, start_command }
import ./toys { ball }

// Where the ball is in the file "ball", and a recording that wins it.
pub const near = "300 100"
pub const on_target = "right:1000 wait:9000 drop\n"

// The bun is on the egg, and the slab is on the coin.
pub const stacked = """
  finger_force 900
  prize egg\ngrams 40\nfriction 70\nat 330 120\nball 60 60 60
  prize bun\ngrams 40\nfriction 80\nat 330 120\nball 80 80 60
  prize coin\ngrams 10\nfriction 50\nat 400 350\ncan 30 30 10
  prize slab\ngrams 9000\nfriction 20\nat 400 350\nbox 160 160 30
  prize plum\ngrams 120\nfriction 50\nat 130 350\nball 70 70 70
  """

const spread = """
  prize ball\ngrams 60\nfriction 50\nat 320 100\nball 80 80 80
  prize soda\ngrams 70\nfriction 60\nat 90 330\ncan 60 60 90
  prize speaker\ngrams 320\nfriction 30\nat 350 380\nbox 80 60 60
  prize marble\ngrams 20\nfriction 40\nat 575 475\nball 40 40 40
  """

// Both are too heavy to lift.
pub const tower = """
  prize base\ngrams 400\nfriction 50\nat 400 300\ncan 60 60 40
  prize top\ngrams 300\nfriction 50\nat 400 300\nball 60 60 60
  """

pub const stall = """
  prize ball\ngrams 60\nfriction 50\nat 320 100\nball 80 80 80
  prize soda\ngrams 70\nfriction 60\nat 90 330\ncan 60 60 90
  prize duck\ngrams 35\nfriction 60\nat 450 350\nball 70 70 70
  """

pub const fair: Str = embed "../examples/fair.cabinet"

pub fn with_tool(scene: fn()) {
  files: [(Str, [u8])] = [
    ("ball", ball(place: near)),
    ("twice", on_target + on_target),
    ("stacked", stacked),
    ("spread", spread),
    ("pair", "# name, error, wait\nnovice 300 0\n\nexpert 30 6000  # waits out the swing\n"),
    ("narrow", "\nwidth 3"),
  ]
  scenarios.run(main, autostart: false, files: files, scene)
}

// Adds the file "stall", with this time limit.
pub fn with_timer(limit: Int, scene: fn()) {
  with_tool(() => {
    scenarios.write_file("stall", "time_limit {limit}\n{stall}")
    scene()
  })
}

pub fn refusal(message: Str) -> CommandResult {
  CommandResult { exit_code: 2, stderr: "claw: {message}\n" }
}

// Input that's refused.

test "bad input is refused before anything is played" with scenarios {
  with_tool(() => {
    expect run_command("play missing twice") == refusal("missing: no such file or folder")
    expect run_command("play narrow twice")
      == refusal("narrow:2: width has to be a multiple of 5 from 200 to 2000")
    expect run_command("play ball -", input: "drop\nwait:5")
      == refusal("-:2: an attempt has to end with `drop`")
    expect run_command("map ball --step 4").exit_code == 2
    expect run_command("play ball").exit_code == 2
  })
}

test "a prize that would reach the parked claw is refused" with scenarios {
  with_tool(() => {
    file = """
      prize crate\ngrams 900\nfriction 50\nat 400 300\nbox 100 100 200
      prize vase\ngrams 90\nfriction 50\nat 400 300\ncan 60 60 175
      """
    scenarios.write_file("stall", file)
    expect run_command("play stall -", input: "drop\n")
      == refusal("stall:6: this prize can't go there: it would stick up into the claw's path")
  })
}

test "a bad limit is refused, and so is a bad word after the time is up" with scenarios {
  with_timer(1000, () => {
    scenarios.write_file("uneven", "width 600\ntime_limit 2505\n{stall}")
    expect run_command("play uneven -", input: "drop\n")
      == refusal("uneven:2: time_limit has to be a multiple of 10 from 0 to 600000")

    scenarios.write_file("late", "drop\nwait:2000 up:100 drop\n")
    expect run_command("play stall late") == refusal(
      "late:2: expected a move such as right:500, left+back:200 or wait:100, but found `up:100`"
    )
  })
}

// Line ends.

test "a recording's lines can end with a lone CR" with scenarios {
  with_tool(() => {
    scenarios.write_file("stall", stall)
    moves = "# my evening\rright:1100 wait:9000 drop # for the ball\r\rleft:50 back:1150 drop\r"
    expect run_command("play stall -", input: moves) == CommandResult {
      stdout: """
        attempt 1: right:1100 wait:9000 drop
           11.83 s  the claw stops at 320, 100, on the floor
           12.43 s  grips ball with 3 fingers, 0 mm off center: load 650 mN, support 1800 mN
           12.43 s  lifts ball
           18.31 s  lets go of ball
           18.63 s  ball clears the chute
           18.76 s  WIN: ball

        attempt 2: left:50 back:1150 drop
            2.93 s  the claw stops at 95, 350, on the floor
            3.99 s  grips soda with 3 fingers, 11 mm off center: load 922 mN, support 1080 mN
            3.99 s  lifts soda
            9.70 s  lets go of soda
           10.01 s  soda clears the chute
           10.35 s  WIN: soda

        2 prizes won in 2 attempts
          ball: won
          soda: won
          duck: at 450, 350, on the floor

        """,
    }
  })
}

test "the lines of a cabinet and of its players can end with a lone CR" with scenarios {
  with_tool(() => {
    scenarios.write_file(
      "stall",
      "# my stall\nfinger_force 900 # strong\n{stall}\n".replace("\n", "\r"),
    )
    scenarios.write_file("two", "# name, error, wait\rnovice 300 0\rexpert 30 6000\r")
    expect run_command("crowd stall two --turns 6 --evenings 4") == CommandResult {
      stdout: """
        force  novice  expert  fewest  mean  most
          900   20.0%  100.0%       3   3.0     3

        """,
    }
  })
}

test "a mistake's line number counts every kind of line end" with scenarios {
  with_tool(() => {
    scenarios.write_file("mixed", "# one\r\ndrop\r\rdrop\nup:100 drop\r")
    expect run_command("play ball mixed") == refusal(
      "mixed:5: expected a move such as right:500, left+back:200 or wait:100, but found `up:100`"
    )
  })
}

// Options and output.

test "--force is as if the cabinet gave it, and takes one value in its range" with scenarios {
  with_tool(() => {
    for command in ["play ball twice", "map ball --step 100"] {
      for force in [0, 250, 100_000] {
        scenarios.write_file("given", "finger_force {force}\n{ball(place: near)}")
        expect run_command("{command} --force {force}")
          == CommandResult { stdout: run_command(command.replace("ball", "given")).stdout }
      }

      for force in ["-1", "100001", "400,700", "firm"] {
        refused = run_command("{command} --force {force}")
        expect refused.exit_code == 2
          and refused.stdout == ""
          and refused.stderr.contains("--force")
      }
    }
  })
}

test "a picture never replaces an input, and one that can't be saved is an error" with scenarios {
  with_tool(() => {
    expect run_command("map ball --svg ball") == refusal("--svg would overwrite the input ball")
    expect run_command("play ball twice --svg twice")
      == refusal("--svg would overwrite the input twice")
    expect scenarios.read_file("ball") == ball(place: near)
    expect run_command("map ball --step 500 --svg nowhere/map.svg").exit_code == 3
  })
}

test "a reader that goes away ends the tool with 141" with scenarios {
  with_tool(() => {
    process = start_command("play ball twice")
    process.close_output()
    expect process.wait_for_exit(1m) == 141
  })
}
