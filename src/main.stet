// The claw command. This is the only module that reads or writes files.
import cli
import io
import parallel
import system
import ./cabinet { Cabinet }
import ./cabinet_file
import ./crowd
import ./crowd_report
import ./evening { Count, Evening, Stall }
import ./film { Film }
import ./grid { Spacing }
import ./lines { Mistake }
import ./map_picture
import ./players
import ./recording
import ./report
import ./setup { Force }
import ./survey { Survey }
import ./transcript
import ./verdict

// Simulates an honest claw machine.
type Command =
  | play(cabinet: cli.File, recording: cli.FileOrDash, PlayOptions)  // replay joystick recordings
  | map(cabinet: cli.File, MapOptions)  // try every drop point, and judge each prize
  | crowd(cabinet: cli.File, players: cli.File, CrowdOptions)  // play whole evenings with a crowd

data PlayOptions {
  svg: cli.File?,  // also draw an animated replay in this file
  force: Force?,   // use this finger force in place of the cabinet's
}

data MapOptions {
  step: Spacing = 10,  // millimeters between drop points
  svg: cli.File?,      // also draw the map in this file
  force: Force?,       // use this finger force in place of the cabinet's
}

data CrowdOptions {
  turns: Count = 100,    // the most turns in an evening
  evenings: Count = 20,  // how many evenings to play
  forces: ForceList?,    // the finger forces to compare, in place of the cabinet's
  record: Count?,        // print this evening's recording in place of the report
}

const max_forces = 20

type ForceList { all: List<Force> }

ForceList is Shown {
  fn text(self) -> Text { @all.map(force => "{force}").join(",") }
}

ForceList is FromText {
  misfit = "has to be up to 20 different whole numbers from 0 to 100000, with commas between"

  fn read(text: Str) -> ForceList? {
    var all = List<Force>()
    for word in text.split(',') {
      force = try Force.of(try word.to_int())
      if all.has(force) or all.size == max_forces { return none }
      all.push(force)
    }

    ForceList { all }
  }
}

Command is cli.Cli
PlayOptions is cli.Cli { svg as "--svg FILE", force as "--force MN" }

MapOptions is cli.Cli {
  step as "--step MM", svg as "--svg FILE", force as "--force MN"
}

CrowdOptions is cli.Cli {
  turns as "--turns N",
  evenings as "--evenings N",
  forces as "--force MN,MN,...",
  record as "--record K"
}

type Failure = bad_input(Text) | write_failed(Text)

// Every input is read here, so the picture can't replace any. No path means standard input.
fn read_text(path: Path?, picture: cli.File?) -> Text {
  (bytes, source) = read_input(path) catch e { fail Failure.bad_input("{e.unquoted()}") }
  if picture is some(file) and source is some(input) {
    target = io.stat(file.path()) catch e { fail Failure.write_failed("{e.unquoted()}") }
    if target is some(output) and output.is_same_file(input) {
      fail Failure.bad_input("--svg would overwrite the input {file.text()}")
    }
  }

  bytes.utf8_lossy()
}

// Also says which file it was, unless standard input is a pipe or a terminal.
fn read_input(path: Path?) -> (List<u8>, io.Stat?) {
  if path is some(name) { return (io.reader(name).read_all(), io.stat(name)) }
  file = io.open_stdin() else return (io.read_stdin(), none)
  (file.read_all(), file.stat())
}

fn bad_file(name: Str, mistake: Mistake) -> Failure {
  line = if mistake.line is some(number) { ":{number}" } else { "" }
  :bad_input("{name}{line}: {mistake.message}")
}

fn read_cabinet(file: cli.File, picture: cli.File?, force: Force?) -> Cabinet {
  text = read_text(file.path(), picture)
  built = cabinet_file.parse(text) catch mistake { fail bad_file(file.text(), mistake) }
  if force is some(chosen) { built.with_force(chosen) } else { built }
}

fn print(text: Str) {
  io.with_stdout(add => add(text)) catch e { fail Failure.write_failed("output was lost: {e}") }
}

fn save(file: cli.File, draw: fn(fn([u8]) fails io.Error) fails io.Error) {
  io.save_or_print(file.path(), draw) catch e { fail Failure.write_failed("{e.unquoted()}") }
}

fn play(cabinet_name: cli.File, recording_name: cli.FileOrDash, options: PlayOptions) {
  built = read_cabinet(cabinet_name, options.svg, options.force)
  text = read_text(recording_name.path(), options.svg)
  attempts = recording.parse(text) catch mistake { fail bad_file(recording_name.text(), mistake) }
  file = options.svg else return print(transcript.replay(built, attempts, _ => {}))

  var movie = Film.new(built)
  told = transcript.replay(built, attempts, now => movie.watch(built, now))
  save(file, add => movie.draw(built, add))
  print(told)
}

fn map(cabinet_name: cli.File, options: MapOptions) {
  built = read_cabinet(cabinet_name, options.svg, options.force)
  found = Survey.run(built, options.step)
  verdicts = parallel.filled_by(built.stock.size, id => verdict.judge(built, found, id))
  if options.svg is some(file) {
    save(file, add => map_picture.draw(built, found, verdicts, add))
  }

  print(report.text(built, found, verdicts))
}

fn play_evenings(cabinet_name: cli.File, players_name: cli.File, options: CrowdOptions) {
  built = read_cabinet(cabinet_name, picture: none, force: none)
  text = read_text(players_name.path(), picture: none)
  queue = players.parse(text) catch mistake { fail bad_file(players_name.text(), mistake) }
  forces: List<Force> = options.forces?.all else [built.finger_force]
  if options.record is some(number) {
    [force] = forces else fail Failure.bad_input("--record can't be used with several forces")
    if number > options.evenings {
      fail Failure.bad_input("--record has to be one of the evenings, from 1 to {options.evenings}")
    }

    stall = Stall.new(built, force, queue, options.turns)
    return print(Evening.play(stall, number).recording(stall))
  }

  tallies = crowd.compare(built, queue, options.turns, options.evenings, forces)
  print(crowd_report.text(built, queue, tallies))
}

fn run(command: Command) {
  match command {
    :play(cabinet_name, recording_name, options) => play(cabinet_name, recording_name, options)
    :map(cabinet_name, options) => map(cabinet_name, options)
    :crowd(cabinet_name, players_name, options) =>
      play_evenings(cabinet_name, players_name, options)
  }
}

fn main() -> u8 {
  command = cli.read<Command>("claw") catch e { return cli.report(e) }
  run(command) catch failure {
    return match failure {
      :bad_input(message) => io.report(2, "claw: {system.unquoted_line(message)}")
      :write_failed(message) => io.report(3, "claw: {system.unquoted_line(message)}")
    }
  }

  0
}
