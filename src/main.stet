// The claw command. This is the only module that reads or writes files.
import cli
import io
import parallel
import system
import ./cabinet { Cabinet }
import ./cabinet_file
import ./film { Film }
import ./grid { Spacing }
import ./lines { Mistake }
import ./map_picture
import ./recording
import ./report
import ./survey { Survey }
import ./transcript
import ./verdict

// Simulates an honest claw machine.
type Command =
  | play(cabinet: cli.File, recording: cli.FileOrDash, PlayOptions)  // replay joystick recordings
  | map(cabinet: cli.File, MapOptions)  // try every drop point, and judge each prize

data PlayOptions {
  svg: cli.File?,  // also draw an animated replay in this file
}

data MapOptions {
  step: Spacing = 10,  // millimeters between drop points
  svg: cli.File?,      // also draw the map in this file
}

Command is cli.Cli
PlayOptions is cli.Cli { svg as "--svg FILE" }
MapOptions is cli.Cli { step as "--step MM", svg as "--svg FILE" }

type Failure = bad_input(Text) | write_failed(Text)

fn read_text(path: Path?) -> Text {
  bytes = (io.reader_or_stdin(path).read_all()) catch e { fail Failure.bad_input("{e.unquoted()}") }
  bytes.utf8_lossy()
}

fn bad_file(name: Str, mistake: Mistake) -> Failure {
  line = if mistake.line is some(number) { ":{number}" } else { "" }
  :bad_input("{name}{line}: {mistake.message}")
}

fn read_cabinet(file: cli.File) -> Cabinet {
  text = read_text(file.path())
  cabinet_file.parse(text) catch mistake { fail bad_file(file.text(), mistake) }
}

fn print(text: Str) {
  io.with_stdout(add => add(text)) catch e { fail Failure.write_failed("output was lost: {e}") }
}

fn refuse_to_overwrite(picture: cli.File?, input: Path?) {
  (some(file), some(path)) = (picture, input) else return
  is_input = io.is_same_file(file.path(), path) catch e { fail Failure.bad_input("{e.unquoted()}") }
  if is_input {
    fail Failure.bad_input("--svg would overwrite the input {file.text()}")
  }
}

fn save(file: cli.File, draw: fn(fn([u8]) fails io.Error) fails io.Error) {
  io.save_or_print(file.path(), draw) catch e { fail Failure.write_failed("{e.unquoted()}") }
}

fn play(cabinet_name: cli.File, recording_name: cli.FileOrDash, options: PlayOptions) {
  built = read_cabinet(cabinet_name)
  text = read_text(recording_name.path())
  attempts = recording.parse(text) catch mistake { fail bad_file(recording_name.text(), mistake) }
  refuse_to_overwrite(options.svg, cabinet_name.path())
  refuse_to_overwrite(options.svg, recording_name.path())
  file = options.svg else return print(transcript.replay(built, attempts, _ => {}))

  var movie = Film.new(built)
  told = transcript.replay(built, attempts, now => movie.watch(built, now))
  save(file, add => movie.draw(built, add))
  print(told)
}

fn map(cabinet_name: cli.File, options: MapOptions) {
  built = read_cabinet(cabinet_name)
  refuse_to_overwrite(options.svg, cabinet_name.path())
  found = Survey.run(built, options.step)
  verdicts = parallel.filled_by(built.stock.size, id => verdict.judge(found, id))
  if options.svg is some(file) {
    save(file, add => map_picture.draw(built, found, verdicts, add))
  }

  print(report.text(built, found, verdicts))
}

fn run(command: Command) {
  match command {
    :play(cabinet_name, recording_name, options) => play(cabinet_name, recording_name, options)
    :map(cabinet_name, options) => map(cabinet_name, options)
  }
}

fn main() -> u8 {
  command = cli.read<Command>("claw") catch e { return cli.report(e) }
  run(command) catch failure {
    return match failure {
      :bad_input(message) => io.report(2, "claw: {system.unquoted_line(message)}")
      :write_failed(message) => io.report(3, "claw: {system.unquoted_line(message)}")
    }
  }

  0
}
