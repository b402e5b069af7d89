// The command line. This is the only module that reads files or prints.
import cli
import io
import system
import ./assembler
import ./image { Image, max_words }
import ./models
import ./report { Report, no_unit_traps }
import ./rosters { Roster }
import ./targets { Targets }

// Checks which inverter models can run a firmware image.
type Command =
  | check(image: cli.File, models: cli.File)    // give each model a verdict
  | targets(image: cli.File, models: cli.File)  // list where jumps and calls through registers lead
  | assemble(source: cli.File)                  // write an image to standard output

Command is cli.Cli

type Failure = bad_input(Text) | lost_output(Text)

fn check(image_file: cli.File, models_file: cli.File) -> u8 {
  // The exit code is 0 only if no unit of any model in the table can trap on the image.
  claim if succeeds and result == 0 {
    any read_image(_) returned firmware {
      any read_text(_) returned written {
        any models.parse(parsed) returned listed {
          parsed == written and every model in listed { no_unit_traps(firmware, model) }
        }
      }
    }
  }

  (image, roster) = read_inputs(image_file, models_file)
  var report = Report.new(image, roster)
  io.with_stdout(write => report.write(text => write(text))) catch e {
    fail Failure.lost_output("{e}")
  }

  if report.verdicts.all(verdict => verdict == :safe) { 0 } else { 1 }
}

fn list_targets(image_file: cli.File, models_file: cli.File) -> u8 {
  (image, roster) = read_inputs(image_file, models_file)
  found = Targets.new(image, roster)
  io.with_stdout(write => found.write(text => write(text))) catch e {
    fail Failure.lost_output("{e}")
  }

  if found.are_all_known() { 0 } else { 1 }
}

fn assemble(source: cli.File) -> u8 {
  text = read_text(source)
  bytes = assembler.assemble(text) catch e { fail Failure.bad_input("{source.path()}: {e}") }
  io.with_stdout(write => write(bytes)) catch e { fail Failure.lost_output("{e}") }
  0
}

fn read_inputs(image_file: cli.File, models_file: cli.File) -> (Image, Roster) {
  image = read_image(image_file)
  table_text = read_text(models_file)
  listed = models.parse(table_text) catch e { fail Failure.bad_input("{models_file.path()}: {e}") }
  (image, Roster.new(listed))
}

fn read_image(file: cli.File) -> Image {
  bytes = io.read(file.path(), max_bytes: 4 * max_words) catch e {
    fail Failure.bad_input(e.unquoted())
  }

  Image.parse(bytes) catch e { fail Failure.bad_input("{file.path()}: {e}") }
}

fn read_text(file: cli.File) -> Text {
  io.read_text(file.path()) catch e { fail Failure.bad_input(e.unquoted()) }
}

fn main() -> u8 {
  // A check that fails, or refuses a model, is never reported as a success.
  claim if result == 0 and check called { check returned 0 }

  command = cli.read<Command>("canrun") catch e { return cli.report(e) }
  run(command) catch failure {
    match failure {
      :bad_input(message) => io.report(2, "canrun: {system.unquoted_line(message)}")
      :lost_output(message) =>
        io.report(3, "canrun: output was lost: {system.unquoted_line(message)}")
    }
  }
}

fn run(command: Command) -> u8 {
  match command {
    :check(image_file, models_file) => check(image_file, models_file)
    :targets(image_file, models_file) => list_targets(image_file, models_file)
    :assemble(source) => assemble(source)
  }
}
