// The command line. This is the only module that reads files or prints.
import cli
import io
import system
import ./assembler

// Checks which inverter models can run a firmware image.
type Command =
  | assemble(source: cli.File)  // write an image to standard output

Command is cli.Cli

type Failure = bad_input(Text) | lost_output(Text)

fn assemble(source: cli.File) -> u8 {
  text = read_text(source)
  bytes = assembler.assemble(text) catch e { fail Failure.bad_input("{source.path()}: {e}") }
  io.with_stdout(write => write(bytes)) catch e { fail Failure.lost_output("{e}") }
  0
}

fn read_text(file: cli.File) -> Text {
  io.read_text(file.path()) catch e { fail Failure.bad_input(e.unquoted()) }
}

fn main() -> u8 {
  command = cli.read<Command>("canrun") catch e { return cli.report(e) }
  run(command) catch failure {
    match failure {
      :bad_input(message) => io.report(2, "canrun: {system.unquoted_line(message)}")
      :lost_output(message) =>
        io.report(3, "canrun: output was lost: {system.unquoted_line(message)}")
    }
  }
}

fn run(command: Command) -> u8 {
  match command {
    :assemble(source) => assemble(source)
  }
}
