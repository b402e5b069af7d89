// The command line. This is the only module that reads files or prints.
import cli
import io
import system
import ./models

// Lists the models in a table.
data Options { models: cli.File }

Options is cli.Cli { models as "MODELS" }

const exit_bad_input: u8 = 2

fn main() -> u8 {
  options = cli.read<Options>("canrun") catch e { return cli.report(e) }
  fleet = models.parse(io.read_text(options.models.path())) catch e {
    return io.report(exit_bad_input, "canrun: {system.unquoted_line("{e}")}")
  }

  for model in fleet { Console.print(model.name) }
  0
}
