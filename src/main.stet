// pacer [--config FILE] [--data FOLDER] COMMAND
//
// Keeps a monthly advertising budget on pace, and pauses campaigns whose pages are broken.
import cli
import io
import settings
import ./books
import ./config { Config, ConfigFile }

// Keeps a monthly advertising budget on pace, and pauses campaigns whose pages are broken.
data Options {
  config: cli.File?,  // the budget and the campaigns (default: pacer.json)
  data: cli.File?,    // where the accounts are kept (default: data)
  command: Command,
}

type Command =
  | statement  // print where the budget stands, from the saved accounts

Options is cli.Cli {
  config as "--config FILE"
  data as "--data FOLDER"
  command as "COMMAND"
}

fn load_config() -> Config {
  file = settings.load(() => {
    settings.read_json<ConfigFile>(cli.given<Options>().config?.path() else "pacer.json")
  })

  file.checked()
}

fn print_statement(setup: Config, folder: Path) {
  io.write_stdout(books.load(folder).statement(setup, Clock.now()).format(setup.time_zone))
}

fn main() -> u8 {
  options = cli.read<Options>("pacer") catch e { return cli.report(e) }
  setup = load_config() catch e { return io.report(2, "pacer: {e}") }
  folder: Path = options.data?.path() else "data"
  match options.command {
    :statement => print_statement(setup, folder) catch e { return io.report(1, "pacer: {e}") }
  }

  0
}
