// pacer [--config FILE] [--data FOLDER] [--tokens FILE] COMMAND
//
// Keeps a monthly advertising budget on pace, and pauses campaigns whose pages are broken.
import cli
import error
import io
import settings
import sockets
import tasks
import ./books { Books }
import ./config { Config, ConfigFile }
import ./pacing
import ./platforms { Platforms }
import ./watching

// Keeps a monthly advertising budget on pace, and pauses campaigns whose pages are broken.
data Options {
  config: cli.File?,  // the budget and the campaigns (default: pacer.json)
  data: cli.File?,    // where the accounts are kept (default: data)
  tokens: cli.File?,  // a file with a line "ORIGIN TOKEN" for each platform
  command: Command,
}

type Command =
  | run                    // keep the budget on pace and watch the pages, until stopped
  | statement              // print where the budget stands, from the saved accounts
  | pause(campaign: Text)  // pause a campaign, so that only a person can resume it

Options is cli.Cli {
  config as "--config FILE"
  data as "--data FOLDER"
  tokens as "--tokens FILE"
  command as "COMMAND"
}

fn load_config() -> Config {
  file = settings.load(() => {
    settings.read_json<ConfigFile>(cli.given<Options>().config?.path() else "pacer.json")
  })

  file.checked()
}

fn print_statement(setup: Config, folder: Path) {
  io.write_stdout(books.load(folder).statement(setup, Clock.now()).format(setup.time_zone))
}

fn run(setup: Config, services: Platforms, folder: Path) {
  io.make_folders(folder)
  _lock = io.lock("{folder}/", 0s) catch io.Error { reason: :busy, .. } {
    fail error.other("another pacer is using {folder.display()}")
  }

  with Books = books.load(folder) {
    _ = sockets.until_signal([:int, :term, :hup], 10s, () => {
      tasks.all(
        () => pacing.keep_on_pace(setup, services, folder),
        () => watching.watch_pages(setup, services),
      )
    })
  }
}

// This also takes over a pause of the pacer's, which a platform's own screens may not allow.
fn pause(setup: Config, services: Platforms, name: Str) {
  campaign = setup.campaigns.first_where(listed => listed.name == name)
    else fail error.other("there's no campaign named {name}")
  seen = services.pause_for_person(campaign) catch e {
    fail error.other("the pause wasn't confirmed, so try again: {e}")
  }

  if seen.state().status is not :paused_by_person {
    fail error.other("the platform didn't record the pause as a person's")
  }

  Console.print("{name} is paused until a person resumes it on its platform.")
}

fn carry_out(command: Command, setup: Config, services: Platforms, folder: Path) {
  match command {
    :run => run(setup, services, folder)
    :statement => print_statement(setup, folder)
    :pause(name) => pause(setup, services, name)
  }
}

fn main() -> u8 {
  options = cli.read<Options>("pacer") catch e { return cli.report(e) }
  setup = load_config() catch e { return io.report(2, "pacer: {e}") }
  services = Platforms.new(setup, options.tokens?.path()) catch e {
    return io.report(2, "pacer: {e}")
  }

  carry_out(options.command, setup, services, options.data?.path() else "data") catch e {
    return io.report(1, "pacer: {e}")
  }

  0
}
