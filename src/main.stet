// pacer [OPTIONS] run | statement | pause CAMPAIGN
//
// Keeps a monthly advertising budget on pace, and pauses campaigns whose pages are broken.
import cli
import client
import error
import io
import semaphore { Semaphore }
import settings
import sockets
import tasks
import ./books { Accounts, Books }
import ./config { Config, ConfigFile }
import ./crew { Crew }
import ./log_backlog { Backlog, Lines, QueuedLog }
import ./pacing
import ./platforms { Platforms }
import ./saving { Saver, Saves, Turn }
import ./watching

// A cap has no other way to a platform than through the functions whose claims limit it.
claim never uses Platforms.set_cap except [pacing.work_for]
claim never uses Crew.hand_out except [pacing.adjust_caps]

// Nor has a pause or a resume.
claim never uses Platforms.set_paused except [watching.steer, watching.enforce_cap]
claim never uses Platforms.put_status except [Platforms.set_paused, Platforms.pause_for_person]

// Keeps a monthly advertising budget on pace, and pauses campaigns whose pages are broken.
data Options {
  config: cli.File?,     // the budget and the campaigns (default: pacer.json)
  data: cli.File?,       // where the accounts are kept (default: data)
  tokens: cli.File?,     // a file with a line "ORIGIN TOKEN" for each platform
  forget_removed: Bool,  // stop counting campaigns that have left the config
  command: Command,
}

type Command =
  | run                    // keep the budget on pace and watch the pages, until stopped
  | statement              // print where the budget stands, from the saved accounts
  | pause(campaign: Text)  // pause a campaign, so that only a person can resume it

Options is cli.Cli {
  config as "--config FILE"
  data as "--data FOLDER"
  tokens as "--tokens FILE"
  command as "COMMAND"
}

fn load_config() -> Config {
  file = settings.load(() => {
    settings.read_json<ConfigFile>(cli.given<Options>().config?.path() else "pacer.json")
  })

  file.checked()
}

fn load_accounts(setup: Config, folder: Path, forget_removed: Bool) -> Accounts {
  var accounts = books.load(folder)
  accounts.drop_removed(setup, Clock.now(), is_allowed: forget_removed)
  accounts
}

fn print_statement(setup: Config, folder: Path, forget_removed: Bool) {
  current = load_accounts(setup, folder, forget_removed).statement(setup, Clock.now())
  io.write_stdout(current.format(setup.time_zone, setup.curve))
}

// Runs until it's canceled.
fn pace_and_watch(setup: Config, services: Platforms) {
  // The default pool's own messages would go straight to standard error.
  with Log = QueuedLog {}, Http = client.new_pool() {
    _ = tasks.all(
      () => pacing.keep_on_pace(setup, services),
      () => watching.watch_pages(setup, services),
    )

    // Campaigns may have been paused since the last round.
    as_cleanup(() => saving.try_to_save())
  }
}

fn run(setup: Config, services: Platforms, folder: Path, forget_removed: Bool) {
  io.make_folders(folder)
  _lock = io.lock("{folder}/", 0s) catch io.Error { reason: :busy, .. } {
    fail error.other("another pacer is using {folder.display()}")
  }

  accounts = load_accounts(setup, folder, forget_removed)
  with Books = accounts, Saves = Saver.new(folder), Turn = Semaphore.new(1), Lines = Backlog.new() {
    _ = sockets.until_signal([:int, :term, :hup], 10s, () => {
      log_backlog.write_during(() => pace_and_watch(setup, services))
    })
  }
}

// This also takes over a pause of the pacer's, which a platform's own screens may not allow.
fn pause(setup: Config, services: Platforms, name: Str) {
  campaign = setup.campaigns.first_where(listed => listed.name == name)
    else fail error.other("there's no campaign named {name}")
  seen = services.pause_for_person(campaign) catch e {
    fail error.other("the pause wasn't confirmed, so try again: {e}")
  }

  if seen.state().status is not :paused_by_person {
    fail error.other("the platform didn't record the pause as a person's")
  }

  Console.print("{name} is paused until a person resumes it on its platform.")
}

fn carry_out(options: Options, setup: Config, services: Platforms) {
  folder: Path = options.data?.path() else "data"
  match options.command {
    :run => run(setup, services, folder, options.forget_removed)
    :statement => print_statement(setup, folder, options.forget_removed)
    :pause(name) => pause(setup, services, name)
  }
}

fn main() -> u8 {
  options = cli.read<Options>("pacer") catch e { return cli.report(e) }
  setup = load_config() catch e { return io.report(2, "pacer: {e}") }
  services = Platforms.new(setup, options.tokens?.path()) catch e {
    return io.report(2, "pacer: {e}")
  }

  carry_out(options, setup, services) catch e { return io.report(1, "pacer: {e}") }

  0
}
