// The loop that polls the platforms, adjusts the caps, saves the accounts and prints the statement.
import error
import io
import tasks
import ./account { State }
import ./books { Books }
import ./caps
import ./config { Campaign, Config }
import ./fan_out { try_each }
import ./money { Cents }
import ./platforms { Platforms }

// Fails only if the campaign can't be looked up. With no new report, the estimate covers more.
fn poll(setup: Config, services: Platforms, campaign: Campaign) {
  // A campaign's report goes to its own account, for the month that was asked for.
  claim before Books.record(key, asked_at, recorded) {
    key == campaign.key()
      and last Platforms.report(_, asked, month) returned answer
      and identical(asked, campaign)
      and month == asked_at.month()
      and answer == recorded
  }

  claim after Platforms.report(_, _, _) returned _ { Books.record called }

  state = services.look_up(campaign).state()
  Books.observe(campaign.key(), Clock.now(), state)

  asked_at = setup.calendar_at(Clock.now())
  report = services.report(campaign, asked_at.month()) catch e {
    if not tasks.is_canceled() { Log.line("campaign {campaign.name}: no new figures: {e}") }
    return
  }

  Books.record(campaign.key(), asked_at, report)
}

data CapChange { from: State, cap: Cents }

// Returns the caps that have to change, by their campaigns' names. A campaign that has never had a
// report is left alone, since nothing says how much of its money is gone.
fn cap_changes(setup: Config, stuck: Set<Text>) -> Map<Text, CapChange> {
  var current = Books.snapshot().statement(setup, Clock.now())
  for edit line in current.lines {
    line.is_stuck = stuck.has(line.name) or line.reported_through is none
  }

  var changes = Map<Text, CapChange>()
  assigned = caps.assign(current, setup.curve) else return changes
  for at, line in current.lines {
    if not line.is_stuck and line.state is some(state) and state.cap != assigned[at] {
      changes[line.name] = CapChange { from: state, cap: assigned[at] }
    }
  }

  changes
}

// Returns the names of the campaigns whose platforms didn't confirm the change.
fn send_caps(setup: Config, services: Platforms, changes: Map<Text, CapChange>) -> Set<Text> {
  try_each(setup.campaigns, campaign => {
    CapChange { from, cap } = changes.get(campaign.name) else return
    Books.anticipate(campaign.key(), Clock.now(), State { ..from, cap })
    state = services.set_cap(campaign, cap).state()
    Books.observe(campaign.key(), Clock.now(), state)
    if state.cap != cap {
      fail error.other("the platform didn't take a cap of {cap} cents")
    }

    Log.line("campaign {campaign.name}: the daily cap is now {money.format(cap)}")
  })
}

// Cuts go first, because the raises may count on the money that they free. If a cut fails, that
// campaign is stuck with its cap for this round, and the others' caps are worked out again.
fn adjust_caps(setup: Config, services: Platforms, take stuck: Set<Text>) {
  while not tasks.is_canceled() {
    changes = cap_changes(setup, stuck)
    var cuts = copy changes, raises = copy changes
    cuts.retain((_, change) => change.cap < change.from.cap)
    raises.retain((name, _) => not cuts.has(name))

    failed = send_caps(setup, services, cuts)
    if failed.is_empty() {
      _ = send_caps(setup, services, raises)
      return
    }

    stuck.add_all(failed)
  }
}

// Neither a full disk nor an idle reader is a reason to stop looking after the budget.
fn try_to_save(folder: Path) {
  books.save(folder, Books.snapshot()) catch e {
    if e.reason is not :canceled { Log.line("the accounts weren't saved: {e}") }
  }
}

fn try_to_print(setup: Config) {
  text = Books.snapshot().statement(setup, Clock.now()).format(setup.time_zone)
  tasks.limit_waits(10s, () => io.write_stdout("{text}\n")) catch e {
    if e.reason is not :canceled { Log.line("the statement wasn't printed: {e}") }
  }
}

// Runs until it's canceled.
pub fn keep_on_pace(setup: Config, services: Platforms, folder: Path) {
  loop {
    next_poll = Clock.monotonic() + setup.poll_every
    midnight = setup.calendar_at(Clock.now()).today.end
    unreachable = try_each(setup.campaigns, campaign => poll(setup, services, campaign))
    adjust_caps(setup, services, unreachable)
    if tasks.is_canceled() { break }
    try_to_save(folder)
    try_to_print(setup)

    // A new day doesn't wait for the next poll.
    rest = min(next_poll - Clock.monotonic(), midnight - Clock.now())
    if tasks.sleep(rest) is not :woke { break }
  }

  // Campaigns may have been paused or resumed since the last round.
  as_cleanup(() => try_to_save(folder))
}
