// The loop that polls the platforms, adjusts the caps, saves the accounts and prints the statement.
import error
import io
import tasks
import ./account { State }
import ./books { Books }
import ./caps { money_left }
import ./config { Campaign, Config }
import ./fan_out { try_each }
import ./money
import ./plan { CapChange, CapChanges, Plan }
import ./platforms { Platforms }
import ./statement { Statement }

// Fails only if the campaign can't be looked up. With no new report, the estimate covers more.
fn poll(setup: Config, services: Platforms, campaign: Campaign) {
  // A campaign's report goes to its own account, for the month that was asked for.
  claim before Books.record(key, asked_at, recorded) {
    key == campaign.key()
      and last Platforms.report(_, asked, month) returned answer
      and identical(asked, campaign)
      and month == asked_at.month()
      and answer == recorded
  }

  claim after Platforms.report(_, _, _) returned _ { Books.record called }

  state = services.look_up(campaign).state()
  Books.observe(campaign.key(), Clock.now(), state)

  asked_at = setup.calendar_at(Clock.now())
  report = services.report(campaign, asked_at.month()) catch e {
    if not tasks.is_canceled() { Log.line("campaign {campaign.name}: no new figures: {e}") }
    return
  }

  Books.record(campaign.key(), asked_at, report)
}

// A campaign that has never had a report is stuck too, since nothing says how much of its money is
// gone.
fn statement_with(setup: Config, stuck: Set<Text>) -> Statement {
  claim result.lines.size == setup.campaigns.size
  claim every at, line in result.lines {
    line.name == setup.campaigns[at].name and (line.is_stuck or not stuck.has(line.name))
  }

  var current = Books.snapshot().statement(setup, Clock.now())
  for edit line in current.lines {
    line.is_stuck = stuck.has(line.name) or line.reported_through is none
  }

  current
}

// Returns the names of the campaigns whose platforms didn't confirm the change.
fn send_caps(setup: Config, services: Platforms, changes: CapChanges) -> Set<Text> {
  claim before Platforms.set_cap(_, changed, sent) { changes.get(changed.name)?.cap == sent }

  try_each(setup.campaigns, campaign => {
    CapChange { from, cap, .. } = changes.get(campaign.name) else return
    Books.anticipate(campaign.key(), Clock.now(), State { ..from, cap })
    state = services.set_cap(campaign, cap).state()
    Books.observe(campaign.key(), Clock.now(), state)
    if state.cap != cap {
      fail error.other("the platform didn't take a cap of {cap} cents")
    }

    Log.line("campaign {campaign.name}: the daily cap is now {money.format(cap)}")
  })
}

// Cuts go first, because the raises may count on the money that they free. If a cut fails, that
// campaign is stuck with its cap for this round, and the others' caps are trimmed to fit.
fn adjust_caps(setup: Config, services: Platforms, take stuck: Set<Text>) {
  // Whatever fails, no cap is above its place in one list, and that list fits in the money left.
  claim Plan.new.calls.size <= 1
  claim before send_caps(_, _, changes) {
    last Plan.new(current, _) returned some(first)
      and first.caps.sum() <= money_left(current.lines)
      and every name, change in changes {
        change.at < first.caps.size
          and name == current.lines[change.at].name
          and change.cap <= first.caps[change.at]
      }
  }

  var planned = Plan.new(statement_with(setup, stuck), setup.curve) else return
  spec first = planned
  while not tasks.is_canceled() {
    invariant planned.caps.size == first.caps.size
    invariant every at, cap in planned.caps {
      cap <= first.caps[at] and planned.lines[at].name == first.lines[at].name
    }

    failed = send_caps(setup, services, planned.changes(:cut))
    if failed.is_empty() {
      _ = send_caps(setup, services, planned.changes(:raise))
      return
    }

    stuck.add_all(failed)
    planned.trim(statement_with(setup, stuck))
  }
}

// Neither a full disk nor an idle reader is a reason to stop looking after the budget.
fn try_to_save(folder: Path) {
  books.save(folder, Books.snapshot()) catch e {
    if e.reason is not :canceled { Log.line("the accounts weren't saved: {e}") }
  }
}

fn try_to_print(setup: Config) {
  text = Books.snapshot().statement(setup, Clock.now()).format(setup.time_zone)
  tasks.limit_waits(10s, () => io.write_stdout("{text}\n")) catch e {
    if e.reason is not :canceled { Log.line("the statement wasn't printed: {e}") }
  }
}

// Runs until it's canceled.
pub fn keep_on_pace(setup: Config, services: Platforms, folder: Path) {
  loop {
    next_poll = Clock.monotonic() + setup.poll_every
    midnight = setup.calendar_at(Clock.now()).today.end
    unreachable = try_each(setup.campaigns, campaign => poll(setup, services, campaign))
    adjust_caps(setup, services, unreachable)
    if tasks.is_canceled() { break }
    try_to_save(folder)
    try_to_print(setup)

    // A new day doesn't wait for the next poll.
    rest = min(next_poll - Clock.monotonic(), midnight - Clock.now())
    if tasks.sleep(rest) is not :woke { break }
  }

  // Campaigns may have been paused or resumed since the last round.
  as_cleanup(() => try_to_save(folder))
}
