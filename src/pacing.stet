// The loop that polls the platforms, adjusts the caps, saves the accounts and prints the statement.
import error
import io
import tasks
import time { Date }
import ./account { AskedCap }
import ./books { Accounts, Books }
import ./caps/terms { is_within, money_left, only_cuts_some }
import ./config { Campaign, Config }
import ./crew { Crew, Job, Roster }
import ./fan_out { try_each }
import ./money
import ./plan { CapChange, CapChanges, Plan }
import ./platforms { Platforms }
import ./pool
import ./saving { save_ahead, try_to_save }
import ./statement { Line, Statement }
import ./waiting
import ./watching

// Fails only if the campaign can't be looked up. With no new report, the estimate covers more.
fn poll(setup: Config, services: Platforms, campaign: Campaign) {
  // A campaign's report goes to its own account, for the month that was asked for.
  claim before Books.record(key, asked_at, recorded) {
    key == campaign.key()
      and last Platforms.report(_, asked, month) returned answer
      and identical(asked, campaign)
      and month == asked_at.month()
      and answer == recorded
  }

  claim after Platforms.report(_, _, _) returned _ { Books.record called }
  claim before Books.observe(_, _, _, observer) { observer is :platform_task }

  state = services.look_up(campaign).state()
  Books.observe(campaign.key(), Clock.now(), state, :platform_task)

  asked_at = setup.calendar_at(Clock.now())
  report = services.report(campaign, asked_at.month()) catch e {
    if not tasks.is_canceled() { Log.line("campaign {campaign.name}: no new figures: {e}") }
    return
  }

  Books.record(campaign.key(), asked_at, report)
}

fn send_cap(services: Platforms, campaign: Campaign, change: CapChange) {
  claim if succeeds {
    last Platforms.set_cap returned seen and seen.state().cap == change.cap
  }

  claim before Books.observe(_, _, _, observer) { observer is :platform_task }

  state = services.set_cap(campaign, change.cap).state()
  Books.observe(campaign.key(), Clock.now(), state, :platform_task)
  if state.cap != change.cap {
    fail error.other("the platform didn't take a cap of {change.cap} cents")
  }

  Log.line("campaign {campaign.name}: the daily cap is now {money.format(change.cap)}")
}

// A cut that isn't confirmed counts as refused, whatever went wrong. Each poll leads to another
// try, and so to another look at whether the campaign has to be paused.
fn change_cap(setup: Config, services: Platforms, campaign: Campaign, change: CapChange) {
  date = setup.time_zone.to_local(Clock.now()).date
  send_cap(services, campaign, change) catch e {
    if change.cap < change.from and not tasks.is_canceled() {
      Books.note_refusal(campaign.key(), AskedCap { date, cap: change.cap })
      watching.enforce_cap(setup, services, campaign, change.from) catch failure {
        if not tasks.is_canceled() { Log.line("campaign {campaign.name}: not paused: {failure}") }
      }
    }

    fail e
  }
}

// Returns the names of the campaigns for which the job failed.
fn do_job(setup: Config, services: Platforms, campaigns: [Campaign], job: Job) -> Set<Text> {
  claim before Platforms.set_cap(_, changed, sent) {
    job is :set_caps(changes) and changes.get(changed.name)?.cap == sent
  }

  claim before Books.observe(_, _, _, observer) { observer is not :page_watcher }

  try_each(campaigns, campaign => match job {
    :poll => poll(setup, services, campaign)
    :set_caps(changes) => if changes.get(campaign.name) is some(change) {
      change_cap(setup, services, campaign, change)
    }
  })
}

// Does one platform's jobs, until it's canceled.
fn work_for(setup: Config, services: Platforms, platform: Int, campaigns: [Campaign]) {
  claim before do_job(_, _, _, done) {
    last crew.next_job(_) returned some(given) and identical(done, given)
  }

  while crew.next_job(platform) is some(job) {
    Crew.finish(platform, do_job(setup, services, campaigns, job))
  }
}

fn statement_with(setup: Config, stuck: Set<Text>) -> Statement {
  claim result.lines.size == setup.campaigns.size

  // Only a campaign that's out of reach escapes the limits on caps.
  claim every at, line in result.lines {
    line.name == setup.campaigns[at].name and line.is_stuck == stuck.has(line.name)
  }

  claim result.is_pooled == setup.is_pooled
    and every at, line in result.lines { line.ceiling == setup.campaigns[at].ceiling }

  // The money is as the accounts have it.
  claim last Accounts.statement returned drawn_up and every at, line in result.lines {
    at < drawn_up.lines.size and line == Line { ..drawn_up.lines[at], is_stuck: line.is_stuck }
  }

  var current = Books.snapshot().statement(setup, Clock.now())
  for edit line in current.lines { line.is_stuck = stuck.has(line.name) }
  current
}

// Returns the campaigns that are stuck afterward. A slow platform may still be at work, so the caps
// count as asked for from now.
fn send_caps(setup: Config, changes: CapChanges, due: MonotonicTime) -> Set<Text> {
  date = setup.time_zone.to_local(Clock.now()).date
  for _, change in changes {
    key = setup.campaigns[change.at].key()
    Books.anticipate(key, Clock.now(), :cap(change.cap))
    if change.cap > change.from { Books.note_raise(key, AskedCap { date, cap: change.cap }) }
  }

  if changes.any((_, change) => change.cap > change.from) { save_ahead() }
  Crew.hand_out(changes)
  crew.wait_for_jobs(due)
}

// Call this once a round's cuts are over. Each campaign that isn't stuck took its cut, or had none.
fn settle_caps(setup: Config, stuck: Set<Text>, date: Date) {
  for campaign in setup.campaigns {
    if not stuck.has(campaign.name) { Books.settle_cap(campaign.key(), date) }
  }
}

// Cuts go first, because the raises may count on the money that they free. If a cut fails or is
// late, that campaign is stuck with its cap for this round, and the others are trimmed to fit.
// Returns true if another round is needed at once, because caps were left standing on a cut that
// failed. If that cut is only late, its end brings the next round.
fn adjust_caps(setup: Config, edit stuck: Set<Text>, due: MonotonicTime) -> Bool {
  // Whatever fails, no cap is above its place in one list, and that list fits in the money left.
  claim Plan.new.calls.size <= 1
  claim before Plan.new(given, _) { last statement_with returned current and given == current }
  claim before Crew.hand_out(changes) {
    last Plan.new(current, _) returned some(first)
      and first.assigned.caps.sum() <= money_left(current.lines)
      and every name, change in changes {
        change.at < first.assigned.caps.size
          and name == current.lines[change.at].name
          and change.cap <= first.assigned.caps[change.at]
      }
  }

  // No cap is above its ceiling in the config, and a pool's list fits in today's money.
  claim before Crew.hand_out(changes) {
    last Plan.new(current, _) returned some(first)
      and (not setup.is_pooled
        or first.assigned.caps.sum() <= pool.money_to_divide(current, setup.curve)
        or (only_cuts_some(current.lines, first.assigned)
          and first.assigned.caps.sum()
            <= pool.money_to_divide(pool.as_stated(current), setup.curve)))
      and every _, change in changes {
        change.at < setup.campaigns.size
          and is_within(change.cap, setup.campaigns[change.at].ceiling)
      }
  }

  // Raises wait until each of the plan's cuts has been handed out, and none is stuck.
  claim before Plan.changes(latest, direction) {
    if direction is :raise {
      last send_caps(_, sent, _) returned unconfirmed and every at, line in latest.lines {
        if latest.moves(at, :cut) { sent.has(line.name) and not unconfirmed.has(line.name) }
      }
    }
  }

  opening = statement_with(setup, stuck)
  today = opening.calendar.today.date
  var planned = Plan.new(opening, setup.curve) else {
    settle_caps(setup, stuck, today)
    return false
  }

  spec first = planned
  while not tasks.is_canceled() {
    invariant planned.assigned.caps.size == first.assigned.caps.size
    invariant every at, cap in planned.assigned.caps {
      cap <= first.assigned.caps[at] and planned.lines[at].name == first.lines[at].name
    }

    cuts = planned.changes(:cut)
    stuck.add_all(send_caps(setup, cuts, due))
    if not cuts.any((name, _) => stuck.has(name)) {
      settle_caps(setup, stuck, today)
      _ = send_caps(setup, planned.changes(:raise), due)
      return false
    }

    if planned.assigned.only is not none {
      return cuts.any((name, _) => stuck.has(name) and not Crew.is_busy_with(name))
    }

    planned.trim(statement_with(setup, stuck))
  }

  false
}

// An idle reader is no reason to stop looking after the budget.
fn try_to_print(setup: Config) {
  text = Books.snapshot().statement(setup, Clock.now()).format(setup.time_zone, setup.curve)
  tasks.limit_waits(10s, () => io.write_stdout("{text}\n")) catch e {
    if e.reason is not :canceled { Log.line("the statement wasn't printed: {e}") }
  }
}

// Waits for the jobs that have been handed out, and longer for slow polls if the round depends on
// them. Returns the campaigns that are stuck.
fn wait_for_round(setup: Config, due: MonotonicTime) -> Set<Text> {
  stuck = crew.wait_for_jobs(due)
  polled = Crew.being_polled()
  if polled.is_empty() { return stuck }

  // The cut needs time to arrive, too.
  safe = waiting.time_to_wait(statement_with(setup, stuck), polled, setup.curve) - crew.patience
  limit = min(safe, due - Clock.monotonic())
  if limit <= 0s { return stuck }
  tasks.limit_waits(limit, () => {
    try_to_save()
    try_to_print(setup)
    crew.wait_for_polls()
  })

  Crew.stop_waiting()
}

// Starts the polls, and then acts on them until the next are due.
fn pace_one_interval(setup: Config) {
  // A new day doesn't wait for the next poll.
  now = Clock.now()
  due = Clock.monotonic() + min(setup.poll_every, setup.calendar_at(now).today.end - now)
  Crew.start_polls()
  loop {
    var stuck = wait_for_round(setup, due)
    Crew.forget_late_jobs()
    while adjust_caps(setup, edit stuck, due) {}
    if tasks.is_canceled() { return }
    try_to_save()
    try_to_print(setup)
    if not crew.wait_for_late_job(due) { return }
  }
}

// Runs until it's canceled.
pub fn keep_on_pace(setup: Config, services: Platforms) {
  groups = setup.campaigns.group_by(campaign => copy campaign.platform).values()
  with Crew = Roster.new(groups) {
    _ = tasks.all(
      () => while tasks.may_wait() { pace_one_interval(setup) },
      () => tasks.each_index(groups.size, at => work_for(setup, services, at, groups[at])),
    )
  }
}
