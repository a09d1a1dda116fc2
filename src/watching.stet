// The loops that probe the pages, and pause and resume their campaigns. They don't wait for polls.
// A pause for a refused cap is made here too, since neither kind may lift the other.
import system
import tasks
import ./account { CapVerdict, Observer, Reason, Status }
import ./books { Books }
import ./config { Campaign, Config }
import ./fan_out { try_each }
import ./findings { Findings, Probes }
import ./money { Cents }
import ./pages { Health, Verdict }
import ./platforms { Platforms, Seen }
import ./saving

type Step = pause(Reason) | resume | leave

table next_step(status: Status, page: Verdict, cap: CapVerdict) -> Step {
  :paused_by_person | _        | _        => :leave
  _                 | :broken  | _        => :pause(:page_broken)
  :running          | _        | :reached => :pause(:cap_refused)
  :paused_by_pacer  | :working | :reached => :pause(:cap_refused)
  :paused_by_pacer  | :working | :clear   => :resume
  _                 | _        | _        => :leave
}

fn judge_cap(setup: Config, campaign: Campaign, standing: Cents) -> CapVerdict {
  Books.judge_cap(campaign.key(), setup.calendar_at(Clock.now()), standing)
}

fn may_resume(setup: Config, campaign: Campaign, standing: Cents) -> Bool {
  Probes.verdict() is :working and judge_cap(setup, campaign, standing) is :clear
}

fn log_status(campaign: Campaign) {
  Log.line("campaign {campaign.name}: {system.unquoted_line(Books.label(campaign.key()))}")
}

fn look_up(services: Platforms, campaign: Campaign, by: Observer) -> Seen {
  seen = services.look_up(campaign)
  Books.observe(campaign.key(), Clock.now(), seen.state(), by)
  seen
}

fn note_change(campaign: Campaign, changed: Seen, by: Observer) {
  Books.observe(campaign.key(), Clock.now(), changed.state(), by)
  log_status(campaign)
}

// A pause that's already the pacer's needs only its reason kept up to date.
fn pause(services: Platforms, campaign: Campaign, seen: Seen, reason: Reason, by: Observer) {
  proved require not seen.is_persons_pause()

  is_new_reason = Books.explain_pause(campaign.key(), reason)
  if seen.state().status is :paused_by_pacer {
    if is_new_reason { log_status(campaign) }
    return
  }

  // Without the refusal, a restarted pacer would lift this pause once the page was working.
  if reason is :cap_refused { saving.save_ahead() }
  note_change(campaign, services.set_paused(campaign, seen, paused: true, () => true), by)
}

fn resume(setup: Config, services: Platforms, campaign: Campaign, seen: Seen) {
  proved require not seen.is_persons_pause()

  Books.anticipate(campaign.key(), Clock.now(), :resume)
  saving.save_ahead()

  // A probe may have failed during the save, or a cut been refused.
  standing = seen.state().cap
  if not may_resume(setup, campaign, standing) { return }
  changed =
    services.set_paused(campaign, seen, paused: false, () => may_resume(setup, campaign, standing))
  note_change(campaign, changed, :page_watcher)
}

// Makes a campaign's status fit its page and its cap. If that fails, the next probe tries again.
fn steer(setup: Config, services: Platforms, campaign: Campaign) {
  claim before Platforms.set_paused(_, changed, seen, _, _) {
    last Platforms.look_up(_, looked_up) returned answer
      and answer == seen
      and identical(looked_up, changed)
  }

  claim before Platforms.set_paused(_, changed, seen, paused, _) {
    last Books.judge_cap(key, calendar, standing) returned cap
      and last Probes.verdict returned page
      and last Config.calendar_at returned latest
      and calendar == latest
      and key == changed.key()
      and standing == seen.state().cap
      and if paused {
        page is :broken or cap is :reached
      } else {
        page is :working and cap is :clear
      }
  }

  claim before Books.observe(_, _, _, observer) { observer is :page_watcher }

  // Unless a call fails, it does ask for the pause or the resume that's due.
  claim if succeeds {
    last Platforms.look_up returned answer
      and last Books.judge_cap returned cap
      and last Probes.verdict returned page
      and match (answer.state().status, page, cap) {
        (:running, :broken, _) | (:running, _, :reached) | (:paused_by_pacer, :working, :clear) =>
          Platforms.set_paused returned _
        else => true
      }
  }

  seen = look_up(services, campaign, :page_watcher)
  state = seen.state()
  match next_step(state.status, Probes.verdict(), judge_cap(setup, campaign, state.cap)) {
    :pause(reason) => pause(services, campaign, seen, reason, :page_watcher)
    :resume => resume(setup, services, campaign, seen)
    :leave => {}
  }
}

// Pauses a campaign whose cut has just been refused, if it has spent that cap. If that fails, the
// next poll tries again. Resuming it is left to its page's watcher, which knows if the page works.
pub fn enforce_cap(setup: Config, services: Platforms, campaign: Campaign, standing: Cents) {
  // It only pauses, and only a campaign that it has just seen to be at a refused cap.
  claim before Platforms.set_paused(_, changed, seen, paused, _) {
    paused
      and last Platforms.look_up(_, looked_up) returned answer
      and answer == seen
      and identical(looked_up, changed)
      and last Books.judge_cap(key, calendar, judged) returned cap
      and last Config.calendar_at returned latest
      and calendar == latest
      and key == changed.key()
      and judged == seen.state().cap
      and cap is :reached
  }

  claim before Books.observe(_, _, _, observer) { observer is :cap_enforcer }

  // Unless a call fails, it does ask to pause one that it finds running there.
  claim if succeeds {
    Platforms.look_up never called
      or (last Platforms.look_up returned answer
        and last Books.judge_cap returned cap
        and match (answer.state().status, cap) {
          (:running, :reached) => Platforms.set_paused returned _
          else => true
        })
  }

  // The accounts say whether it's worth a call to the platform.
  if Books.status(campaign.key()) != :running { return }
  if judge_cap(setup, campaign, standing) is not :reached { return }

  seen = look_up(services, campaign, :cap_enforcer)
  state = seen.state()
  if state.status is :running and judge_cap(setup, campaign, state.cap) is :reached {
    pause(services, campaign, seen, :cap_refused, :cap_enforcer)
  }
}

// While a page is broken, its campaigns are looked up after each probe, in case one was resumed.
fn may_need_steering(campaign: Campaign, verdict: Verdict) -> Bool {
  claim if verdict is :broken { result }

  match verdict {
    :broken => true
    :working => Books.status(campaign.key()) == :paused_by_pacer
    :undecided => false
  }
}

// Probes a campaign's page, until it's canceled.
fn keep_probing(setup: Config, campaign: Campaign) {
  claim before Health.judge(_, passed) {
    last pages.probe returned found and passed == (found is none)
  }

  claim before Probes.note(noted) { last Health.judge returned judged and noted == judged }
  claim after Health.judge(_, _) returned _ { Probes.note called }

  // It waits for no platform, and for no save.
  claim never uses Http except [pages.probe]
  claim never uses files

  var health = Health.new(), last_problem: Text? = none
  loop {
    problem = pages.probe(campaign.page)
    if tasks.is_canceled() { return }  // An interrupted probe says nothing about the page.
    if problem != last_problem {
      outcome = problem else "it works again"
      Log.line("page of {campaign.name}: {system.unquoted_line(outcome)}")
    }

    Probes.note(health.judge(passed: problem is none))
    last_problem = problem
    if tasks.sleep(setup.probe_every) is not :woke { return }
  }
}

// Goes through the campaigns after a probe, until it's canceled. If the verdict changes meanwhile,
// it skips the rest, so that those that it has just changed don't wait to be changed back.
fn keep_steering(setup: Config, services: Platforms, campaigns: [Campaign]) {
  while findings.wait_for_verdict() {
    verdict = Probes.verdict()
    due = campaigns.filter(campaign => may_need_steering(campaign, verdict))
    _ = try_each(due, campaign => if Probes.verdict() == verdict {
      steer(setup, services, campaign)
    })
  }
}

// Watches the page that these campaigns share. They're all on one platform.
fn watch_page(setup: Config, services: Platforms, campaigns: [Campaign]) {
  claim never uses Probes.note except [keep_probing]

  with Probes = Findings.new() {
    _ = tasks.all(
      () => keep_probing(setup, campaigns[0]),
      () => keep_steering(setup, services, campaigns),
    )
  }
}

// Runs until it's canceled. The pages' first probes are spread over one interval, so that the
// team's site doesn't get them all at once. A page is watched separately for each platform, so that
// a slow one doesn't hold up the pauses and resumes on the others.
pub fn watch_pages(setup: Config, services: Platforms) {
  groups =
    setup.campaigns.group_by(campaign => (campaign.page.key(), copy campaign.platform)).values()
  tasks.each_index(groups.size, at => {
    if tasks.sleep(setup.probe_every / groups.size * at) is :woke {
      watch_page(setup, services, groups[at])
    }
  })
}
