// The loops that probe the pages, and pause and resume their campaigns. They don't wait for polls.
// A pause for a refused cap is made here too, since neither kind may lift the other.
import system
import tasks
import ./account { CapVerdict, Observer, Reason, Status }
import ./books { Books }
import ./config { Campaign, Config }
import ./fan_out { try_each }
import ./findings { Findings, Probes }
import ./money { Cents }
import ./pages { Health, Verdict }
import ./platforms { Platforms }
import ./saving

// A pause that's already the pacer's needs only its reason kept up to date.
type Step = pause(Reason) | resume | leave

table next_step(status: Status, page: Verdict, cap: CapVerdict) -> Step {
  :paused_by_person | _        | _        => :leave
  _                 | :broken  | _        => :pause(:page_broken)
  :running          | _        | :reached => :pause(:cap_refused)
  :paused_by_pacer  | :working | :reached => :pause(:cap_refused)
  :paused_by_pacer  | :working | :clear   => :resume
  _                 | _        | _        => :leave
}

fn judge_cap(setup: Config, campaign: Campaign, standing: Cents) -> CapVerdict {
  Books.judge_cap(campaign.key(), setup.calendar_at(Clock.now()), standing)
}

fn may_resume(setup: Config, campaign: Campaign, standing: Cents) -> Bool {
  Probes.verdict() is :working and judge_cap(setup, campaign, standing) is :clear
}

fn log_status(campaign: Campaign) {
  Log.line("campaign {campaign.name}: {system.unquoted_line(Books.label(campaign.key()))}")
}

// Makes a campaign's status fit its page and its cap. If that fails, the next probe or poll tries
// again.
fn steer(setup: Config, services: Platforms, campaign: Campaign, by: Observer) {
  claim before Platforms.set_paused(_, changed, seen, _, _) {
    last Platforms.look_up(_, looked_up) returned answer
      and answer == seen
      and identical(looked_up, changed)
  }

  claim before Platforms.set_paused(_, changed, seen, paused, _) {
    last Books.judge_cap(key, calendar, standing) returned cap
      and last Probes.verdict returned page
      and last Config.calendar_at returned latest
      and calendar == latest
      and key == changed.key()
      and standing == seen.state().cap
      and if paused {
        page is :broken or cap is :reached
      } else {
        page is :working and cap is :clear
      }
  }

  claim before Books.observe(_, _, _, observer) { observer == by }

  // Unless a call fails, it does ask for the pause or the resume that's due.
  claim if succeeds {
    last Platforms.look_up returned answer
      and last Books.judge_cap returned cap
      and last Probes.verdict returned page
      and match (answer.state().status, page, cap) {
        (:running, :broken, _) | (:running, _, :reached) | (:paused_by_pacer, :working, :clear) =>
          Platforms.set_paused returned _
        else => true
      }
  }

  seen = services.look_up(campaign)
  state = seen.state()
  Books.observe(campaign.key(), Clock.now(), state, by)
  step = next_step(state.status, Probes.verdict(), judge_cap(setup, campaign, state.cap))
  match step {
    :leave => return
    :pause(reason) => {
      is_new_reason = Books.explain_pause(campaign.key(), reason)
      if state.status is :paused_by_pacer {
        if is_new_reason { log_status(campaign) }
        return
      }

      // Without the refusal, a restarted pacer would lift this pause once the page was working.
      if reason is :cap_refused { saving.save_ahead() }
    }
    :resume => {
      Books.anticipate(campaign.key(), Clock.now(), :resume)
      saving.save_ahead()

      // A probe may have failed during the save, or a cut been refused.
      if not may_resume(setup, campaign, state.cap) { return }
    }
  }

  paused = step is not :resume
  changed = services.set_paused(
    campaign,
    seen,
    paused,
    () => paused or may_resume(setup, campaign, state.cap),
  )
  Books.observe(campaign.key(), Clock.now(), changed.state(), by)
  log_status(campaign)
}

// Pauses a campaign whose cut has just been refused, if it has spent that cap. Resuming it is left
// to its page's watcher, which knows whether the page works.
pub fn enforce_cap(setup: Config, services: Platforms, campaign: Campaign, standing: Cents) {
  claim before steer(_, _, _, by) { by is :cap_enforcer }
  claim never uses Probes.note  // So the page stays undecided.

  if Books.status(campaign.key()) == :running and judge_cap(setup, campaign, standing) is :reached {
    with Probes = Findings.new() { steer(setup, services, campaign, :cap_enforcer) }
  }
}

// While a page is broken, its campaigns are looked up after each probe, in case one was resumed.
fn may_need_steering(campaign: Campaign, verdict: Verdict) -> Bool {
  claim if verdict is :broken { result }

  match verdict {
    :broken => true
    :working => Books.status(campaign.key()) == :paused_by_pacer
    :undecided => false
  }
}

// Probes a campaign's page, until it's canceled.
fn keep_probing(setup: Config, campaign: Campaign) {
  claim before Health.judge(_, passed) {
    last pages.probe returned found and passed == (found is none)
  }

  claim before Probes.note(noted) { last Health.judge returned judged and noted == judged }
  claim after Health.judge(_, _) returned _ { Probes.note called }

  // It waits for no platform, and for no save.
  claim never uses Http except [pages.probe]
  claim never uses files

  var health = Health.new(), last_problem: Text? = none
  loop {
    problem = pages.probe(campaign.page)
    if tasks.is_canceled() { return }  // An interrupted probe says nothing about the page.
    if problem != last_problem {
      outcome = problem else "it works again"
      Log.line("page of {campaign.name}: {system.unquoted_line(outcome)}")
    }

    Probes.note(health.judge(passed: problem is none))
    last_problem = problem
    if tasks.sleep(setup.probe_every) is not :woke { return }
  }
}

// Goes through the campaigns after a probe, until it's canceled. If the verdict changes meanwhile,
// it skips the rest, so that those that it has just changed don't wait to be changed back.
fn keep_steering(setup: Config, services: Platforms, campaigns: [Campaign]) {
  claim before steer(_, _, _, by) { by is :page_watcher }

  while findings.wait_for_news() {
    verdict = Probes.verdict()
    due = campaigns.filter(campaign => may_need_steering(campaign, verdict))
    _ = try_each(due, campaign => if Probes.verdict() == verdict {
      steer(setup, services, campaign, :page_watcher)
    })
  }
}

// Watches the page that these campaigns share. They're all on one platform.
fn watch_page(setup: Config, services: Platforms, campaigns: [Campaign]) {
  claim never uses Probes.note except [keep_probing]

  with Probes = Findings.new() {
    _ = tasks.all(
      () => keep_probing(setup, campaigns[0]),
      () => keep_steering(setup, services, campaigns),
    )
  }
}

// Runs until it's canceled. The pages' first probes are spread over one interval, so that the
// team's site doesn't get them all at once. A page is watched separately for each platform, so that
// a slow one doesn't hold up the others' probes.
pub fn watch_pages(setup: Config, services: Platforms) {
  groups =
    setup.campaigns.group_by(campaign => (campaign.page.key(), copy campaign.platform)).values()
  tasks.each_index(groups.size, at => {
    if tasks.sleep(setup.probe_every / groups.size * at) is :woke {
      watch_page(setup, services, groups[at])
    }
  })
}
