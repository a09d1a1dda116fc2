// The loops that probe the pages, and pause and resume their campaigns. They don't wait for polls.
import system
import tasks
import ./books { Books }
import ./config { Campaign, Config }
import ./fan_out { try_each }
import ./pages { Health, Verdict }
import ./platforms { Platforms }
import ./saving

// Makes a campaign's status fit its page. If that fails, the next probe tries again.
fn steer(services: Platforms, campaign: Campaign, verdict: Verdict) {
  claim before Platforms.set_paused(_, changed, seen, _) {
    last Platforms.look_up(_, looked_up) returned answer
      and answer == seen
      and identical(looked_up, changed)
  }

  claim before Platforms.set_paused(_, _, _, paused) {
    if paused { verdict is :broken } else { verdict is :working }
  }

  claim before Books.observe(_, _, _, observer) { observer is :page_watcher }

  // Unless a call fails, it does ask for the pause or the resume that's due.
  claim if succeeds {
    last Platforms.look_up returned answer and match (answer.state().status, verdict) {
      (:running, :broken) | (:paused_by_pacer, :working) => Platforms.set_paused returned _
      else => true
    }
  }

  seen = services.look_up(campaign)
  state = seen.state()
  Books.observe(campaign.key(), Clock.now(), state, :page_watcher)
  should_pause = match (state.status, verdict) {
    (:running, :broken) => true
    (:paused_by_pacer, :working) => false
    else => return
  }

  if not should_pause {
    Books.anticipate(campaign.key(), Clock.now(), :resume)
    saving.save_ahead()
  }

  changed = services.set_paused(campaign, seen, should_pause).state()
  Books.observe(campaign.key(), Clock.now(), changed, :page_watcher)
  Log.line("campaign {campaign.name}: {system.unquoted_line(changed.status.label)}")
}

// While a page is broken, its campaigns are looked up after each probe, in case one was resumed.
fn may_need_steering(campaign: Campaign, verdict: Verdict) -> Bool {
  claim if verdict is :broken { result }

  match verdict {
    :broken => true
    :working => Books.status(campaign.key()) == :paused_by_pacer
    :undecided => false
  }
}

// Watches the page that these campaigns share. They're all on one platform.
fn watch_page(services: Platforms, campaigns: [Campaign], interval: Duration) {
  claim before Health.judge(_, passed) {
    last pages.probe returned found and passed == (found is none)
  }

  claim before steer(_, _, acted_on) { last Health.judge returned judged and acted_on == judged }

  page = campaigns[0].page
  var health = Health.new(), last_problem: Text? = none
  loop {
    problem = pages.probe(page)
    if tasks.is_canceled() { return }  // An interrupted probe says nothing about the page.
    if problem != last_problem {
      outcome = problem else "it works again"
      Log.line("page of {campaigns[0].name}: {system.unquoted_line(outcome)}")
    }

    verdict = health.judge(passed: problem is none)
    last_problem = problem
    due = campaigns.filter(campaign => may_need_steering(campaign, verdict))
    _ = try_each(due, campaign => steer(services, campaign, verdict))
    if tasks.sleep(interval) is not :woke { return }
  }
}

// Runs until it's canceled. The pages' first probes are spread over one interval, so that the
// team's site doesn't get them all at once. A page is watched separately for each platform, so that
// a slow one doesn't hold up the others' probes.
pub fn watch_pages(setup: Config, services: Platforms) {
  groups =
    setup.campaigns.group_by(campaign => (campaign.page.key(), copy campaign.platform)).values()
  tasks.each_index(groups.size, at => {
    if tasks.sleep(setup.probe_every / groups.size * at) is :woke {
      watch_page(services, groups[at], setup.probe_every)
    }
  })
}
