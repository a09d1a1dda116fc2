// Each platform has a task of its own, which does one job at a time. The pacing loop hands out the
// jobs, and goes on without a platform that's slow to finish.
import tasks
import ./config { Campaign }
import ./plan { CapChanges }

// How long the other platforms wait for a slow one.
pub const patience = 2s

const changed = tasks.Notify.new()

pub type Job = poll | set_caps(CapChanges)

// A platform's campaigns, by name, and what it's doing. It's late once the others stop waiting.
data Duty {
  campaigns: List<Text>,
  failed: Set<Text> = Set(),  // Those that it has failed on, in its latest poll or since.
  job: Job? = none,
  is_late: Bool = false,
}

// A platform's place in `duties` is that of its campaigns in the groups that it was made from.
pub type Roster { duties: List<Duty>, late_job_ended: Bool = false }

pub shared port Crew = Roster {
  start_polls,
  hand_out,
  job,
  finish,
  is_any_free,
  is_any_awaited,
  is_busy_with,
  being_polled,
  stop_waiting,
  has_late_job_ended,
  forget_late_jobs,
}

pub fn Roster.new(groups: [List<Campaign>]) -> Roster {
  Roster {
    duties: groups.map(group => Duty { campaigns: group.map(campaign => copy campaign.name) }),
  }
}

// A platform that's still busy sits this poll out.
pub fn Roster.start_polls(edit self) {
  claim @duties.size == (old @duties).size
  claim every at, duty in old @duties {
    identical(@duties[at], Duty { ..duty, job: duty.job else :poll })
  }

  for edit duty in @duties {
    if duty.job is none { duty.job = :poll }
  }

  changed.wake_all()
}

pub fn Roster.hand_out(edit self, changes: CapChanges) {
  claim @duties.size == (old @duties).size
  claim every at, duty in @duties {
    if duty.campaigns.any(name => changes.has(name)) {
      duty.job is some(:set_caps(given)) and identical(given, changes)
    } else {
      identical(duty, (old @duties)[at])
    }
  }

  for edit duty in @duties {
    if not duty.campaigns.any(name => changes.has(name)) { continue }
    if duty.job is not none {
      panic("a busy platform's campaigns are stuck, and have no changes")
    }

    duty.job = :set_caps(changes)
  }

  changed.wake_all()
}

pub fn Roster.job(self, platform: Int) -> Job? { @duties[platform].job }

pub fn Roster.finish(edit self, platform: Int, failed: Set<Text>) {
  // A failure keeps a campaign stuck until a poll reaches it, and no longer.
  spec before = (old @duties)[platform]
  claim every name: Text {
    @duties[platform].failed.has(name)
      == (failed.has(name) or (before.failed.has(name) and before.job is not some(:poll)))
  }

  edit duty = @duties[platform]
  if duty.job.take() is some(:poll) { duty.failed.clear() }
  duty.failed.add_all(failed)
  if replace(edit duty.is_late, false) { @late_job_ended = true }
  changed.wake_all()
}

pub fn Roster.is_any_free(self) -> Bool { @duties.any(duty => duty.job is none) }

pub fn Roster.is_any_awaited(self) -> Bool {
  @duties.any(duty => duty.job is not none and not duty.is_late)
}

pub fn Roster.is_busy_with(self, campaign: Str) -> Bool {
  @duties.any(duty => duty.job is not none and duty.campaigns.any(name => name == campaign))
}

pub fn Roster.being_polled(self) -> Set<Text> {
  var names = Set<Text>()
  for duty in @duties {
    if duty.job is some(:poll) { names.extend(duty.campaigns) }
  }

  names
}

// Returns the campaigns whose caps can't be changed now.
pub fn Roster.stop_waiting(edit self) -> Set<Text> {
  claim every duty in old @duties {
    result.has_all(duty.failed)
      and (duty.job is none or duty.campaigns.all(name => result.has(name)))
  }

  var stuck = Set<Text>()
  for edit duty in @duties {
    duty.is_late = duty.job is not none
    if duty.is_late { stuck.extend(duty.campaigns) }
    stuck.add_all(duty.failed)
  }

  stuck
}

pub fn Roster.has_late_job_ended(self) -> Bool { @late_job_ended }

pub fn Roster.forget_late_jobs(edit self) { @late_job_ended = false }

// Returns none once the task is canceled.
pub fn next_job(platform: Int) -> Job? {
  if changed.wait_for_item(() => Crew.job(platform)) is :ok(job) { job } else { none }
}

// Waits for the jobs that have been handed out, and returns the campaigns that are stuck. While
// every platform is busy nobody is being held up, so patience starts when one is free, or at `due`.
pub fn wait_for_jobs(due: MonotonicTime) -> Set<Text> {
  _ = changed.wait_until(due - Clock.monotonic(), () => Crew.is_any_free())
  _ = changed.wait_until(patience, () => not Crew.is_any_awaited())
  Crew.stop_waiting()
}

// This has no limit of its own.
pub fn wait_for_polls() {
  _ = changed.wait_until(forever, () => Crew.being_polled().is_empty())
}

// Returns true if a late job has ended since they were last forgotten, or does so before `due`.
pub fn wait_for_late_job(due: MonotonicTime) -> Bool {
  changed.wait_until(due - Clock.monotonic(), () => Crew.has_late_job_ended())
}
