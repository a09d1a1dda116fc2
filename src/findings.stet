// What a page's probes have found, for the task that steers its campaigns. The probes never wait
// for that task.
import tasks
import ./pages { Verdict }

// `is_unread` says that a probe has judged the page broken or working, since the last wait.
pub type Findings { held: Verdict = :undecided, is_unread: Bool = false, changed: tasks.Notify }

pub shared port Probes = Findings { note, verdict, take_unread, notifier }

pub fn Findings.new() -> Findings {
  claim result.verdict() is :undecided

  Findings { changed: tasks.Notify.new() }
}

// A broken page stays so until it's judged working, so that a slow platform doesn't miss its pause.
pub fn Findings.note(edit self, judged: Verdict) {
  claim (@verdict() is :working) == (judged is :working)
  claim (@verdict() is :broken)
    == (judged is :broken or (judged is :undecided and (old self).verdict() is :broken))

  if judged is not :undecided {
    @held = judged
    @is_unread = true
    @changed.wake_all()
  } else if @held is :working {
    @held = :undecided
  }
}

pub fn Findings.verdict(self) -> Verdict { @held }

pub fn Findings.take_unread(edit self) -> Bool { replace(edit @is_unread, false) }

pub fn Findings.notifier(self) -> tasks.Notify { @changed }

// Returns false once the task is canceled.
pub fn wait_for_verdict() -> Bool {
  Probes.notifier().wait_until(forever, () => Probes.take_unread())
}
