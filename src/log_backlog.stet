// The running pacer's log. `Log.line` would stop every task while nobody reads standard error, so
// lines wait here for a task that writes them.
import exec { Exec }
import net { ConnId }
import system { LogRecord }
import tasks
import unix { Stderr }

// Later lines are dropped and counted.
const max_waiting_bytes = 1 << 20

// How long the last lines get, once the pacer has stopped.
const last_wait = 2s

const changed = tasks.Notify.new()

pub type Backlog { waiting: Text = "", dropped: Int = 0 }

pub shared port Lines = Backlog { add, take_all }

pub fn Backlog.new() -> Backlog { Backlog {} }

pub fn Backlog.add(edit self, line: Str) {
  if @waiting.size < max_waiting_bytes { @waiting.add("{line}\n") } else { @dropped += 1 }
  changed.wake_all()
}

// Returns none if there's nothing to write.
pub fn Backlog.take_all(edit self) -> Text? {
  if @waiting.is_empty() { return none }
  dropped = replace(edit @dropped, 0)
  if dropped > 0 {
    @waiting.add("{dropped} log lines were dropped, as nobody was reading them\n")
  }

  replace(edit @waiting, "")
}

pub data QueuedLog {}

pub QueuedLog is Log {
  forward is_enabled
  fn line(self, line: LogLine) { Lines.add(line) }
  fn record(self, record: LogRecord) { Lines.add(record.text()) }
}

// Lines that can't be written are lost, since there's nowhere left to say so. Not every standard
// error can be opened as a stream, and then there's only the write that may block.
fn write(stream: ConnId?, text: Str) {
  if stream is some(opened) { _ = Net.write(opened, text) } else { _ = Stderr.write(text) }
}

// Writes the lines out while `work` runs, and then those that are left.
pub fn write_during(work: fn()) {
  stream: ConnId? = if Exec.standard_stream(:error) is :ok(opened) { opened } else { none }
  tasks.cancel_when(work, () => {
    while changed.wait_for_item(() => Lines.take_all()) is :ok(text) { write(stream, text) }
  })

  if Lines.take_all() is some(text) { tasks.uncanceled(last_wait, () => write(stream, text)) }
}
