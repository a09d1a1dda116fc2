// Saves the running pacer's accounts, for whichever task needs it. Saves take turns, so that an
// older copy never replaces a newer one.
import semaphore { Semaphore }
import tasks
import ./books { Books }

pub shared port Turn = Semaphore
pub shared port Saves = Saver { folder, begun, ended, begin, end }

// Saves are numbered from 1. One that fails doesn't count as having ended.
pub type Saver { data_folder: Path, last_begun: Int = 0, last_ended: Int = 0 }

pub fn Saver.new(folder: Path) -> Saver { Saver { data_folder: folder } }

pub fn Saver.folder(self) -> Path { @data_folder }
pub fn Saver.begun(self) -> Int { @last_begun }
pub fn Saver.ended(self) -> Int { @last_ended }
pub fn Saver.begin(edit self) { @last_begun += 1 }
pub fn Saver.end(edit self) { @last_ended = @last_begun }

// Saves the accounts as they are now, or later. Tasks that wait their turn together share one save.
fn save_in_turn() {
  begun_before = Saves.begun()
  semaphore.with_permit(Turn, () => if Saves.ended() <= begun_before {
    Saves.begin()
    books.save(Saves.folder(), Books.snapshot())
    Saves.end()
  })
}

// A full or slow disk is no reason to stop looking after the budget, so a failure is only logged.
pub fn try_to_save(time_limit: Duration = 30s) {
  tasks.limit_waits(time_limit, save_in_turn) catch e {
    if not tasks.is_canceled() { Log.line("the accounts weren't saved: {e}") }
  }
}

// Call this before sending a change that a restarted pacer has to know about, such as a raise.
pub fn save_ahead() { try_to_save(time_limit: 5s) }
