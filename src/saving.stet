// Saves the running pacer's accounts, for whichever task needs it. Saves take turns, so that an
// older copy never replaces a newer one.
import semaphore { Semaphore }
import tasks
import ./books { Books }

// How long a raise or a resume waits for the disk.
const patience = 5s

pub shared port Turn = Semaphore
pub shared port Saves = Saver { folder, begun, ended, begin, end }

// Saves are numbered from 1. One that's interrupted doesn't count as having ended.
pub type Saver { data_folder: Path, last_begun: Int = 0, last_ended: Int = 0 }

pub fn Saver.new(folder: Path) -> Saver { Saver { data_folder: folder } }

pub fn Saver.folder(self) -> Path { @data_folder }
pub fn Saver.begun(self) -> Int { @last_begun }
pub fn Saver.ended(self) -> Int { @last_ended }
pub fn Saver.begin(edit self) { @last_begun += 1 }
pub fn Saver.end(edit self) { @last_ended = @last_begun }

// Saves the accounts as they are now, or later. Tasks that wait their turn together share one save.
// A full disk is no reason to stop looking after the budget, so a failure is only logged.
pub fn try_to_save() {
  begun_before = Saves.begun()
  semaphore.with_permit(Turn, () => if Saves.ended() <= begun_before {
    Saves.begin()
    books.save(Saves.folder(), Books.snapshot()) catch e {
      if e.reason is not :canceled { Log.line("the accounts weren't saved: {e}") }
    }

    if tasks.may_wait() { Saves.end() }
  }) catch _ {}  // It was interrupted before its turn came.
}

// Call this before sending a raise or a resume, so that a kill can't hide what that spends.
pub fn save_ahead() { tasks.limit_waits(patience, try_to_save) }
