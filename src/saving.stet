// Saves the running pacer's accounts, for whichever task needs it. Saves take turns, so that an
// older copy never replaces a newer one.
import semaphore { Semaphore }
import ./books { Books }

pub shared port Turn = Semaphore
pub shared port Saves = Saver { folder, begun, begin }

pub type Saver { data_folder: Path, count: Int = 0 }

pub fn Saver.new(folder: Path) -> Saver { Saver { data_folder: folder } }

pub fn Saver.folder(self) -> Path { @data_folder }
pub fn Saver.begun(self) -> Int { @count }
pub fn Saver.begin(edit self) { @count += 1 }

// Saves the accounts as they are now, or later. Tasks that wait their turn together share one save.
// A full disk is no reason to stop looking after the budget, so a failure is only logged.
pub fn try_to_save() {
  begun_before = Saves.begun()
  semaphore.with_permit(Turn, () => if Saves.begun() == begun_before {
    Saves.begin()
    books.save(Saves.folder(), Books.snapshot()) catch e {
      if e.reason is not :canceled { Log.line("the accounts weren't saved: {e}") }
    }
  }) catch _ {}  // The task was canceled, and `run` saves as it stops.
}
