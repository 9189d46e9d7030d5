// A run holds its license by a lock on a file in logs/. The solver's processes inherit that lock,
// so it lasts as long as they do, even if this program is killed.
import io
import ./ledger { RunId }
import ./study { Study }

// Returns the locked file, for the run's solver to inherit.
pub fn hold(study: Study, id: RunId) -> io.File {
  lock = io.open_to_write(study.license_lock(id), durable: false)
  lock.lock()
  lock
}

// Waits until none of this run's processes is left, including any that couldn't be killed.
pub fn wait_until_free(study: Study, id: RunId) {
  claim if succeeds { io.lock(study.license_lock(id)) returned _ }

  // A lock on a new file of the same name would wait for nobody.
  claim before io.remove(_, _) { io.lock(study.license_lock(id)) returned _ }

  _lock = io.lock(study.license_lock(id))
  io.remove(study.license_lock(id), durable: false)
}
