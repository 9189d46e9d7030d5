// The folder that holds everything about one wing.
import clock { random_id }
import error
import io
import system
import ./ledger { RunId }
import ./report { Report, Sheet }

pub data Study { top: Path }

// One sweep's runs keep their solutions in runs/NAME/. An older version's sweep has no name, and
// its runs are in runs/ itself.
pub data SweepFolder { first_run: RunId, name: Text? }

// A solver can outlive its folder, and then writes to whatever has taken its path. So no two sweeps
// share a name, even in copies of one folder.
pub fn new_sweep_name() -> Text { "sweep-{random_id(Int.max_value()).hex(16)}" }

pub fn Study.journal(self) -> Path { "{@top}/journal.jsonl" }
pub fn Study.sheet(self, name: Str) -> Path { "{@top}/{name}.csv" }
pub fn Study.logs(self) -> Path { "{@top}/logs" }
fn Study.runs(self) -> Path { "{@top}/runs" }

pub fn Study.sweep_folder(self, name: Str) -> Path { "{@runs()}/{name}" }

// This one belongs to the solver, which leaves its solution there.
pub fn Study.run_folder(self, sweep_folders: [SweepFolder], id: RunId) -> Path {
  name = sweep_folders.last_where(each => each.first_run <= id)?.name else return "{@runs()}/{id}"
  "{@sweep_folder(name)}/{id}"
}

pub fn Study.output_log(self, id: RunId) -> Path { "{@top}/logs/{id}.out" }
pub fn Study.error_log(self, id: RunId) -> Path { "{@top}/logs/{id}.err" }
pub fn Study.license_lock(self, id: RunId) -> Path { "{@top}/logs/{id}.lock" }

pub fn Study.save_sheets(self, report: Report) {
  for sheet in Sheet.all { io.save(@sheet(sheet.name), report.csv(sheet)) }
}

pub fn Study.empty_sheets(self) {
  for sheet in Sheet.all { io.save(@sheet(sheet.name), "") }
}

// Fails if a run that has yet to start already has this folder or log.
pub fn check_unused(path: Path) {
  if io.exists(path) { fail error.other("{path.display()} isn't in the journal") }
}

// Finds something that's in one of the places where a sweep writes, apart from its journal.
pub fn Study.find_occupant(self) -> Path? {
  for sheet in Sheet.all {
    if io.exists(@sheet(sheet.name)) { return @sheet(sheet.name) }
  }

  for folder in [@logs(), @runs()] {
    if io.exists(folder) and io.list_names(folder).first() is some(name) {
      return "{folder}/{name}"
    }
  }

  none
}
