// The folder that holds everything about one wing.
import error
import io
import system
import ./ledger { RunId }
import ./report { Sheet }

pub data Study { top: Path }

pub fn Study.journal(self) -> Path { "{@top}/journal.jsonl" }
pub fn Study.sheet(self, name: Str) -> Path { "{@top}/{name}.csv" }
pub fn Study.logs(self) -> Path { "{@top}/logs" }
fn Study.runs(self) -> Path { "{@top}/runs" }

// This one belongs to the solver, which leaves its solution there.
pub fn Study.run_folder(self, id: RunId) -> Path { "{@runs()}/{id}" }

pub fn Study.output_log(self, id: RunId) -> Path { "{@top}/logs/{id}.out" }
pub fn Study.error_log(self, id: RunId) -> Path { "{@top}/logs/{id}.err" }
pub fn Study.license_lock(self, id: RunId) -> Path { "{@top}/logs/{id}.lock" }

// Fails if a run that has yet to start already has a folder.
pub fn Study.check_unused(self, id: RunId) {
  folder = @run_folder(id)
  if io.exists(folder) { fail error.other("{folder.display()} isn't in the journal") }
}

// Finds something that's in one of the places where a sweep writes, apart from its journal.
pub fn Study.find_occupant(self) -> Path? {
  for sheet in Sheet.all {
    if io.exists(@sheet(sheet.name)) { return @sheet(sheet.name) }
  }

  for folder in [@logs(), @runs()] {
    if io.exists(folder) and io.list_names(folder).first() is some(name) {
      return "{folder}/{name}"
    }
  }

  none
}
