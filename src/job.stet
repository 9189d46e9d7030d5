// One run, as it's handed to a solver: its case, and the places on the disk that it uses.
import io
import ./grid { Point }
import ./ledger { Attempt, RunId }
import ./study { Study, SweepFolder, check_unused }

pub type Job {
  pub readonly id: RunId,
  pub readonly point: Point,
  // The solver leaves its solution here.
  pub readonly folder: Path,
  // A cold start has none.
  pub readonly seed_folder: Path?,
  pub readonly study: Study,
}

pub fn Job.new(study: Study, sweep_folders: [SweepFolder], id: RunId, attempt: Attempt) -> Job {
  // It has this attempt's case, this run's folder and the folder of this attempt's seed.
  claim result.id == id and result.point == attempt.point and result.study.top == study.top
  claim result.folder == study.run_folder(sweep_folders, id)
  claim match attempt.seed {
    some(seed) =>
      result.seed_folder is some(folder) and folder == study.run_folder(sweep_folders, seed)
    none => result.seed_folder is none
  }

  Job {
    id,
    point: attempt.point,
    folder: study.run_folder(sweep_folders, id),
    seed_folder: attempt.seed.map(seed => study.run_folder(sweep_folders, seed)),
    study,
  }
}

// Makes the run's folder, and returns its empty log.
pub fn Job.prepare(self) -> io.File {
  check_unused(@folder)
  check_unused(@study.output_log(@id))
  io.make_folders(@folder)
  io.make_folders(@study.logs(), durable: false)
  io.open_to_write(@study.output_log(@id), durable: false)
}
