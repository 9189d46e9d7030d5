// The simulated machine on which tests run the program, and ways to read what it saved there.
import csv
import server/scenarios { CommandResult, no_other_programs, read_file, run_command }
import ./main as command

// Whenever the program starts its solver, that's a script that the scene has given to
// `Exec.register`, or else `solver`. If there's neither, the test fails.
pub fn with_machine(
  program: concurrent fn() -> u8 = command.main,
  solver: concurrent fn() -> u8 = no_solver,
  scene: fn(),
) {
  scenarios.run(program, autostart: false, other_programs: _ => solver(), scene)
}

pub fn no_solver() -> u8 { no_other_programs("cfd") }

pub fn solve(options: Str) -> CommandResult { run_command("run wing --solver cfd {options}") }

pub fn saved(name: Str, folder: Str = "wing") -> Text {
  read_file("{folder}/{name}") else panic("{folder}/{name} is missing")
}

// The rows of a CSV file, below its headings.
pub fn saved_rows(name: Str) -> List<List<Text>> { csv.rows(saved(name), ',')[1..].map(row => row) }

// The cells of a CSV file that are under this heading.
pub fn saved_column(name: Str, heading: Str, folder: Str = "wing") -> List<Text> {
  text = saved(name, folder)
  var rows = csv.named_reader(text, ','), cells = List<Text>()
  while rows.next() {
    cells.push(rows.get(heading) else panic("{name} has no column {heading}"))
  }

  cells
}
