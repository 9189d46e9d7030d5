// These tests run the real main, in folders that it doesn't have to itself.
import exec { Script }
import server/scenarios { main_host, read_file, run_command, write_file }
import ./main as command

with scenarios

table Belonging | path: Str           | is_obstacle: Bool {
  lift          | "lift.csv"          | true
  drag          | "drag.csv"          | true
  runs          | "runs.csv"          | true
  disagreements | "disagreements.csv" | true
  output_log    | "logs/0.out"        | true
  error_log     | "logs/1.err"        | true
  hidden_log    | "logs/.keep"        | true
  solution      | "runs/0/solution"   | true
  run_notes     | "runs/notes"        | true
  tunnel        | "tunnel.csv"        | false
  nested_table  | "mesh/lift.csv"     | false
  nested_log    | "mesh/logs/0.out"   | false
}

type Belongings = List<Belonging> where it.size <= 3

// A sweep that's killed as it begins may leave a journal with no event.
type Leftover = no_journal | empty_journal | torn_journal

fn whole_disk() -> (Map<Text, List<u8>>, Map<Text, Bool>) {
  main_host().edit_disk(disk => (disk.files, disk.folders))
}

test "a first sweep harms nothing that it finds, and is only refused for what's in its way" (
  belongings: Belongings,
  are_empty: Bool,
  has_empty_folders: Bool,
  leftover: Leftover,
) {
  scenarios.run(command.main, autostart: false, () => {
    Exec.register("cfd", Script { steps: [:stdout("residual 0\nlift 1\ndrag 1\n")] })
    text = if are_empty { "" } else { "mine" }
    for belonging in belongings { write_file("wing/{belonging.path}", text) }
    if has_empty_folders {
      main_host()
        .edit_disk(disk => for name in ["logs", "runs"] { disk.folders["wing/{name}"] = true })
    }

    if leftover is :empty_journal { write_file("wing/journal.jsonl", "") }
    if leftover is :torn_journal { write_file("wing/journal.jsonl", `{"event":"swe`) }

    before = whole_disk()
    result = run_command("run wing --solver cfd --speeds 1 --angles 0,1")
    for belonging in belongings { expect read_file("wing/{belonging.path}") == text }

    obstacles = belongings.filter(each => each.is_obstacle)
    if obstacles.is_empty() {
      expect result.exit_code == 0
    } else {
      expect result.exit_code == 1 and result.stdout == "" and whole_disk() == before
      expect obstacles.any(
        each => result.stderr.contains("wing/{each.path.trim_suffix("/solution")}")
      )
    }
  })
}
