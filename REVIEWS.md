# Reviews

## 2027-01-08, of 7645cdf
One bug, which needs a folder to be replaced while its solvers are still alive.

### Tried
I read all of the program's modules, and ran the built program with real solvers.
- **Planning.** 240 random sweeps in 60 folders, with changing grids and options, hysteresis, divergence, `--retry`, withdrawals and restorations. A separate model of the journal agreed on the exit codes, the cold starts, the approaches and the polar. Repeating a sweep ran nothing more.
- **Stopping.** At a terminal: Ctrl-C once, twice and through `tee`, Ctrl-\\, a hangup, and TERM and KILL to the whole job, with a solver that closes descriptor 3. Each time the solver cleaned up, and the next sweep waited for it. A sweep under `nohup` ignores a hangup.
- **Text.** Odd spellings and extremes of residuals, lifts, options, `--speed`, run numbers and reasons. CR LF, no last newline, a line of 300 MB, 20 million lines, and output that comes after the wrapper has exited.
- **Files.** A journal cut short at six places, or replaced during a sweep. Other commands during a sweep. A folder reached by a link, or with a name that isn't UTF-8. Links, pipes and sockets in a solution.
- **Size.** 3,003 cases took 10,005 runs and 19 s, and withdrawing them all took 0.25 s. 1,000 licenses work.

### Bug: a solver from a replaced folder overwrites a new sweep's solution, which then seeds others
Save this as `s`, and make it executable. Its solution is just the number of its wing.

    #!/bin/sh
    wing=$WING; [ -z "$4" ] || wing=$(cat "$4/solution")
    sleep "$PAUSE"
    echo "$wing" > "$3/solution"
    printf 'residual 0\nlift %s\ndrag 1\n' "$wing"

Start on wing 1, set that folder aside, and start again on wing 2:

    WING=1 PAUSE=3 tmp/main run wing --solver ./s --speeds 1 --angles 0 &
    sleep 0.5; mv wing wing.old
    WING=2 PAUSE=0 tmp/main run wing --solver ./s --speeds 1 --angles 0
    wait
    WING=2 PAUSE=0 tmp/main run wing --solver ./s --speeds 1 --angles 0,1 --check off

**Right:** a lift of 2 at both angles, or else a refusal. The solver keeps to README.md, and every run in the new journal is of wing 2. SPEC.md says that only a settled case may seed another, and that every result lists its exact chain of seeds.

**Seen:** the lift is 2 at angle 0 and **1** at angle 1, with exit code 0 and no warning. `ancestry wing 1,1` says that it grew from run 0, whose lift is 2. It really grew from the old sweep's run, which is in no chain. The old sweep does exit with 1, saying that its journal has changed, but the new one is never told.

`rm -r wing` in place of `mv` lets the old solver overwrite a solution too. So does `kill -9` of the sweep, `rm -r wing` and a new sweep at once, if the solver writes a checkpoint 2 s into its `--grace`. The new sweep didn't wait for that solver, and its settled run 0 was left holding the unconverged checkpoint.

### For the owner to decide
README.md or NOTES.md allows each of these, or leaves it open. I saw each one, and each could hurt.
1. **Should a last lift or drag with an extra word fail its run, as a residual does?** After `lift 0.5` and `drag 0.1`, the lines `lift 0.7 (corrected)` and `drag nan (overflow)` are ignored, and the run settles with 0.5 and 0.1. So is `residual nan` after a progress meter's carriage return, as in `working 99%\rresidual nan`.
2. **Should a seed's folder be checked for changes?** With its solution deleted, as by a purge of a scratch disk, it's still handed out. A solver that then starts cold is listed with the seed's chain.
3. **Should a folder be tied to more than the spelling of `--solver`?** `./ok.sh` from another working folder was a different program. Its answers joined the table with no warning.
4. **Should a run that dips in and out of convergence be stopped?** One that alternates between 1e-3 and 9e-7 was still going after 6,000 residuals, with `--patience` at 200. Without `--time-limit` its sweep never ends, though rule 6 in NOTES.md says that a sweep does.
5. **Is 10 ms long enough for a batch system's signals?** A wrapper got SIGTERM 100 ms before its sweep, and exited with 0. Its run "ended without converging", and the next sweep didn't repeat it.
6. **Should a torn last line of the journal be reported?** With just its last byte cut off, as by a bad copy, a journal lost its last mark. `report` showed the five withdrawn answers again, with no warning.
7. **Should links out of the folder be allowed, or README.md say that they aren't?** With runs/ linked to a scratch disk, a sweep fails with "access is denied". So does `withdraw`, with lift.csv linked elsewhere.

## 2027-01-08, a second review, of c1cb650
One new bug, which needs a solver that's paused when it's stopped. The code hasn't changed since the review above, so its bug and questions still stand.

### Tried
I read the program's modules, and ran the built program where that review hadn't.
- **Restarts.** 1,025 kills and signals at random moments, with 157 withdrawals between them. The solvers took three real locks as licenses, and saved their own chains. No license was overdrawn, no logged result was lost, and each chain in runs.csv matched its solution's. Also six sweeps, and twenty withdrawals, started at once in one folder.
- **Histories.** 3,713 runs with random residuals and criteria all ended as a model of the rules in NOTES.md said.
- **Wrappers.** Megabytes of output through a filter that outlives the wrapper. Stopping a solver that's under `timeout`, `setsid` or job control, or is paused. Signals to stet-exec. A solver gets the user's variables and limits.
- **Starting.** Options before the folder, odd names for the folder and the solver, closed standard streams, an ignored SIGCHLD, few descriptors, and the program replaced during a sweep.
- **Files.** One sweep's folder inside another's, a link to the folder that's repointed during a sweep, and solutions that are deep, sparse or of 5,000 files. Folders made by 7522d69 and 3e13fd7 give the same report, and carry on.
- **Size.** Refining 1,326 cases to 5,151 took 20,300 more runs and 76 s, and the other commands then took under 0.2 s. Also `--branches 200`, `--halvings 30`, a chain of 1,001 runs, and reporting on a grid of a million cases.

### Bug: a paused solver is killed with no chance to clean up, so its job keeps a license
Save this as `s`, and make it executable. The system pauses it when it reads from the terminal.

    #!/bin/sh
    trap '' PIPE
    trap 'trap "" TERM; rm "job$2"; exit 1' TERM
    touch "job$2"             # stands for a job on a cluster
    read password < /dev/tty  # as ssh does when a login has expired

At a terminal, with the default of one license:

    tmp/main run wing --solver ./s --speeds 1 --angles 0,1,2 --time-limit 1s --grace 2s
    ls job*

**Right:** no job is left. The wrapper keeps to README.md, which has it cancel its job on SIGTERM and gives it `--grace` to do so. Rule 4 in NOTES.md says that no more solvers run than there are licenses.

**Seen:** **job0, job1 and job2 are all left**. Each run stayed paused through its `--grace` and was killed before its handler ran, and its license went to the next. The sweep says only "ran out of time". With `sleep 100 & wait` in place of the `read`, no job is left.

Ctrl-C leaves the job too, and so it does if that `sleep` version was paused by hand, with SIGSTOP to its group. Yet after `kill -9` of the sweep, the paused wrapper does cancel its job.

### For the owner to decide
README.md or NOTES.md allows each of these, or leaves it open. I saw each one, and numbered them on from the list above.

8. **Should a first sweep refuse a folder that already has files with its names?** In a folder with no journal, it replaced my own lift.csv and logs/0.out, with exit code 0 and no warning. Someone's wind tunnel figures could go that way.
9. **Should the sweep say when a solver is paused, or README.md say that a solver can't use the terminal?** A wrapper's prompt for a password is shown, but the answer is echoed and never reaches it. Without `--time-limit`, the sweep just waits.
10. **Should "ran out of time" be held against a case when the solver wasn't slow?** A later sweep repeated neither of these without `--retry`:
    - A run that needs under a second had `--time-limit 3s`, and its sweep was suspended for 4 s. It had only been waiting to print.
    - A wrapper exited with 1 at once but left a helper, and the time limit came during the helper's `--grace`. With no time limit, that's a crash and is repeated.
11. **Should a range whose step is longer than the range be refused?** `--angles 0:2:10`, in MATLAB's order, solves angle 0 alone and exits with 0.
12. **Should logs/N.err be readable by the group?** With a umask of 002 it has mode 600, where the journal, the tables and logs/N.out have 664. So in a shared folder, a colleague can't read why a run failed.
13. **Should running out of descriptors spare the runs in progress?** With `ulimit -n 1024` and 400 licenses, it was the journal that failed, with a clear message. The sweep ended with none of its 341 runs recorded as settled. NOTES.md lets the other runs finish when a solver can't be started, and doesn't cover the journal.
