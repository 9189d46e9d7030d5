# Notes

## Rules that must always hold
1. Only a settled case seeds another.
2. Every result lists its exact chain of seeds, back to a cold start.
3. Answers that disagree beyond the tolerance are both kept, unless one is withdrawn, and never averaged.
4. No more solvers run than there are licenses, and a stopped run holds its license until it has really exited, even if its sweep was killed.
5. Every stopped solver gets its chance to clean up before its license is used again, even if it's paused. There's one limit, since the owner wants no watchdog process: if the sweep itself is killed, a paused process that has left its solver's process group isn't woken, and is killed after `--grace`.
6. A run that was stopped, crashed, didn't converge or printed an unreadable residual line is never taken for a result.
7. A sweep comes to an end, and every case then has an answer or is reported as unsolved. So even a run that keeps cycling through the same residuals is stopped. The one exception is a solver that goes silent or stays converged, with no `--time-limit`.
8. An interruption loses no result that was recorded.
9. While a run is marked, no answer with it in its chain is in a table or seeds a new run. A command that's killed may leave empty CSV files, but none that contradicts a mark.
10. Withdrawing loses nothing: marking an unmarked run and restoring it at once gives back exactly the same results and chains.
11. A withdrawal or a restoration survives a kill or a power cut once it's printed, and is never half made.
12. The polar has exactly the answers that the tables have, including both sides of a disagreement. Each line after the heading is five plain numbers: a run's speed, angle, lift and drag, and that run's number.
13. A first sweep replaces no table, log or solution that it finds.
14. No solver from an earlier folder of the same name can change a solution through the paths that it was given, so long as it leaves its seed alone, as it must.

## Other rules

### Numbers and answers
- Speeds, angles, lift and drag have nine decimal places, and lie within about 9 billion of zero. The solver's lift and drag are rounded to fit.
- One range has at most 1,000 steps, to catch a typo, but an axis may list any number of ranges. There are at most 1,000 licenses.
- Tolerances are absolute, and lift and drag each have their own. A difference of exactly the tolerance is agreement. Where all of a case's answers agree, its cell has the first to settle.
- A check that never settles isn't a disagreement.
- `polar --speed` never rounds. A number that no grid could have, such as 0.4000000001 or 1e10, is a speed that isn't on the grid, and is named as it was typed. `nan` and `inf` aren't numbers.

### What runs next
- A step changes the speed or the angle, and never both. Empty cells get licenses before checks do.
- A halfway case seeds only the steps across its own gap. No other solved case that's off the grid is a seed, so a sweep of angles 13 and 14 starts cold even if 12 was solved in that folder. List 12 too to start from it.
- Once the table stops growing, each case that's still unsolved gets one cold start, and the table grows on from any that settles.
- Answers beyond `--branches` are kept and reported, but seed nothing. Withdrawn answers take no place there, so one that only agreed with a withdrawn answer may seed.
- A later sweep repeats interrupted runs, crashes and malformed output by itself, including a run that "printed no residual". It repeats a run that diverged, stalled, ran out of time or didn't converge only with `--retry`, even after the wrapper, `--solver` or `--residual` has changed. It repeats no step that halfway cases have got past.
- A step or a cold start with a run that stands has been crossed, so it's neither halved nor repeated, even if another run of it is marked. A withdrawn run with no mark of its own counts against no case.

### Judging a run
- A residual is progress if it has converged, or is over 1% below the last that was progress. After `--patience` residuals with none, a run has stalled, unless its residual is over 1% below its highest since its last progress. Then it's spared, and that residual counts as progress. It isn't spared again until it has come over 1% below the lowest residual that it had when it was last spared. Residuals in the warm-up count for none of this.
- A run that reaches `--patience` relapses isn't spared, and no progress resets their count. The first residual after the warm-up is a relapse if it's unconverged and the warm-up's last had converged. A relapse that's large enough to have diverged is reported as that.
- A hopeless history fails a run even if it recovers before it can be stopped. A residual that's NaN, infinite, negative or unreadable is hopeless even in the warm-up.
- A run that printed no residual, and also crashed or left processes running, is reported for the latter.
- A run whose solver exits within 10 ms before the sweep is signaled counts as interrupted, whatever its exit code, since a cluster's scheduler signals both.

### A solver's processes
- Processes that a solver leaves behind for longer than `--grace` get SIGTERM, and `--grace` again before they're killed.
- A paused process stays paused until its run is stopped, or until its solver has left it behind and the run has lasted `--grace`. From then on it's woken within about 0.1 s, each time that it's paused. That takes Linux's /proc, and without it a stop only wakes the solver's process group, once.
- A solver's standard output is a pipe, so one that prints a lot has to wait while the sweep is suspended, as by Ctrl-Z.
- A sweep waits for a killed sweep's solvers by a lock that each inherits as descriptor 3. They get the killed sweep's `--grace`, counted afresh from its end.
- If the solver can't be started, a seed's folder is missing, or a run's log can't be written, that run is given up and nothing more is started. The other runs finish, and the command exits with 1.

### Marks
- A run that's already withdrawn can be marked, and marking a run again replaces its reason. Restored runs come back in the order that they first settled.
- A reason is kept as it's typed. It can't be blank, or have a control character, which is one in Unicode's category Cc. One that looks like an option is given as `--reason=-x`.
- A refused `withdraw` or `restore` changes no file. Neither command waits for a killed sweep's solvers, whose runs stay unfinished until the next sweep.

### The folder
- A sweep is a folder's first unless the journal has a whole line. Even an empty table, or a hidden file or an empty folder inside logs/ or runs/, is in a first sweep's way.
- Once a folder has a result, even a withdrawn one, a sweep there has to give the same `--solver`, spelled the same, and the same `--residual`.
- Only one sweep, `withdraw` or `restore` uses a folder at a time, and sweeps in different folders don't share their count of licenses.
- A sweep whose folder is moved or replaced finds out when its next run ends. It then stops its solvers, writes no table and exits with 1.
- A run isn't started if logs/N.out is already there, as when the journal has been put back to an older copy. The sweep exits with 1.
