# Notes

## Open questions
- **How is the solver called?** The spec doesn't say. It gets a speed, an angle and two folders, and prints its residuals, lift and drag. A real solver will need a short wrapper script.
- **What is an "approach"?** It's taken to be the solved neighbor that a run started from, as when a wing is pitched up to an angle or brought down to it. Every case is approached from every side unless the user asks for less, which costs about four runs a case.
- **Is the tolerance absolute or relative?** It's absolute, since lift passes through zero, and lift and drag each have their own.

## Rules that must always hold
1. Only a settled case seeds another.
2. Every result lists its exact chain of seeds, back to a cold start.
3. Answers that disagree beyond the tolerance are both kept, and never averaged.
4. No more solvers run than there are licenses, and a stopped run holds its license until it has really exited.
5. A run that was stopped, crashed or didn't converge is never taken for a result.
6. A sweep comes to an end, and every case then has an answer or is reported as unsolved.
7. An interruption loses no result that was recorded.
