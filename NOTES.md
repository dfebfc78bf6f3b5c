# Notes

## Rules that must always hold
1. Every person is counted exactly once, as reaching an exit or as cut off, and nobody is called cut off who has a way out.
2. No passage carries more than its whole-number capacity in a step, both directions together, and closed ones carry nobody, whether the plan or `--close` closed them.
3. Rounding never makes a passage look wider or shorter than it is, and the report never calls widening useless for a flight whose widening was rounded away.
4. Every time that's printed is that of moves that can really be walked. Nothing beats the quickest times for half, 90% and all. The flow behind "Proposed signs" keeps to the printed signs, and takes no longer than they need.
5. Following the proposed signs never leads in a circle, and ends at an exit. So a blocked sign is changed even where nobody passes, with as few others as it takes.
6. From every place, the nearest-exit signs lead along a shortest walk to the street, and they're the same signs whatever the step.
7. The proposed signs are never slower than the nearest-exit signs. In a small district, they're never slower than any signs.
8. In a plan with a sign line, the proposed signs never have a longer clearing time than the repaired signs, nor the same with a longer total time. Where anyone passes, they differ from the repaired signs only if the proposal saves time. So unless someone turns back, they're never slower than today's.
9. Signs are left as they are only in a plan with a sign line. Leaving one where nobody passes never changes a time, a count or a proposed sign that anyone passes.
10. Under today's signs, whatever is closed, everyone who has a way out reaches the street, and nobody turns back twice.
11. Each row of `--show losses` agrees with a run that closes that flight by `--close`.

## Other rules
- Measures run from 0.001 to 10,000 with at most three decimals, a step is 1 to 10,000 whole seconds, and an area holds at most a billion people. These ranges only keep the arithmetic exact.
- A line of a plan, and so a comment, ends at LF, CR LF, a lone CR or any other of Unicode's line endings.
- A plan is refused first for a mistake on a line, then for having no `area` line, then for a circle of signs, and only then for a wrong name in `--close`. Sign lines are checked after all the other lines.
- A sign can't point against a one-way passage even if that's closed. A circle of signs is refused even if nobody would come to it, or its places have no way out.
- Places and passages have separate names, so an exit and its stairs may share one. A passage can't join a place to itself.
- An open passage whose capacity rounds down to nobody is refused, even if `--close` names it, with advice to use a longer step or to mark it closed.
- An exit is the street. It holds any number, and nobody goes back down from it.
- An area with several passages gets a sign, as a junction does. The report leaves out the sign at a place with only one passage.
- People who are cut off don't change the exit code. If nobody can get out, the report has only the head count.
- Stairs have one speed, up or down. Give a flight that's walked downward its own `speed=`.
- In the quickest flow nobody meets anyone head on. Several flows may be equally quick, so its counts at each exit are one answer among them.
- Among signs with the same clearing time, the search prefers the least total time, and then shorter walks. That last is a preference even in a small district, and counts walks in whole steps. In a plan with a sign line, the repaired signs come before shorter walks if they tie on both times, and today's sign does where nobody passes.
- One set of signs is slower than another if its clearing time is longer. Its times for half and 90% may be either longer or shorter.
- If a large district's repaired signs beat the search's on clearing time or, in a tie, on total time, the proposal is the repaired signs, improved one turn at a time.
- A tie with the repaired signs is judged for the whole proposal. One that saves any time may also turn a sign that adds nothing to the saving. In a tie, the times for half and 90% are the repaired signs', and may be longer than the search's.
- Where nobody passes, a sign that has to change gets the one that the search found, unless that would cost another change or make a circle. It then prefers a shorter walk. So a blocked sign may be turned along a longer walk, if that lets its neighbour's stay.
- Each flight of stairs is widened alone. They're ranked by the clearing time saved in the quickest flow, then by its average time saved, and then by their order in the plan. Those that save nobody any time aren't listed.
- The line "Can't judge" names open flights even where they're cut off or join two exits. A flight that `--close` names isn't open.
- `--max-steps` also applies to the nearest-exit signs, from which the search starts. Today's signs count against it only where their flow is timed or listed: in the report, `--show today` and `--show losses`. The repaired signs never do. If one lost flight takes too long, `--show losses` prints no rows at all.
- If nobody can get out, the report lists no signs, so `--show proposed` prints nothing. It prints names as the plan has them, since it isn't CSV.
- In the CSV listings, steps count from 1. A name that a spreadsheet would run as a formula, such as `-1F`, gets a `'` before it. There's no byte-order mark, so Excel has to be told that they're UTF-8.
