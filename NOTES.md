# Notes

## Rules that must always hold
The words *blocked*, *repaired signs*, *total time* and *nobody passes* are defined under "Other rules".

1. Every person is counted exactly once, as reaching an exit or as cut off, and nobody is called cut off who has a way out.
2. No passage carries more than its whole-number capacity in a step, both directions together, and closed ones carry nobody, whether the plan or `--close` closed them.
3. Rounding never makes a passage look wider or shorter than it is, and the report never calls widening useless for a flight whose widening was rounded away.
4. Every time that's printed is that of moves that can really be walked. Nothing beats the quickest times for half, 90% and all. The flow behind "Proposed signs" keeps to the printed signs, and takes no longer than they need.
5. Following the proposed signs never leads in a circle, and ends at an exit. So a blocked sign is changed even where nobody passes, with as few others as it takes.
6. From every place, the nearest-exit signs lead along a shortest walk to the street, and they're the same signs whatever the step.
7. The proposed signs are never slower than the nearest-exit signs. In a small district, they're never slower than any signs.
8. In a plan with a sign line, the proposed signs never have a longer clearing time than the repaired signs, nor the same with a longer total time. Where anyone passes, they differ from the repaired signs only if the proposal saves time. So unless someone turns back, they're never slower than today's.
9. Signs are left as they are only in a plan with a sign line. Leaving one where nobody passes never changes a time, a count or a proposed sign that anyone passes.
10. Under today's signs, whatever is closed, everyone who has a way out reaches the street, and nobody turns back twice.
11. Each row of `--show losses` agrees with a run that closes that flight by `--close`.

## Other rules

### Reading a plan
- Measures run from 0.001 to 10,000 with at most three decimals, a step is 1 to 10,000 whole seconds, and an area holds at most a billion people. These ranges only keep the arithmetic exact.
- A line of a plan, and so a comment, ends at LF, CR LF, a lone CR or any other of Unicode's line endings.
- Places and passages have separate names, so an exit and its stairs may share one. A passage can't join a place to itself.
- An open passage whose capacity rounds down to nobody is refused, even if `--close` names it, with advice to use a longer step or to mark it closed.
- A sign line may name a closed passage. It's a mistake if a name is unknown, the place is an exit or already has a sign line, the passage doesn't touch the place, or the sign points against a one-way passage, even a closed one.
- If today's signs lead in a circle along passages that the plan leaves open, the plan is refused with any options, even if nobody would come to the circle or it has no way out. Its places are named, and some may have no sign line.
- A plan is refused first for a mistake on a line, then for having no `area` line, then for a circle of signs, and only then for a wrong name in `--close`. Sign lines are checked after all the other lines.

### How people move
- An exit is the street. It holds any number, and nobody goes back down from it. A time runs to the end of the step in which the last person comes up.
- Stairs have one speed, up or down. Give a flight that's walked downward its own `speed=`.
- People who are cut off don't move or turn back, and don't change the exit code.
- In the quickest flow nobody meets anyone head on. Several flows may be equally quick, so its counts at each exit are one answer among them.
- For the nearest-exit signs, walks are compared by adding up each passage's length ÷ speed, rounded up to a thousandth of a second. In a tie, the sign takes the passage that comes first in the plan. The crowd that follows them is still timed in whole steps.
- At a place with no sign line, today's sign is the nearest-exit one from before `--close`.
- Counting `--close`, one of today's signs is *blocked* if its passage is closed or leads to a place with no way out. People who start at one, or come to it, turn back with no delay, and from then on follow the nearest-exit signs, counting `--close`. In each step they enter a passage first, and the others, from either end, get what's left. So a crowd may leave one place by two passages, and today's signs can then beat the proposed ones.

### Choosing the proposal
- An area with several passages gets a sign, as a junction does. The same plan always gets the same signs.
- For whether a district is small, a passage that `--close` names isn't open, and an area's only door is its only open passage.
- Signs are better if their clearing time is shorter or, in a tie, their *total time*, which is everyone's times added up. Their times for half and 90% may be either longer or shorter. The search then prefers shorter walks, counted in whole steps, but that's only a preference, even in a small district.
- The *repaired signs* are today's, with each blocked one turned to its nearest-exit sign, counting `--close`. While they lead in a circle, every sign on that circle is turned likewise. They aren't printed.
- If a large district's repaired signs beat the search's, the proposal is the repaired signs, improved one turn at a time.
- A tie with the repaired signs is judged for the whole proposal, and they win it even against shorter walks. Any saving is proposed, however small, and the whole proposal then stands, even a turn that adds nothing to the saving.
- *Nobody passes* a place if, under the proposed signs, nobody starts there or comes to it. Today's sign is proposed there, with or without a sign line of its own, even if another walk is shorter. The report and `--show proposed` give the signs as they then stand.
- Where nobody passes, a sign that has to change gets the one that the search found, unless that would cost another change or make a circle. It then prefers a shorter walk. So a blocked sign may be turned along a longer walk, if that lets its neighbour's stay.

### The report and the listings
- If nobody can get out, the report has only the head count, and `--show proposed` prints nothing. Both leave out the sign at a place with only one passage.
- In a large district, the report warns that quicker signs may exist, unless the proposed ones match the quickest time.
- With a sign line, `Today's signs` gets a row of times and a column at the exits, and a table `TURNED BACK AT` appears if anyone turns back. `--show today`, `--show losses` and `--show proposed` work on any plan.
- Each flight of stairs is widened alone. They're ranked by the clearing time saved in the quickest flow, then by its average time saved, and then by their order in the plan. Those that save nobody any time aren't listed.
- The line "Can't judge" ends the section on stairs. In the plan's order, it names every open flight whose capacity would be the same when widened, even one that's unused, cut off or between two exits. A flight that `--close` names isn't open. There's no other warning about rounding, which can still change the savings and their order.
- `--show losses` closes each flight on top of any `--close`. Its counts are totals, so `cut_off` includes those who were cut off already. Its times are clearing times, or 0 if nobody gets out. The most cut off come first, then the longest time by today's signs, and then the plan's order.
- `--show today` has a row for each step, passage and direction, and the direction from the passage's first place comes first.
- In the CSV listings, steps count from 1. A name that a spreadsheet would run as a formula, such as `-1F`, gets a `'` before it, though not in `--show proposed`, which isn't CSV. There's no byte-order mark, so Excel has to be told that they're UTF-8.
- `--max-steps` also applies to the nearest-exit signs, from which the search starts. Today's signs count against it only where their flow is timed or listed: in the report, `--show today` and `--show losses`. The repaired signs never do. If one lost flight takes too long, `--show losses` prints no rows at all.
- If its reader stops early, as `head` does, the program ends quietly with 141.
