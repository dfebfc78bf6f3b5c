# Reviews

## 2027-01-09, at 2861df5

I found no wrong answer, panic or miscounted person, and one bug of speed.

### What I tried
- 16,000 random plans, small and large, with one-way and closed passages, ties, sign lines and `--close`, against a separate model. It checked the head count, the three signed rows of times, the list of signs, `--show proposed`, `--show losses` (but for its quickest times), and that the fewest signs are changed where nobody passes. In the small ones it also tried all the signs, and checked the ranking of stairs against runs with each flight widened. All agreed.
- Odd numbers and names, byte-order marks, UTF-16, a plan given twice, the report piped back in, a folder, a full disk, and the edges of `--widen` and `--max-steps`. Each was read rightly or refused.
- Hanging the proposed signs and running again, in about 490 large districts. No further change was asked for. One core gives the same report as four.
- About 30 districts of 900 shops: other shapes, 2 to 180 exits, stairs at every shop, one-way corridors, back doors and a mistyped crowd.

### Bug: a long, narrow district takes minutes if its shops have back doors
Input: 900 shops, 38,474 people and 24 exits, along two parallel corridors. Each shop has a front door, and a back door to the next junction. Save this as mall.py, and run `python3 mall.py 5 | tmp/main -`. The argument is the step.

    import random, sys
    r, n = random.Random(3), 150
    print("step", sys.argv[1])
    for y in (0, 1):
        for x in range(n):
            print(f"junction j{y}-{x}")
            if x: print(f"corridor c{y}-{x} j{y}-{x-1} j{y}-{x} length={r.randint(10, 40)} width={r.randint(2, 8)}")
            if y: print(f"corridor cross{x} j0-{x} j1-{x} length={r.randint(10, 40)} width={r.randint(2, 8)}")
            for s in (f"s{y}-{x}-{k}" for k in range(3)):
                print(f"area {s} people={r.randint(5, 80)}\ncorridor {s}-front {s} j{y}-{x} length=5 width=1.6")
                print(f"corridor {s}-back {s} j{y}-{x-1 if x else 1} length=8 width=1.6")
    for k in range(24):
        print(f"exit X{k}\nstairs X{k} j{r.randrange(2)}-{r.randrange(n)} X{k} length=20 width={r.choice((1.5, 2.4, 4))}")

Right answer: a report in seconds. README.md says that 900 shops, 40,000 people and 24 exits take "2 to 5 seconds on four cores, whether it's square or long and narrow", and half a minute with steps of 1 s and only 6 exits. Back doors are ordinary: three of the example station's areas have two.

What it did, on four idle cores:

| Step | As above | Without the `-back` lines |
|-|-|-|
| 5 s | 46 s | 2.3 s |
| 1 s | 4 min 10 s | 10 s |

With steps of 5 s, seeds 1, 2, 4 and 5 took 15, 11, 21 and 8 s. Another plan of this shape took 61 s, or 3 min 39 s with steps of 1 s. A square district with back doors took 13 s.

### For the owner to decide
README.md or NOTES.md allows each of these, so I don't count them as bugs.

1. **In a large district, one person who turns back can make the proposal much slower than today's signs.** Take `two_crowds_plan` and `two_crowds_signs` from src/main.tests, without the last two signs. Make it large with ten lines `corridor street-N X1 X2 length=5 width=1`, and add:

       area kiosk people=1
       corridor k1 kiosk a1 length=3 width=1
       corridor k2 kiosk a1 length=4 width=1

   Today's signs and the proposed ones both take 15:20. With `--close k1`, today's still take 15:20, but the proposed ones take 19:15, and fitters are told to turn the signs at b1 and c3. Turning only the kiosk's sign gives 15:20. The report does say that quicker signs may exist. README.md's reason, that a crowd may leave one place by two passages, doesn't apply here. Should today's signs, with just the blocked ones turned, always be a candidate?
2. **An empty place can be given a new sign along a very long walk, to save one change.** With `--close ax`, this proposes the 900 m tunnel at a, and leaves b pointing away from its own open stairs. Anyone who is at b after all walks 15 minutes in place of 23 seconds, and the report doesn't show the length. This bears on the open question in NOTES.md.

       exit X
       exit Y
       area hall people=10
       stairs h hall X length=10 width=2
       junction a
       junction b
       stairs ax a X length=10 width=2
       stairs bx b X length=10 width=2
       corridor ab a b length=10 width=2
       corridor tunnel a Y length=900 width=2
       sign b ab

3. **Signs that people pass are changed for little or nothing.** A hall of 100 people with two identical flights, and a sign line for the second, is told to change it to the first, though every time is the same. In a square district of 900 shops with its proposed signs hung, one more person in one shop brought a work order for about 140 of the 300 signs in three tries of six. That saved 5 s of the clearing time twice, and none of it once. The last ticket keeps these signs as they were, but also says that every change costs money.

## 2027-01-09, second review, at b79ccf8

I looked where the first review didn't. I found no wrong answer, panic or miscounted person, and a second bug of speed.

### What I tried
- 6,000 random plans, a third of them with extreme numbers, such as a billion people or steps of 10,000 s. About 4,000 were accepted and had someone to get out. I checked `--show passages` with `--close` against exact fractions, and replayed the three listings of moves against it and against the report's times and exits. I compared quickest times under 60 steps with a separate maximum flow, `--close` with `closed` in the plan, and each saving per person with a run that has the flight widened. All agreed.
- The search in large districts whose best signs are known. Up to 30 copies of the station in one plan still get 8:10. Of 1,482 small districts, 6 got slower signs when made large by corridors between exits, and 8 when put in one plan with the station. The worst was 12:15 for 11:00.
- Names in many scripts, with joiners, quotes or commas, and names that are keywords. Only those with a right-to-left mark or a no-break space were refused. A plan through a link and a named pipe. The station cut short at every byte: it's refused, or read as the shorter plan that it then is, with no warning.
- The speed of 20 large layouts, among them a ring, a tree, three floors, platforms, an arena and shuffled lines. All but the one below took under 15 s with steps of 5 s. Small districts of 900 shops took under 3 s, even with steps of 1 s.

### Bug: a district takes minutes if its exits are all at one end
Input: 900 shops, 38,927 people and 24 exits, along three parallel corridors. The exits are all in the first tenth of its length, as if at the station's end of a mall. Unlike in the first review's bug, each shop has one door. Save this as end.py, and run `python3 end.py 5 3 3 | tmp/main -`. The arguments are the step, the number of parallel corridors and the seed.

    import random, sys
    step, rows, seed = map(int, sys.argv[1:])
    r, n = random.Random(seed), 300 // rows
    size = lambda: f"length={r.randint(10, 40)} width={r.randint(2, 8)}"
    print("step", step)
    for y in range(rows):
        for x in range(n):
            print(f"junction j{y}-{x}")
            if x: print(f"corridor c{y}-{x} j{y}-{x-1} j{y}-{x} {size()}")
            if y: print(f"corridor d{y}-{x} j{y-1}-{x} j{y}-{x} {size()}")
            for s in (f"s{y}-{x}-{k}" for k in range(3)):
                print(f"area {s} people={r.randint(5, 80)}\ncorridor {s} {s} j{y}-{x} length=5 width=1.6")
    for k in range(24):
        print(f"exit X{k}\nstairs X{k} j{r.randrange(rows)}-{r.randrange(n // 10)} X{k} length=20 width={r.choice((1.5, 2.4, 4))}")

Right answer: a report in seconds. README.md says that a district of this size takes "2 to 5 seconds on four cores, whether it's square or long and narrow", and that `--show losses` takes "under 3 seconds, or up to 8 with steps of 1 s".

What the released program did, on four idle cores. The last column has the exits spread out, by `n` in place of `n // 10`.

| Output | Step | As above | Exits spread out |
|-|-|-|-|
| Report | 5 s | 1 min 16 s | 3.4 s |
| Report | 1 s | 6 min 48 s | 7.9 s |
| `--show losses` | 5 s | 34 s | 1.4 s |
| `--show losses` | 1 s | 2 min 43 s | 4.2 s |

With steps of 5 s, `--show proposed` alone took 34 s, and `--show quickest` 4 s. That district is 2.5 km long, but shorter ones are slow too. Over seeds 1 to 3, the report took 43 to 80 s with 3 corridors, 28 to 50 s with 5, and 18 to 27 s with 10, which is 750 m by 250 m.

### For the owner to decide
README.md allows each of these, so I don't count them as bugs.

1. **Rounding can make the report say that widening is useless, where it would save over four minutes.** This plan gets "No one flight of stairs would save anyone time by being 1 m wider", as 1.08 and 1.98 people a step both round down to 1. With `step 5`, the same flight is listed as saving 4:25 of 10:25. You've decided that the report doesn't warn of rounding, but here the times are right to 2 s, and it's the advice that misleads. README.md doesn't say that rounding can change which stairs are named.

       step 1
       exit X
       area hall people=600
       stairs up hall X length=10 width=1.2

2. **In a large district, closing a stairway can still seem to save time.** `python3 end.py 5 10 3` gets proposed signs that take 27:20. With `--close X0` or `--close X3` they take 26:45, and those signs work as well with the flight open. The report does say that quicker signs may exist.
3. **A passage named `same` hides a change from the fitters.** If today's sign names it and another is proposed, the `Today` column reads `same`, just as for a sign that stays. It's an unlikely name, but it's accepted.
