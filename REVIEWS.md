# Reviews

## 2027-01-09, at 2861df5

I found no wrong answer, panic or miscounted person, and one bug of speed.

### What I tried
- 16,000 random plans, small and large, with one-way and closed passages, ties, sign lines and `--close`, against a separate model. It checked the head count, the three signed rows of times, the list of signs, `--show proposed`, `--show losses` (but for its quickest times), and that the fewest signs are changed where nobody passes. In the small ones it also tried all the signs, and checked the ranking of stairs against runs with each flight widened. All agreed.
- Odd numbers and names, byte-order marks, UTF-16, a plan given twice, the report piped back in, a folder, a full disk, and the edges of `--widen` and `--max-steps`. Each was read rightly or refused.
- Hanging the proposed signs and running again, in about 490 large districts. No further change was asked for. One core gives the same report as four.
- About 30 districts of 900 shops: other shapes, 2 to 180 exits, stairs at every shop, one-way corridors, back doors and a mistyped crowd.

### Bug: a long, narrow district takes minutes if its shops have back doors
Input: 900 shops, 38,474 people and 24 exits, along two parallel corridors. Each shop has a front door, and a back door to the next junction. Save this as mall.py, and run `python3 mall.py 5 | tmp/main -`. The argument is the step.

    import random, sys
    r, n = random.Random(3), 150
    print("step", sys.argv[1])
    for y in (0, 1):
        for x in range(n):
            print(f"junction j{y}-{x}")
            if x: print(f"corridor c{y}-{x} j{y}-{x-1} j{y}-{x} length={r.randint(10, 40)} width={r.randint(2, 8)}")
            if y: print(f"corridor cross{x} j0-{x} j1-{x} length={r.randint(10, 40)} width={r.randint(2, 8)}")
            for s in (f"s{y}-{x}-{k}" for k in range(3)):
                print(f"area {s} people={r.randint(5, 80)}\ncorridor {s}-front {s} j{y}-{x} length=5 width=1.6")
                print(f"corridor {s}-back {s} j{y}-{x-1 if x else 1} length=8 width=1.6")
    for k in range(24):
        print(f"exit X{k}\nstairs X{k} j{r.randrange(2)}-{r.randrange(n)} X{k} length=20 width={r.choice((1.5, 2.4, 4))}")

Right answer: a report in seconds. README.md says that 900 shops, 40,000 people and 24 exits take "2 to 5 seconds on four cores, whether it's square or long and narrow", and half a minute with steps of 1 s and only 6 exits. Back doors are ordinary: three of the example station's areas have two.

What it did, on four idle cores:

| Step | As above | Without the `-back` lines |
|-|-|-|
| 5 s | 46 s | 2.3 s |
| 1 s | 4 min 10 s | 10 s |

With steps of 5 s, seeds 1, 2, 4 and 5 took 15, 11, 21 and 8 s. Another plan of this shape took 61 s, or 3 min 39 s with steps of 1 s. A square district with back doors took 13 s.

### For the owner to decide
README.md or NOTES.md allows each of these, so I don't count them as bugs.

1. **In a large district, one person who turns back can make the proposal much slower than today's signs.** Take `two_crowds_plan` and `two_crowds_signs` from src/main.tests, without the last two signs. Make it large with ten lines `corridor street-N X1 X2 length=5 width=1`, and add:

       area kiosk people=1
       corridor k1 kiosk a1 length=3 width=1
       corridor k2 kiosk a1 length=4 width=1

   Today's signs and the proposed ones both take 15:20. With `--close k1`, today's still take 15:20, but the proposed ones take 19:15, and fitters are told to turn the signs at b1 and c3. Turning only the kiosk's sign gives 15:20. The report does say that quicker signs may exist. README.md's reason, that a crowd may leave one place by two passages, doesn't apply here. Should today's signs, with just the blocked ones turned, always be a candidate?
2. **An empty place can be given a new sign along a very long walk, to save one change.** With `--close ax`, this proposes the 900 m tunnel at a, and leaves b pointing away from its own open stairs. Anyone who is at b after all walks 15 minutes in place of 23 seconds, and the report doesn't show the length. This bears on the open question in NOTES.md.

       exit X
       exit Y
       area hall people=10
       stairs h hall X length=10 width=2
       junction a
       junction b
       stairs ax a X length=10 width=2
       stairs bx b X length=10 width=2
       corridor ab a b length=10 width=2
       corridor tunnel a Y length=900 width=2
       sign b ab

3. **Signs that people pass are changed for little or nothing.** A hall of 100 people with two identical flights, and a sign line for the second, is told to change it to the first, though every time is the same. In a square district of 900 shops with its proposed signs hung, one more person in one shop brought a work order for about 140 of the 300 signs in three tries of six. That saved 5 s of the clearing time twice, and none of it once. The last ticket keeps these signs as they were, but also says that every change costs money.
