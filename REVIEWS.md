# Reviews

## 2027-01-09, of 7bc117a
One bug: planning can take many minutes. I found no wrong answer, lost output or panic.

### What I tried
- 12,000 random museums of up to 5 kiosks, with crashes, cuts, loss, visits, walkers and resets.
  Each timeline was checked for sessions and resets, and each walker for prerequisites. In 6,500 of
  them, the chapters that were kept and left at home matched a search of every layout.
- 120 tight lines of 30 to 60 kiosks. No search gave up, and no chapter left home needlessly.
- Museums of up to 100 kiosks and 256 routes, for time, and a whole day in a line of 100 (45 s).
- Files that were cut short, linked, piped or empty, or had a BOM, CRLF or repeated keys. Names in
  other scripts, the largest numbers, bad resets and a full disk.
- The gaps that README.md and NOTES.md name.

### Bug: one crash in a branching museum takes minutes to plan
Save this as `forks.py`. It makes halls that are each followed by a choice of two wings, with a
route for each way through, and three chapters on each kiosk.

    import itertools, json, sys
    forks, hall, wing = map(int, sys.argv[1:])
    kiosks, chapters, legs, last = [], [], [], []
    def rooms(count, after):
        names = [f"k{len(kiosks) + n}" for n in range(count)]
        for k in names:
            kiosks.append({"name": k, "seconds": 150})
            for part, seconds in ("a", 60), ("b", 40), ("c", 30):
                chapters.append({"name": k + part, "seconds": seconds, "at": [k],
                                 "after": after, "optional": part != "a"})
            after = [k + "a"]
        return names, after
    for _ in range(forks):
        names, last = rooms(hall, last)
        legs += [[names], [rooms(wing, last)[0], rooms(wing, last)[0]]]
    routes = [{"name": f"r{n}", "stops": sum(way, [])}
              for n, way in enumerate(itertools.product(*legs))]
    print(json.dumps({"kiosks": kiosks, "routes": routes, "chapters": chapters}))

Then run:

    python3 forks.py 2 30 10 > museum.json
    echo '5 crash k1' | tmp/main museum.json -

The run needs just one plan. It should take seconds, since README.md gives "about 30 seconds at
most" for 100 kiosks and 300 chapters. For 40 and 120 it gives about a second, or five with many
dead entrances. The program printed nothing for these times, which varied with the machine's speed:

| `forks.py` | Kiosks, chapters | Routes | Time |
|-|-|-|-|
| `2 30 10` | 100, 300 | 4 | 477 s and 653 s. With no crash, the same 308 seconds take under 1 s |
| `4 15 5` | 100, 300 | 16 | stopped at 500 s |
| `1 80 10` | 100, 300 | 2 | 47 s |
| `8 1 2` | 40, 120 | 256 | 151 s |
| `5 4 2` | 40, 120 | 32 | 15 s and 36 s |

### For the owner to decide
Each of these follows README.md or NOTES.md, but could hurt a user. They're in the harbor unless
another museum is named.

1. **A short split can cost a walker the rest of the story.** With `0 cut lobby archive`,
   `100 walk sea ann` and `150 heal`, the lobby shows her `credits`. Every screen is back before she
   reaches it, but herring, fleet, storm and rebuilding are all "too late". Should a kiosk that's
   cut off play the story's end?
2. **A crash on one route makes walkers on another miss required chapters.** Send 20 walkers along
   `sea` at 0, and add `500 crash market`, which is only on `town`. A walker starts on the lobby's
   old playlist 21 seconds after the new layout is adopted, and the quay is dark from 550 to 631.
   Five walkers miss a required chapter. Should screens keep the old layout until the new one can
   play, or walkers wait at a dark one?
3. **A reset doesn't free a screen whose visitor has no `leave` line.** With `10 visit quay bob`,
   `20 crash quay`, `30 restart quay` and `40 reset quay`, the reset "did nothing", and the quay is
   held until 150. The ticket's first sentence could be read to cover this. It's the open question
   in NOTES.md.
4. **A prompt reset can send the next walker past a dark screen.** With `0 walk sea ann`,
   `50 walk sea bo`, `120 crash quay`, `200 restart quay` and `200 reset quay`, bo gets nothing at
   the quay and misses `founding`, which is playing there 6 seconds later.
5. **A tie in importance can lose 34 chapters where 3 would do.** In `forks.py 4 4 3`, where all
   importances are 0, `5 crash k1` omits 34 optional chapters to keep the earliest ones. Moving k1a
   to k0 and omitting k0b, k1b and k1c would leave every other screen alone.
6. **"It comes after X, which is omitted" can hide why a required chapter is lost.** Kiosk `a`
   (100 s) has optional `intro` (40 s) and required `main` (50 s, after `intro`). The next, `b`
   (60 s), has optional `shop` (30 s, importance 1). After `5 crash a`, the report reads as though
   `main` were lost because `shop` outranks `intro`. Really, the two don't fit on `b` together.
7. **A dead screen's chapters count as prerequisites for a while.** After `5 crash quay`,
   `25 visit boathouse bob` gets `fleet`, though no working screen has `herring`. Walkers are safe.
8. **A run can end before a poor network has had any effect.** `0 loss 95` alone ends at 0 with
   "Nothing is omitted" and exit 0. With `--until 600`, six required chapters are dark.

## 2027-01-09, second review, of 572903d
Two more bugs: a chapter with two homes can go past empty screens, and one reason for an omission
can be false. The code hasn't changed since the review above, so its bug is still there.

### What I tried
- 5,000 random museums of 6 to 20 kiosks, with chapters at several kiosks, routes in opposite
  directions, and other values of `--delay`, `--silence`, `--idle` and `--stride`. After any history
  of faults, the tour matched that of the remaining crashes alone. It also stayed the same when run
  for longer, or with huge lengths and importances. No copy was spare.
- 3,000 more, with endless queues, lasting splits and early stops. No queue held a switch off, and
  after crashes each kiosk's obstacles matched a separate check.
- 700 museums with several entrances and two wings, against a scratch build with 30 times the
  search effort. The tours were the same.
- For time, lines with up to 100 chapters on a kiosk, half of 100 kiosks down or cut off, a script
  of 500,000 lines and 100,000 walkers at once. None took over 7 s.
- The earlier tickets, read against the code, and odd script lines and option values.

### Bug: a chapter with two homes goes past empty screens
Each of two entrances plays the welcome. Save this as `doors.json`:

    {"kiosks": [{"name": "north", "seconds": 60}, {"name": "n1", "seconds": 60},
                {"name": "n2", "seconds": 60}, {"name": "n3", "seconds": 60},
                {"name": "south", "seconds": 60}, {"name": "exit", "seconds": 60}],
     "routes": [{"name": "long", "stops": ["north", "n1", "n2", "n3", "exit"]},
                {"name": "short", "stops": ["south", "exit"]}],
     "chapters": [{"name": "welcome", "seconds": 30, "at": ["north", "south"]}]}

Then run `echo '5 crash north' | tmp/main doors.json - -q`.

The welcome should go to `n1`, one stop from the dead screen, as it does if it's only at `north`.
The copy at `south` hasn't moved, and `long` never passes it. NOTES.md says that each copy "goes as
few stops away as it can" (and see rule 7). The ticket in 42bfef9 is about just this harm: visitors
"pass a blank screen at west, and are welcomed as they leave".

The program sends it four stops, to `exit`, so `short` gets it twice as well:

      Route long
        north    down
        n1      0/60s  nothing
        n2      0/60s  nothing
        n3      0/60s  nothing
        exit   30/60s  welcome (from north, south)

It isn't only a tie. If `n1` allows 10 seconds, the welcome still goes to `exit`, and not to `n2`.

### Lesser bug: "No layout has a place for it" when one has
Save this as `shared.json`:

    {"kiosks": [{"name": "hall", "seconds": 60}, {"name": "door", "seconds": 60},
                {"name": "east", "seconds": 60}, {"name": "west", "seconds": 60}],
     "routes": [{"name": "a", "stops": ["hall", "east"]}, {"name": "b", "stops": ["hall", "west"]},
                {"name": "c", "stops": ["door", "east", "west"]}],
     "chapters": [{"name": "top", "seconds": 60, "importance": 9, "at": ["door"]},
                  {"name": "welcome", "seconds": 60, "at": ["hall"]}]}

Then run `printf '5 crash hall\n5 crash door\n' | tmp/main shared.json - -q`.

The tour is right: only one of `a` and `b` can keep the welcome, and the first listed wins. The
report should say so, since rule 6 promises to tell why each chapter is missing. It says:

      welcome (REQUIRED, importance 0, 60s) from b
        No layout has a place for it beside the chapters that rank higher.

But with `top` at `east` and `welcome` at `west`, route `b` has it and `top` is kept. The program
picks that very layout if `b` is listed first, so the curator has a choice and is told there's none.

### For the owner to decide
9. **A very long timeout can make a run take hours, with nothing printed.** The largest `--idle` is
   the only way to say that sessions never time out. In the harbor, `0 visit quay bob` and
   `0 walk sea ann` take 8 s with `--idle 2000000`. With `--idle 4294967295` I stopped the run at
   30 s, and at that rate it needs about five hours. README.md does say that every second is
   simulated, and `--until` cuts it short. Should a run end when only a timeout is left to wait for?
