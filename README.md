# Gallery Story Reshuffle

A museum tells one story across kiosks. When a screen dies, the survivors take over its chapters,
shift others along and drop the least important, keeping the order in which visitors meet them on
every route. This command simulates that through crashes and lost messages, shows the resulting
tour, and explains each chapter that it had to omit.

    stet build
    tmp/main examples/harbor.json examples/bad-day.txt
    echo '5 crash lighthouse' | tmp/main examples/harbor.json - --loss 50 --seed 7

[examples/bad-day.out](examples/bad-day.out) is what the first run prints. A run goes on until the
kiosks settle, or for an hour after the last event, or to `--until`. `--help` lists the options.
It exits with 0, or 1 if the tour lacks a required chapter, 2 for bad input and 3 for lost output.

## The museum
A JSON file such as [examples/harbor.json](examples/harbor.json), with three lists:

| List | Fields |
|-|-|
| `kiosks` | `name`, the `seconds` of viewing that it's allowed, and the equipment that it `has` |
| `routes` | `name`, and the kiosks that it `stops` at, in order. Routes may share kiosks |
| `chapters`, in story order | `name`, `seconds`, and the kiosks that it's `at` on opening. If wanted, `importance` (0; higher matters more), `optional` (false), the equipment that it `needs`, and the chapters that it comes `after` |

## The script
Each line has a second and an event, and a line that starts with `#` is a comment. A node is a kiosk
or `archive`, the store that has every chapter's content.

| Event | Meaning |
|-|-|
| `5 crash NODE`, `9 restart NODE` | It stops, and comes back with only what's on its disk |
| `5 cut NODE...`, `9 heal` | These nodes can reach only each other, until the network heals |
| `5 loss PERCENT` | This share of messages is lost from now on |
| `5 visit KIOSK VISITOR`, `9 leave KIOSK VISITOR` | A visitor's session |

## How it works
There's no leader, so even one survivor can act. Kiosks gossip each second, and each works out the
same plan from who has gone silent (src/planner.stet). A kiosk fetches its content, and adopts the
plan when the other survivors are ready too (src/node.stet). Screens don't switch at the same
instant, so each plays a chapter only while earlier kiosks have promised to keep playing its
prerequisites (src/screen.stet). A chapter can therefore go dark for a while during a reshuffle.

Planning takes about half a second for 40 kiosks and 120 chapters, and 15 seconds for 100 kiosks and
300 chapters. It has a fixed effort for each chapter, and the report says if that ran out.

## What's proved, and what's tested
**Proved**
- No layout can exist in which a route reaches a chapter before its prerequisites or meets its own
  chapters out of order, or in which a kiosk lacks the time or equipment for its chapters. The
  planner isn't proved: these rules are checked on every plan, and what's proved is that the check
  is exact and can't be skipped.
- A screen never holds more than its allowed seconds, or a chapter whose equipment or content it
  lacks, even partway through a reshuffle. A kiosk adopts a layout only with its part's content.
- A screen's chapters don't change during a session, whatever messages arrive and even across a
  restart. Only that visitor's leaving or the timeout ends the session.
- A screen never breaks a promise, and never makes one that outlasts the promises that it has heard
  for the chapter's prerequisites.

**Only tested**
- That those promises add up across the network: under random crashes, cuts, loss and visitors, no
  new visitor is offered a chapter whose prerequisites aren't playing earlier on each route. The
  exception is just after a crash, until the dead screen's promises run out (24 seconds at most in
  the example).
- That the kiosks settle on one layout once the faults stop, and that it uses no dead kiosk.
- That no layout keeps higher-ranked chapters than the plan, by trying all layouts of small museums.
- The explanations, reading the files, and printing the report.
