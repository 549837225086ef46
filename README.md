# Gallery Story Reshuffle

A museum tells one story across kiosks, and a broken screen shouldn't remove the chapter that
explains the next room. So when a screen dies, the other kiosks take over its chapters, shift others
along and drop the least important, keeping the story in order on every route. This command
simulates that, so that a curator can see what a fault would cost. It shows the resulting tour,
explains each chapter that it had to omit, and can follow visitors as they walk.

## An example
[examples/harbor.json](examples/harbor.json) is a museum with six kiosks and two routes. These
commands build the program, and crash the kiosk named `exit` five seconds after opening:

    stet build
    echo '5 crash exit' | tmp/main examples/harbor.json - -q

The second one prints this:

    Tour at 24s
      Route sea
        lobby        90/120s  welcome, old-maps
        quay        110/120s  founding, herring
        boathouse   105/150s  fleet, shanties
        lighthouse  120/120s  storm, rebuilding (from exit)
        exit            down
      Route town
        lobby        90/120s  welcome, old-maps
        quay        110/120s  founding, herring
        market      100/120s  auction, recipes
        lighthouse  120/120s  storm, rebuilding (from exit)
        exit            down

    Omitted
      credits (optional, importance 1, 20s) from sea, town
        No layout has a place for it beside the chapters that rank higher.
        - lobby, boathouse: if it were here, route sea reaches credits before rebuilding
        - quay: too full; if it were here, route sea reaches credits before rebuilding
        - market: if it were here, route town reaches credits before rebuilding
        - lighthouse: too full
        - exit: down

Each row of the tour gives a kiosk, the seconds that it uses and is allowed, and its chapters. The
lighthouse has taken over `rebuilding`, which fills it. The optional `credits` are omitted, since
any other kiosk would play them too early.

## Running it
    tmp/main MUSEUM [SCRIPT] [options]

The museum is a JSON file, and the script lists what happens to it. A script of `-` is read from
standard input, and with none you get the opening tour. The report begins with a timeline of what
the kiosks did, unless you pass `-q`. `--help` lists all the options. Here are three more runs to
try, and [examples/bad-day.out](examples/bad-day.out) is what the first one prints:

    tmp/main examples/harbor.json examples/bad-day.txt
    echo '5 crash lighthouse' | tmp/main examples/harbor.json - --loss 50 --seed 7
    printf '0 walk sea ann\n100 crash quay\n' | tmp/main examples/harbor.json - -q --stride 100

The command exits with 1 if the tour lacks a required chapter, 2 if the input is bad and 3 if the
output couldn't be written. Otherwise it exits with 0.

## The museum
The museum's file has three lists. The kiosks that play a chapter at opening are its homes, and the
chapters that a route passes at opening are its own. Defaults are in parentheses.

| List | Fields |
|-|-|
| `kiosks` | `name`, the `seconds` of viewing that it's allowed, and the equipment that it `has` |
| `routes` | `name`, and the kiosks that it `stops` at, in order. Routes may share kiosks |
| `chapters`, in story order | `name`, `seconds`, and the kiosks that it's `at` on opening. If wanted, `importance` (0; higher matters more), `optional` (false), the equipment that it `needs`, the chapters that it comes `after`, and the seconds of its `recap`, which is no longer than it |

## The script
Each line has a second and an event, and a line that starts with `#` is a comment. A node is a kiosk
or `archive`, the store that has every chapter's content.

| Event | Meaning |
|-|-|
| `5 crash NODE`, `9 restart NODE` | It stops, and comes back with only what's on its disk |
| `5 cut NODE...`, `9 heal` | These nodes can reach only each other, until the network heals |
| `5 loss PERCENT` | This share of messages is lost from now on |
| `5 visit KIOSK VISITOR`, `9 leave KIOSK VISITOR` | A visitor begins or ends a session. They get the kiosk's whole playlist, and aren't followed from one kiosk to the next |
| `9 reset KIOSK` | An attendant frees a stuck screen, whose visitor left while it was down. The session ends as if they had left now. It does nothing to a kiosk that's down or free, or whose visitor is still there |
| `5 walk ROUTE VISITOR` | A walker sets out. No other line may have a visitor of that name |

## The omissions
Each route tries to keep its own chapters, and the report explains each one that it loses, even a
required one. Required chapters rank highest, then the more important, and then the earlier in the
story. Plans are compared by the rank of what they keep, and not by how many entries the report
lists.

If a chapter can be kept on only some of its routes, those listed first win. So where an earlier
route had it at opening and still meets it, "No layout has a place for it" and "The network is
split" end with "while routes listed earlier keep it". Listing the routes in another order may help.

Under an omitted chapter, each kiosk's line gives all that's in the way there, and kiosks with the
same text share a line:

    - exit: no touch; too full; if it were here, route town reaches storm before auction

First comes each missing piece of equipment, in the order of the chapter's `needs`, and then time.
Last is at most one rule about a route: a missing prerequisite before broken order, and the first
listed route. Broken order names the chapter's neighbor in the story, among the route's own chapters
that it still meets: the one before if the kiosk is too early, and the one after if it's too late.

## The walkers
A walker is a visitor who is followed along a route. They reach the first stop as they set out, and
each next one `--stride` seconds (20) after leaving the last. They pass a kiosk that's down. At one
in use they queue, by arrival and then by who set out first. In each second the script's events come
first, then walkers leave, and then others take their turns. If a kiosk crashes, its walker and its
queue walk on at once.

On their turn, a showing is picked from the playlist that a `visit` would get (src/showing.stet).
They have a session until it ends, or walk on if it's empty. They know a chapter once they've
watched it or its recap to the end. Any kiosk can play any recap, and recaps have no prerequisites.
A showing plays in story order, skips what they've watched in full, supplies each unknown
prerequisite in full or as a recap, and fits the kiosk's seconds. Of such showings, they get the one
that plays the highest-ranked chapter in full, and then the next. The report ends with the walkers:

    ann on sea, 0s to 790s, waited 0s
      lobby: welcome, old-maps
      quay: down
      boathouse: recap of founding, herring, fleet
      lighthouse: recipes, storm
      exit: rebuilding, credits
      Missed shanties

| Words | Meaning |
|-|-|
| `held back X (too late)` | X is one of the route's own chapters, and they've watched a later one of those in full. If X is required, only a required one counts |
| `held back X (needs Y)` | Y is its first prerequisite that's unknown, isn't in the showing and has no recap |
| `held back X (no time)` | It doesn't fit beside the chapters that rank higher, with the recaps |
| `cut short` | A crash left some of the showing unplayed |
| `Missed` | The route's own chapters that they finished without knowing |

An optional prerequisite can be too late, like any optional chapter. If it has no recap, it then
holds back the chapters that depend on it, even required ones. To prevent that, give it a recap or
make it required.

## When a run ends
With `--until`, a run stops at that second. Otherwise it goes on until the script and the walkers
have finished, and then until the kiosks settle or an hour passes. They have settled when each
working one knows what's really in reach, and is playing its part of the plan for that.

A lossy network needs time to show its effect. So if 1% to 99% of messages are being lost when the
script and the walkers finish, the run first goes on to ten times `--silence` after that share was
last set, or an hour after if that's sooner. `--loss` sets it at second 0. A later blackout can
still be missed, so try a lossy network with a long `--until` too.

## How it works
There's no leader, so even one survivor can act. Kiosks gossip each second, and once the survivors
agree on who has gone silent, each works out the same plan (src/planner.stet). A kiosk fetches its
content, and adopts the plan when the other survivors are ready too (src/node.stet). Screens don't
switch at the same instant, so each plays a chapter only while earlier kiosks have promised to keep
playing its prerequisites (src/screen.stet). A chapter can therefore go dark for a while during a
reshuffle, or when messages are lost.

The search is limited by counting dead ends, so every kiosk stops at the same point. Each search may
meet 2,000. It asks to keep many chapters at once, and fewer if that fails. A chapter that's still
in doubt when it's asked for alone gets a second search. Those share a reserve of 20,000 more dead
ends for the plan, on which the higher ranked draw first (src/effort.stet). The report says if the
effort ran out on keeping a chapter, but not if it ran out on leaving one at home or finding it a
nearer place. Either way, a last pass moves any copy that fits a nearer kiosk as things stand
(src/moves.stet).

## How long it takes
A run plans once for each situation that the kiosks agree on. Each time below is for the one crash
in its row, and **another crash in the same museum can be far slower**. The two rows for halls of 20
differ only in whether the first kiosk dies, or the second. Times also vary by a factor of two on a
busy machine.

The functions in test/large.py build these museums. Their kiosks are numbered from `k0` at the
entrance, and each has three chapters and little time to spare. Each hall is followed by a choice of
two wings, with a route for every way through, and each room's first chapter comes after the last
room's.

| Museum | Kiosks | Routes | Script | Seconds |
|-|-:|-:|-|-|
| One line | 100 | 1 | `5 crash k1` | under 1 |
| 5 halls of 4, with wings of 2 | 40 | 32 | `5 crash k1` | 1 |
| 8 halls of 1, with wings of 2 | 40 | 256 | `5 crash k1` | 6 |
| 10 halls of 1, with wings of 2 | 50 | 1,024 | `5 crash k1` | 50, and 2 GB of memory |
| 2 halls of 30, with wings of 10 | 100 | 4 | `5 crash k1` | 3 |
| 4 halls of 15, with wings of 5 | 100 | 16 | `5 crash k1` | 9 |
| 2 halls of 20, with wings of 15 | 100 | 4 | `5 crash k0` | 5 to 7 |
| 2 halls of 20, with wings of 15 | 100 | 4 | `5 crash k1` | 86, and the search gives up on 58 chapters |
| 2 halls of 10, with wings of 20 | 100 | 4 | `5 crash k0` | 220, and the search gives up on 76 chapters |

So two kinds of museum are slower. One has hundreds of routes, since the work grows with routes
times stops times chapters. The other has long wings whose chains of prerequisites have to be packed
into a shared hall. There the search can run out of effort on chapter after chapter, and take
minutes.

Every second is simulated, so 20,000 walkers, who queue for 25 days in the harbor, take 10 to 20
seconds.

## What's proved
The rules below are proved for any museum, any script and any pattern of lost, late or repeated
messages. `stet prove` checks the proofs. They say nothing of a run that panics or never ends, and
they're about the simulation, in which the nodes share one clock and a crash never damages a disk.

### Layouts
- No layout can exist in which a route reaches a chapter before its prerequisites or meets its own
  chapters out of order, or in which a kiosk lacks the time or equipment for its chapters. The
  planner's search isn't proved: these rules are checked on every plan, and what's proved is that
  the check is exact and can't be skipped. While kiosks are switching or the network is split, the
  screens follow different layouts, so a route's order can break.
- A plan puts nothing on a kiosk that it takes to be down, and uses no chapter whose content it
  takes to be out of reach. A kiosk takes another to be down just when it has had no news of it for
  longer than `--silence`.
- No copy of a chapter in a plan could play at a nearer working kiosk, with everything else left
  where it is, without breaking a rule or costing a route one of its own chapters. The last pass
  that sees to this never does either. Counting the stops from the home that lost it is only tested.

### Screens
- A screen plays its chapters in story order. It never holds more than its allowed seconds, or a
  chapter whose equipment or content it lacks, even partway through a reshuffle. A kiosk adopts a
  layout only once it has the content for its part.
- A kiosk that has promised to keep playing a chapter never takes it off early, even across a
  restart. No kiosk hears of a promise that wasn't made, or promises a chapter for longer than its
  prerequisites are promised.
- So except just after a crash, a new visitor is never offered a chapter without its prerequisites.
  Each is earlier on that screen, or at an earlier stop of every route that reaches it. That's about
  the screens at one moment, and doesn't follow a visitor from one `visit` to the next.
- A dead screen's chapters go on counting as prerequisites only until its promises run out. That's
  at most `--silence`, plus an allowance for each kiosk: a quarter of `--silence` (rounded up), or
  `--delay` if that's longer.

### Sessions
- A working kiosk accepts a `visit` whenever its screen is free and has something on it. The
  screen's chapters don't change during the session.
- Only the visitor's leaving, a reset after they've gone or the timeout ends a session. For a
  `visit`, the timeout is set to the playlist's length plus `--idle`.
- A screen gets stuck just when its visitor leaves while it's down, and stays so until that session
  ends. A reset frees it if the kiosk is working. No reset changes a walker, a queue or which nodes
  are up.

### Walkers
- A walker is never shown a chapter in full before they've watched each prerequisite or its recap.
  A chapter or recap counts as watched only if it had time to finish before they left.
- A showing is in story order and fits its kiosk's seconds, and all but its recaps are on that
  screen.
- Given the list of what a walker has watched, their showing has no chapter that they've watched in
  full or that's too late, and no recap of one that they know. An optional chapter never gets a
  required one held back as too late. That the list is complete is only tested.
- Only their kiosk's crash takes a walker away before their showing ends, and their session doesn't
  time out before then. That no `leave` line can name a walker is only tested.

### The report
- A chapter is listed as omitted from a route just when the route had it at opening and none of its
  working screens is playing it.
- Once the kiosks have settled, an omission's reason is that the search gave up just when the plan
  of a working kiosk on that route records that it did.
- When a kiosk's line names equipment, time, a prerequisite or order, that obstacle is real, and no
  missing equipment or lack of time is left out. If it names only equipment and time, a copy there
  would break no route's prerequisites or order. Choosing the layout to judge this in, and putting
  it into words, are only tested.
- When the kiosks count as settled, each working one is playing its part of the layout that it
  adopted, and isn't planning another.

## What's only tested
`stet test --scripts` runs the tests. They check the following on examples and on drawn cases.

- Things happen when they're due: each line of the script is carried out, a crash sends its walker
  on, and a session times out. The proofs only say what an event does if it happens.
- The screens play again after a fault, which matters because dark ones would meet most of the rules
  above. After random crashes, cuts, loss and visitors in museums of up to 14 kiosks, the kiosks
  settle on the plan for those that really work. In smaller ones, so does each side of a lasting
  split, and the opening layout returns with the last kiosk. Scripts run museums of up to 100.
- A layout is planned only for a situation that all of its kiosks have seen, and the kiosks count as
  settled only on the plan for what's really in reach.
- No layout keeps higher-ranked chapters than the plan. Chapters stay at home if they can and
  otherwise move as little as they can, even where that takes moving several copies at once. The
  tests try all layouts of small museums for this. There, a search that's cut short loses a chapter
  to lower ranked ones only if the plan records that it gave up. Lines of 80 kiosks keep just what
  an exact answer does.
- Branching museums are planned for in seconds, without the search giving up, in four rows of the
  table above and after drawn crashes in museums of about 50 kiosks.
- A promise lasts 24 seconds in the harbor. With no fault or loss, no screen changes as long as
  `--silence` is at least `--delay`.
- A walker gets the best showing, which matters because an empty one would meet the rules above. The
  showing and the reasons for holding chapters back are compared with trying every set of chapters.
  With no fault or loss and the default timing, each walker watches their route's whole story, once
  and in order.
- Walkers arrive, queue and leave when a plain model does, through random faults, visitors and
  resets. That includes the next walker's having their turn in the second of a reset.
- A run goes on after a reset exactly as it would if the visitor had left then, and a reset that
  does nothing changes nothing.
- A run ends when one that's stepped by hand does, for drawn losses and silence limits.
- When the timeline says that an event had no effect, as in "already running", "dark or in use" or
  "did nothing", it really had none.
- "No layout has a place for it" is true as it's worded, among all the layouts of small museums.
- The report gives the right words for an omission's other reasons and for a kiosk's other states.
  It lists obstacles in order, and names the right route and chapter.
- The files and options are read, the report is printed and the exit code is set as described above.
