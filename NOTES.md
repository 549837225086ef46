# Notes

## What must always hold
1. On every route, I meet a chapter's prerequisites before I meet the chapter. That holds in every
   adopted layout, and on the screens offered to new visitors, except until a dead screen's promises
   run out, however long a chain of prerequisites makes them.
2. I meet my route's own chapters in the order that the curators chose, even where a swap would
   break no prerequisite and would save a chapter. That holds in every adopted layout, and needn't
   while kiosks are switching or the network is split.
3. No playlist or showing is longer than its kiosk is allowed.
4. What I'm watching isn't taken away until I leave or my session times out. Only a crash ends a
   walker's showing early.
5. A kiosk never offers me a chapter that it can't play, for lack of equipment or of content.
6. No chapter is left out to keep lower ranked ones, unless the report says that the search for its
   place gave up.
7. I'm told why each chapter is missing, and that's true as it's worded. Every obstacle that's named
   at a kiosk is real. If they're only equipment and time, then giving the kiosk those lets the
   chapter play there, with everything else left where it is.
8. A copy of a moved chapter is as near as it can be to the home that lost it, but never at the cost
   of a route's chapters, order or prerequisites. It's too far if it could play at a nearer working
   kiosk without that cost, with everything else left where it is.
9. Whatever crashes or is lost, a walker is never shown a chapter before they know all its
   prerequisites.
10. With no fault or loss and the default timing, every walker watches their route's whole story,
    once and in order.
11. Watching an optional chapter never gets a required one held back as "too late".
12. Once a working kiosk has been reset, nobody waits there for a visitor who has gone, and no
    walker has lost their place in a queue or anything that they've watched.

## Other rules

### Input
- A museum is refused if its opening layout breaks a rule, a chapter is listed before one that it
  comes after or is on no route, a route passes a kiosk twice, or a name isn't one word.
- Events in the same second happen in the order of their lines. One that can't take effect, such as
  a visit to a dark screen, is noted in the timeline and isn't an error.

### Plans
- One chapter outranks any number below it. An optional prerequisite is kept for what depends on it.
- A chapter may be copied to several kiosks, such as one on each branch, and may be met by a route
  that didn't have it. A route's order goes by where it first meets each of its own chapters.
- Keeping chapters comes first, and then leaving them at home. Where two can't both stay, the
  earlier in the story does. When every kiosk is back, so is the opening layout.
- After that, the longest moves are avoided first, whichever copy makes them. A far copy that serves
  every route isn't split just to give one branch a nearer one. Of equally near kiosks, those listed
  later are used, but a tie never sends another chapter farther away.
- A copy's stops are counted from the nearest home that no longer plays the chapter, along a route
  that passes both. If the copy shares a route with no such home, they're counted from the nearest
  of any, and if it shares one with no home at all, it's the farthest.

### Omissions
- If the search for a chapter's place gave up, that's the reason given once the kiosks have settled,
  even where a prerequisite is omitted too.
- A kiosk's obstacles are judged in the layout that it plans, which is the tour once the kiosks have
  settled. In a split network, that has nothing on the kiosks that it can't reach. They cover every
  route that passes it, even one that hasn't lost the chapter.

### Sessions
- A kiosk has one visitor at a time, and its whole playlist is in use. The session times out after
  the playlist's length, or for a walker the showing's, and `--idle` more seconds.
- A session outlasts a restart of the kiosk. Someone who came by a `visit` line is there until their
  `leave` line, even through a crash. If they left while the kiosk was down, its screen is stuck
  until the timeout or a reset.
- A `visit` that follows a reset in the same second goes ahead of the queue. A screen that's freed
  with no promises left after its outage is dark for a while.

### Walkers
- A walker who is halfway along can miss a chapter that dies or moves to a kiosk behind them.
- On a route with no stops, a walker finishes as they set out. A showing of no seconds ends as it
  begins, and the next in the queue has their turn in that second.
- A chapter or recap that ends in the second of a crash or a timeout has finished. A crash sends the
  walker and the queue on even if the kiosk restarts in that second, but not someone who only
  arrives then.
- A chapter that's too late, or has no time, can still be recapped. One that's known only from its
  recap can still be played in full.
- The timeline has only a walker's sessions, and not their setting out, queuing or passing by.

### The network
- A kiosk that's out of reach counts as down, so each side of a split tells what it can by itself.
  A node that's named in a second `cut` leaves the group that the first one put it in.
- Content comes from the archive or any kiosk that has it, and is never deleted. A chapter that no
  node in reach has is omitted until one does.
- The nodes' shared clock ticks in seconds. The network repeats 5% of messages.
