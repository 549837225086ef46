# Notes

## Open questions about the spec
- Should a required chapter's optional prerequisite ever be too late? It can be, like any optional
  chapter. If it has no recap, the required one is then held back as "needs" it (rule 11), so the
  credits can still cost a walker a required chapter in that way.
- Is "omitting more" counted by route, or by the report's entries? The plan goes by rank, and not by
  either. With two halls of 30 and wings of ten, `5 crash k1` costs each route 24 chapters, and 40
  are listed, since the routes lose different ones in the last wings. Leaving out 33 earlier ones
  from every route would make a shorter list, but those rank higher (rule 6).

## What must always hold
1. On every route, I meet a chapter's prerequisites before I meet the chapter. That holds in every
   adopted layout, and on the screens offered to new visitors, except until a dead screen's promises
   run out, however long a chain of prerequisites makes them.
2. I meet my route's chapters in the order that the curators chose. That holds in every adopted
   layout, and needn't while kiosks are switching or the network is split.
3. No kiosk holds more viewing seconds than it's allowed.
4. What I'm watching isn't taken away until I leave or my session times out.
5. A kiosk never offers me a chapter that it can't play, for lack of equipment or of content.
6. No chapter is left out to keep less important ones, unless the report says that the search for
   its place gave up. I'm told why each is missing.
7. No copy of a moved chapter is farther than it has to be from the home that lost it. It's too far
   if it could play at a nearer working kiosk, with everything else left where it is, no rule broken
   and no route losing a chapter.
8. Bringing a copy nearer never costs a route a chapter, or breaks its order or prerequisites.
9. Every obstacle that's named at a kiosk is real.
10. If a kiosk's line names only equipment and time, then giving it those lets the chapter play
    there, with everything else left where it is.
11. Whatever crashes or is lost, a walker is never shown a chapter before they know all its
    prerequisites.
12. A showing never exceeds its kiosk's allowed seconds, and only a crash ends it early.
13. With no fault or loss and the default timing, every walker watches their route's whole story,
    once and in order.
14. Once a working kiosk has been reset, nobody waits there for a visitor who has gone.
15. A reset never changes what a walker has already watched, or their place in a queue.
16. An optional chapter never makes a walker too late for a required one.
17. When I'm told that no layout has a place for a chapter, that's true as it's worded.

## Other rules
- Story order is strict: a route meets the chapters that it had at opening in the same order as
  then, even where a swap would break no prerequisite and would save a chapter.
- A required chapter that can't be kept is omitted and explained like any other, with exit 1.
- If the search for a chapter's place gave up, that's the reason given once the kiosks have settled,
  even where a prerequisite is omitted too.
- A kiosk's obstacles are judged in the layout that it plans, which is the tour once the kiosks have
  settled. In a split network, that has nothing on the kiosks that it can't reach. They cover every
  route that passes it, even one that hasn't lost the chapter.
- A walker who is halfway along can miss a chapter that dies or moves to a kiosk behind them.
  Someone who goes round by `visit` lines isn't followed, and gets each kiosk's whole playlist.
- Walkers who set out in the same second do so in the order of their lines. No two share a name. On
  a route with no stops, they finish as they set out.
- A showing of no seconds ends as it begins, and the next in the queue has their turn in that
  second.
- A chapter or recap that ends in the second of a crash has finished. The crash sends the walker and
  the queue on even if the kiosk restarts in that second, but not someone who only arrives then.
- A chapter that's too late, or has no time, can still be recapped. One that's known only from its
  recap can still be played in full.
- The timeline has only a walker's sessions, and not their setting out, queuing or passing by. With
  `--idle 0`, the session times out just as the showing ends, and they've watched it all.
- Chapters rank by being required, then by importance, then by coming earlier in the story. One
  chapter outranks any number below it. An optional prerequisite is kept for what depends on it.
- Each route tries to keep the chapters that it had at opening. If a chapter can be kept on only
  some of them, the route that's listed first wins.
- A chapter may be copied to several kiosks, such as one on each branch, and may be met by a route
  that didn't have it. A route's order goes by where it first meets each of its own chapters.
- A chapter stays at its opening kiosk if it can, and otherwise each of its copies goes as few stops
  away as it can. Keeping chapters comes first, then staying, and where two can't both stay, the
  earlier in the story does. Then the longest moves are avoided first, whichever copy makes them.
  Of equally near kiosks, those listed later are used, but a tie never sends another chapter farther
  away. When every kiosk is back, so is the opening layout.
- A copy's stops are counted from the nearest home that no longer plays the chapter, along a route
  that passes both. If the copy shares a route with no such home, they're counted from the nearest
  of any, and if it shares one with no home at all, it's the farthest.
- One far copy that serves every route stays single, even if a branch has an empty screen nearer.
- A museum is refused if its opening layout breaks a rule, a chapter is listed before one that it
  comes after or is on no route, a route passes a kiosk twice, or a name isn't one word.
- A kiosk has one visitor at a time, and its whole playlist is in use. The session times out after
  the playlist's length, or for a walker the showing's, and `--idle` more seconds. It outlasts a
  restart of the kiosk, even if the visitor left while the kiosk was down. Then the screen is stuck
  until the timeout, or a reset once the kiosk is working.
- Someone who came by a `visit` line is there until their `leave` line, even through a crash and a
  restart, so until then a reset does nothing.
- A reset frees a screen just as a `leave` would. So a `visit` on a later line of that second goes
  ahead of the queue, and a screen that has no promises left after its outage is dark for a while.
- A kiosk that's out of reach counts as down, so each side of a split tells what it can by itself.
  A node that's named in a second `cut` leaves the group that the first one put it in.
- The kiosks have settled when each working one knows what's really in reach, and is playing its
  part of the plan for that.
- Content comes from the archive or any kiosk that has it, and is never deleted. A chapter that no
  node in reach has is omitted until one does.
- The nodes share one clock, which ticks in seconds. The network repeats 5% of messages.
- Events in the same second happen in the order of their lines, and before any walker moves. One
  that can't take effect, such as a visit to a dark screen, is noted in the timeline and isn't an
  error.
