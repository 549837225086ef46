# Notes

## Open questions about the spec
- **How strict is "preserving the order"?** I read it strictly: a route meets the chapters that it
  had at opening in the same order as then, even where a swap would break no prerequisite and would
  save a chapter.
- **What if a chapter that isn't optional can't be kept?** The rules below win. It's omitted and
  explained like any other.
- **Does the order hold for a visitor who is walking while the layout changes?** The spec speaks of
  layouts, and kiosks don't track visitors. Someone who is halfway along can miss a chapter that
  moves to a kiosk behind them.

## What must always hold
1. On every route, I meet a chapter's prerequisites before I meet the chapter.
2. I meet my route's chapters in the order that the curators chose.
3. No kiosk holds more viewing seconds than it's allowed.
4. What I'm watching isn't taken away until I leave or my session times out.
5. A kiosk never offers me a chapter that it can't play, for lack of equipment or of content.
6. No chapter is left out to keep less important ones, and I'm told why each is missing.
