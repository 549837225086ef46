Timeline
   0s  * the network now loses 30% of messages
   5s  * quay crashed
  10s  * ada began a session at lobby
  19s  lobby, boathouse, lighthouse, exit: planned a layout without quay
  20s  market: planned a layout without quay
  22s  lobby: fetched founding
  23s  lighthouse: fetched recipes
  24s  boathouse, market: fetched herring
  25s  boathouse, lighthouse: now playing nothing
  25s  market: now playing recipes
  25s  exit: now playing credits
  26s  boathouse, market: adopted the layout without quay
  27s  lobby, lighthouse, exit: adopted the layout without quay
  27s  lighthouse: now playing recipes
  49s  market: now playing nothing
  70s  * ada left lobby
  70s  lobby: now playing welcome, founding
  71s  boathouse: now playing herring, fleet
  72s  market: now playing herring, auction
  74s  lighthouse: now playing recipes, storm
  77s  exit: now playing rebuilding, credits

Tour at 120s
  Route sea
    lobby       100/120s  welcome, founding (from quay)
    quay            down
    boathouse   110/150s  herring (from quay), fleet
    lighthouse  110/120s  recipes (from market), storm
    exit         70/100s  rebuilding, credits
  Route town
    lobby       100/120s  welcome, founding (from quay)
    quay            down
    market      110/120s  herring (from quay), auction
    lighthouse  110/120s  recipes (from market), storm
    exit         70/100s  rebuilding, credits

Omitted
  old-maps (optional, importance 2, 50s) from sea, town
    No layout has a place for it beside the chapters that rank higher.
    - lobby: too full
    - quay: down
    - boathouse, lighthouse, exit: no touch; too full; if it were here, route sea reaches founding before old-maps
    - market: too full; if it were here, route town reaches founding before old-maps
  shanties (optional, importance 3, 45s) from sea
    No layout has a place for it beside the chapters that rank higher.
    - lobby: no sound; too full; if it were here, route sea reaches shanties without fleet before it
    - quay: down
    - boathouse: too full
    - lighthouse: too full; if it were here, route town reaches shanties without fleet before it
    - exit: no sound; too full; if it were here, route town reaches shanties without fleet before it
