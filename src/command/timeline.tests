// What the timeline says of each event, and of what the kiosks did about it.
import server/scenarios

import ../main { hall_and_dock, report_on }

with scenarios

test "the timeline follows a chapter to another kiosk, past a visitor, and home again" {
  events = "5 crash hall\n10 visit dock ann\n40 leave dock ann\n60 restart hall\n"
  report = """
    Timeline
       5s  * hall crashed
      10s  * ann began a session at dock
      11s  dock: planned a layout without hall
      13s  dock: fetched intro
      13s  dock: adopted the layout without hall
      40s  * ann left dock
      40s  dock: now playing intro, boats
      60s  * hall restarted
      60s  hall: now playing nothing
      62s  hall, dock: planned a layout with every kiosk
      63s  hall, dock: adopted the layout with every kiosk
      63s  hall: now playing intro
      68s  dock: now playing boats

    Tour at 100s
      Route main
        hall   30/60s  intro
        dock  80/120s  boats

    Nothing is omitted.
    """
  expect report_on(hall_and_dock, "--delay 1 --until 100", events) == report
}

test "the timeline has a line for each change to the network and the archive" {
  events = """
    1 restart dock
    2 leave dock bo
    3 cut dock
    4 heal
    5 loss 100
    6 loss 0
    7 crash archive
    8 crash archive
    9 restart archive
    """
  report = """
    Timeline
      1s  * dock was already running
      2s  * bo had no session to end at dock
      3s  * the network cut off dock
      4s  * the network healed
      5s  * the network now loses 100% of messages
      6s  * the network now loses 0% of messages
      7s  * archive crashed
      8s  * archive was already down
      9s  * archive restarted

    Tour at 30s
      Route main
        hall   30/60s  intro
        dock  80/120s  boats

    Nothing is omitted.
    """
  expect report_on(hall_and_dock, "--delay 1 --until 30", events) == report
}
