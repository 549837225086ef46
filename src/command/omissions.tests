// How the report explains each chapter that a route has lost.
import server/scenarios

import ../main { hall_and_dock, report_on }

with scenarios

test "a chapter that's waiting for a visitor to leave is omitted for now" {
  events = "5 crash hall\n10 visit dock ann\n"
  report = """
    Tour at 60s (the kiosks haven't settled)
      Route main
        hall     down
        dock  80/120s  boats [in use by ann]

    Omitted
      intro (REQUIRED, importance 0, 30s) from main
        The kiosks are still rearranging.
        - hall: down
        - dock: will play it once ann's session ends
    """
  expect report_on(hall_and_dock, "-q --until 60", events, exit_code: 1) == report
}

test "a chapter whose content is out of reach has no lines about the kiosks" {
  events = "5 crash archive\n5 crash hall\n"
  report = """
    Tour at 120s
      Route main
        hall     down
        dock  80/120s  boats

    Omitted
      intro (REQUIRED, importance 0, 30s) from main
        The archive is out of reach, and no kiosk in reach has its content.
    """
  expect report_on(hall_and_dock, "-q --until 120", events, exit_code: 1) == report
}

// Routes a and b can't both keep the welcome once the hall and the door are out of reach.
const shared_hall = `{"kiosks": [{"name": "hall", "seconds": 60}, {"name": "door", "seconds": 60},`
  + `  {"name": "east", "seconds": 60}, {"name": "west", "seconds": 60}],`
  + `"routes": [{"name": "a", "stops": ["hall", "east"]}, {"name": "b", "stops": ["hall", "west"]},`
  + `  {"name": "c", "stops": ["door", "east", "west"]}],`
  + `"chapters": [{"name": "top", "seconds": 60, "importance": 9, "at": ["door"]},`
  + `  {"name": "welcome", "seconds": 60, "at": ["hall"]}]}`

test "in a split network, a route is told that it lost a chapter to one that's listed earlier" {
  ending = ", while routes listed earlier keep it."
  report = """
    Tour at 120s
      Route a
        hall    down
        east  60/60s  welcome (from hall)
      Route b
        hall    down
        west  60/60s  top (from door)
      Route c
        door  60/60s  top
        east  60/60s  welcome (from hall)
        west  60/60s  top (from door)

    Omitted
      welcome (REQUIRED, importance 0, 60s) from b
        The network is split, and no group of kiosks can fit it in by itself{ending}
        - hall: down
        - west: too full
    """
  expect report_on(shared_hall, "-q --until 120", "5 crash hall\n5 cut door\n", exit_code: 1)
    == report
}
