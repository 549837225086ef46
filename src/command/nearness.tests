// Where a chapter goes when it has to leave home.
import json
import server/scenarios

import ../main { report_on }
import ../museum { Kiosk }

with scenarios

const hall = Kiosk { name: "hall", seconds: 60 }
const nook = Kiosk { name: "nook", seconds: 10 }  // It's too small for any chapter.
const east = Kiosk { name: "east", seconds: 60 }
const west = Kiosk { name: "west", seconds: 60 }
const exit = Kiosk { name: "exit", seconds: 60 }

const welcome = `{"name": "welcome", "seconds": 30, "at": ["hall"]}`
const fleet = `{"name": "fleet", "seconds": 30, "at": ["east"]}`

fn route_json(name: Str, branch: [Kiosk]) -> Text {
  stops = ([hall] + branch + [exit]).map(stop => copy stop.name)
  "\{\"name\": \"{name}\", \"stops\": {json.encode(stops)}}"
}

// A long branch and a short one lead from the hall to the exit.
fn two_branches(long: [Kiosk], short: [Kiosk], chapters: [Str]) -> Text {
  kiosks = json.encode([hall] + long + short + [exit])
  routes = "{route_json("long", long)}, {route_json("short", short)}"
  "\{\"kiosks\": {kiosks}, \"routes\": [{routes}], \"chapters\": [{chapters.join(", ")}]}"
}

test "a chapter doesn't go past an empty screen on the other branch" {
  museum_json = two_branches([nook, east], [west], [welcome, fleet])
  report = """
    Tour at 120s
      Route long
        hall    down
        nook   0/10s  nothing
        east  60/60s  welcome (from hall), fleet
        exit   0/60s  nothing
      Route short
        hall    down
        west  30/60s  welcome (from hall)
        exit   0/60s  nothing

    Nothing is omitted.
    """
  expect report_on(museum_json, "-q --until 120", "5 crash hall\n") == report
}

test "a chapter takes the nearest of several empty screens on the other branch" {
  stair = Kiosk { ..nook, name: "stair" }
  cafe = Kiosk { ..west, name: "cafe" }
  museum_json = two_branches([nook, stair, east], [west, cafe], [welcome, fleet])
  report = """
    Tour at 120s
      Route long
        hall     down
        nook    0/10s  nothing
        stair   0/10s  nothing
        east   60/60s  welcome (from hall), fleet
        exit    0/60s  nothing
      Route short
        hall    down
        west  30/60s  welcome (from hall)
        cafe   0/60s  nothing
        exit   0/60s  nothing

    Nothing is omitted.
    """
  expect report_on(museum_json, "-q --until 120", "5 crash hall\n") == report
}

test "a chapter does go past a screen that's too small for it" {
  museum_json = two_branches([nook, east], [Kiosk { ..west, seconds: 10 }], [welcome, fleet])
  report = """
    Tour at 120s
      Route long
        hall    down
        nook   0/10s  nothing
        east  60/60s  welcome (from hall), fleet
        exit  30/60s  welcome (from hall)
      Route short
        hall    down
        west   0/10s  nothing
        exit  30/60s  welcome (from hall)

    Nothing is omitted.
    """
  expect report_on(museum_json, "-q --until 120", "5 crash hall\n") == report
}

test "one far copy that serves every route stays single" {
  museum_json = two_branches([nook, east], [west], [welcome])
  report = """
    Tour at 120s
      Route long
        hall    down
        nook   0/10s  nothing
        east   0/60s  nothing
        exit  30/60s  welcome (from hall)
      Route short
        hall    down
        west   0/60s  nothing
        exit  30/60s  welcome (from hall)

    Nothing is omitted.
    """
  expect report_on(museum_json, "-q --until 120", "5 crash hall\n") == report
}

test "a chapter follows its prerequisite to the nearer screen" {
  museum_json = `{"kiosks": [{"name": "hall", "seconds": 90, "has": ["sound"]},`
    + `  {"name": "nook", "seconds": 90}, {"name": "east", "seconds": 90, "has": ["sound"]},`
    + `  {"name": "west", "seconds": 90, "has": ["sound"]},`
    + `  {"name": "exit", "seconds": 90, "has": ["sound"]}],`
    + `"routes": [{"name": "long", "stops": ["hall", "nook", "east", "exit"]},`
    + `  {"name": "short", "stops": ["hall", "west", "exit"]}],`
    + `"chapters": [{"name": "welcome", "seconds": 30, "at": ["hall"], "needs": ["sound"]},`
    + `  {"name": "founding", "seconds": 30, "at": ["hall"], "after": ["welcome"]},`
    + `  {"name": "fleet", "seconds": 30, "at": ["east"], "after": ["founding"]}]}`

  report = """
    Tour at 120s
      Route long
        hall    down
        nook   0/90s  nothing
        east  90/90s  welcome (from hall), founding (from hall), fleet
        exit   0/90s  nothing
      Route short
        hall    down
        west  60/90s  welcome (from hall), founding (from hall)
        exit   0/90s  nothing

    Nothing is omitted.
    """
  expect report_on(museum_json, "-q --until 120", "5 crash hall\n") == report
}

test "a tie between two places leaves the nearer ones to other chapters" {
  museum_json = `{"kiosks": [{"name": "hall", "seconds": 60, "has": ["sound"]},`
    + `  {"name": "nook", "seconds": 60}, {"name": "stage", "seconds": 60, "has": ["sound"]},`
    + `  {"name": "cafe", "seconds": 60}, {"name": "exit", "seconds": 60, "has": ["sound"]}],`
    + `"routes": [{"name": "line", "stops": ["hall", "nook", "stage", "cafe", "exit"]}],`
    + `"chapters": [{"name": "song", "seconds": 30, "at": ["stage"], "needs": ["sound"]},`
    + `  {"name": "lyrics", "seconds": 30, "at": ["stage"]}]}`

  report = """
    Tour at 120s
      Route line
        hall   30/60s  song (from stage)
        nook    0/60s  nothing
        stage    down
        cafe   30/60s  lyrics (from stage)
        exit    0/60s  nothing

    Nothing is omitted.
    """
  expect report_on(museum_json, "-q --until 120", "5 crash stage\n") == report
}

test "a chapter with two homes goes to the screen after the one that died" {
  museum_json = `{"kiosks": [{"name": "north", "seconds": 60}, {"name": "n1", "seconds": 60},`
    + `  {"name": "n2", "seconds": 60}, {"name": "n3", "seconds": 60},`
    + `  {"name": "south", "seconds": 60}, {"name": "exit", "seconds": 60}],`
    + `"routes": [{"name": "long", "stops": ["north", "n1", "n2", "n3", "exit"]},`
    + `  {"name": "short", "stops": ["south", "exit"]}],`
    + `"chapters": [{"name": "welcome", "seconds": 30, "at": ["north", "south"]}]}`

  report = """
    Tour at 120s
      Route long
        north    down
        n1     30/60s  welcome (from north, south)
        n2      0/60s  nothing
        n3      0/60s  nothing
        exit    0/60s  nothing
      Route short
        south  30/60s  welcome
        exit    0/60s  nothing

    Nothing is omitted.
    """
  expect report_on(museum_json, "-q --until 120", "5 crash north\n") == report
}

test "a chapter with two homes stays near the one that gave it up for another chapter" {
  museum_json = `{"kiosks": [{"name": "door", "seconds": 60}, {"name": "north", "seconds": 60},`
    + `  {"name": "n1", "seconds": 10}, {"name": "n2", "seconds": 60},`
    + `  {"name": "south", "seconds": 60}, {"name": "exit", "seconds": 60}],`
    + `"routes": [{"name": "long", "stops": ["door", "north", "n1", "n2", "exit"]},`
    + `  {"name": "short", "stops": ["south", "exit"]}],`
    + `"chapters": [{"name": "safety", "seconds": 60, "at": ["door"]},`
    + `  {"name": "welcome", "seconds": 30, "at": ["north", "south"]}]}`

  report = """
    Tour at 120s
      Route long
        door     down
        north  60/60s  safety (from door)
        n1      0/10s  nothing
        n2     30/60s  welcome (from north, south)
        exit    0/60s  nothing
      Route short
        south  30/60s  welcome
        exit    0/60s  nothing

    Nothing is omitted.
    """
  expect report_on(museum_json, "-q --until 120", "5 crash door\n") == report
}
