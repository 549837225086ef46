// What the timeline says of each event, and of what the kiosks did about it.
import server/scenarios

import ../main { hall_and_dock, report_on, run_on }
import ../samples { harbor_json }

with scenarios

test "the timeline follows a chapter to another kiosk, past a visitor, and home again" {
  events = "5 crash hall\n10 visit dock ann\n40 leave dock ann\n60 restart hall\n"
  report = """
    Timeline
       5s  * hall crashed
      10s  * ann began a session at dock
      11s  dock: planned a layout without hall
      13s  dock: fetched intro
      13s  dock: adopted the layout without hall
      40s  * ann left dock
      40s  dock: now playing intro, boats
      60s  * hall restarted
      60s  hall: now playing nothing
      62s  hall, dock: planned a layout with every kiosk
      63s  hall, dock: adopted the layout with every kiosk
      63s  hall: now playing intro
      68s  dock: now playing boats

    Tour at 100s
      Route main
        hall   30/60s  intro
        dock  80/120s  boats

    Nothing is omitted.
    """
  expect report_on(hall_and_dock, "--delay 1 --until 100", events) == report
}

test "the timeline has a line for each change to the network and the archive" {
  events = """
    1 restart dock
    2 leave dock bo
    3 cut dock
    4 heal
    5 loss 100
    6 loss 0
    7 crash archive
    8 crash archive
    9 restart archive
    """
  report = """
    Timeline
      1s  * dock was already running
      2s  * bo had no session to end at dock
      3s  * the network cut off dock
      4s  * the network healed
      5s  * the network now loses 100% of messages
      6s  * the network now loses 0% of messages
      7s  * archive crashed
      8s  * archive was already down
      9s  * archive restarted

    Tour at 30s
      Route main
        hall   30/60s  intro
        dock  80/120s  boats

    Nothing is omitted.
    """
  expect report_on(hall_and_dock, "--delay 1 --until 30", events) == report
}

test "the timeline follows a split, a restart and a timeout" {
  events = "0 cut exit\n0 visit lobby ada\n50 heal\n60 crash quay\n130 restart quay"
  report = run_on(harbor_json, "--silence 20 --idle 5", events).stdout
  expect report.contains("  0s  * the network cut off exit\n")
  expect report.contains(" 21s  exit: planned a layout without lobby, quay, boathouse, market, ")
  expect report.contains(" 50s  * the network healed\n")
  expect report.contains(" 95s  lobby: ada's session timed out\n")
  expect report.contains("130s  * quay restarted\n")
  expect report.ends_with("Nothing is omitted.\n")
}

test "events that change nothing are reported as such" {
  events = "1 restart quay\n1 visit quay ada\n1 visit quay bo\n1 leave quay bo\n"
    + "1 crash archive\n1 crash archive"
  expect run_on(harbor_json, "", events).stdout.lines()[1..7] == [
    "  1s  * quay was already running",
    "  1s  * ada began a session at quay",
    "  1s  * bo found quay dark or in use",
    "  1s  * bo had no session to end at quay",
    "  1s  * archive crashed",
    "  1s  * archive was already down",
  ]
}

test "a visitor who leaves a dead screen isn't said to have had no session" {
  events = "1 visit quay ada\n2 crash quay\n3 leave quay ada\n3 leave quay bo"
  expect run_on(harbor_json, "", events).stdout.lines()[3..5] == [
    "   3s  * ada left quay, but it's down, so the session goes on",
    "   3s  * bo had no session to end at quay",
  ]
}

// The lines of the harbor's timeline, without their indentation.
pub fn timeline_of(options: Str, events: Str) -> List<Text> {
  timeline = run_on(harbor_json, options, events).stdout.cut_text("\n\n").0
  timeline.lines()[1..].map(line => copy line.trim())
}

test "the timeline shows walkers' sessions like any visitor's" {
  expect timeline_of("--until 100 --stride 7", "0 walk sea ann\n1 walk town bo") == [
    "0s  * ann began a session at lobby",
    "90s  * ann left lobby",
    "90s  * bo began a session at lobby",
    "97s  * ann began a session at quay",
  ]

  expect timeline_of("--until 90 --idle 0", "0 walk sea ann")
    == ["0s  * ann began a session at lobby", "90s  lobby: ann's session timed out"]
}

test "a walker's session lingers after a crash, even if the kiosk restarts at once" {
  flicker = "5 crash lobby\n5 restart lobby\n"
  events = "0 walk sea ann\n" + each("{flicker}5 walk sea bo", "5 walk sea bo\n{flicker}")
  expect timeline_of("--until 120", events)
      .filter(line => line.contains("lobby") and not line.contains("layout"))
    == [
      "0s  * ann began a session at lobby",
      "5s  * lobby crashed",
      "5s  * ann left lobby, but it's down, so the session goes on",
      "5s  * lobby restarted",
      "120s  lobby: ann's session timed out",
      "120s  * bo began a session at lobby",
    ]
}
