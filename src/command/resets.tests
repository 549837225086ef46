// What an attendant's reset does to a stuck screen, and doesn't do to any other.
import server/scenarios

import ../main { hall_and_dock, report_on, run_on }
import ../samples { harbor_json }
import ./timeline { timeline_of }

with scenarios

// Both screens are free, and as they were at opening.
const untouched_tour = """
  Tour at 140s
    Route main
      hall   30/60s  intro
      dock  80/120s  boats

  Nothing is omitted.
  """

test "a reset frees a stuck screen for the next line, and nothing times out later" {
  events = """
    10 visit dock ann
    20 crash dock
    21 leave dock ann
    23 restart dock
    40 visit dock bo
    40 reset dock
    40 visit dock cy
    130 leave dock cy
    """
  timeline = """
       10s  * ann began a session at dock
       20s  * dock crashed
       21s  * ann left dock, but it's down, so the session goes on
       23s  * dock restarted
       24s  dock: planned a layout with every kiosk
       24s  dock: adopted the layout with every kiosk
       40s  * bo found dock dark or in use
       40s  * dock was reset, ending ann's session
       40s  * cy began a session at dock
      130s  * cy left dock
    """
  expect report_on(hall_and_dock, "--delay 1 --until 140", events)
    == "Timeline\n{timeline}\n\n{untouched_tour}"
}

test "a reset does nothing to a kiosk that's free or down" {
  events = """
    5 reset hall
    10 visit dock ann
    20 crash dock
    21 leave dock ann
    22 reset dock
    23 restart dock
    125 reset dock
    """
  timeline = """
        5s  * resetting hall did nothing
       10s  * ann began a session at dock
       20s  * dock crashed
       21s  * ann left dock, but it's down, so the session goes on
       22s  * resetting dock did nothing
       23s  * dock restarted
       24s  dock: planned a layout with every kiosk
       24s  dock: adopted the layout with every kiosk
      120s  dock: ann's session timed out
      125s  * resetting dock did nothing
    """
  expect report_on(hall_and_dock, "--delay 1 --until 140", events)
    == "Timeline\n{timeline}\n\n{untouched_tour}"
}

test "resets take their turns among the events of a second" {
  events = """
    10 visit dock ann
    20 crash dock
    21 leave dock ann
    23 reset dock
    23 restart dock
    23 reset dock
    23 reset dock
    """
  timeline = """
      10s  * ann began a session at dock
      20s  * dock crashed
      21s  * ann left dock, but it's down, so the session goes on
      23s  * resetting dock did nothing
      23s  * dock restarted
      23s  * dock was reset, ending ann's session
      23s  * resetting dock did nothing
      24s  dock: planned a layout with every kiosk
      24s  dock: adopted the layout with every kiosk
    """
  expect report_on(hall_and_dock, "--delay 1 --until 140", events)
    == "Timeline\n{timeline}\n\n{untouched_tour}"
}

test "a screen switches once it has been reset" {
  events = """
    10 visit dock ann
    20 crash dock
    21 leave dock ann
    23 restart dock
    30 crash hall
    70 reset dock
    """
  report = """
    Tour at 90s
      Route main
        hall      down
        dock  110/120s  intro (from hall), boats

    Nothing is omitted.
    """
  expect report_on(hall_and_dock, "-q --until 90", events) == report
}

test "the next walker has their turn in the second of a reset" {
  events = "0 walk sea ann\n5 walk town bo\n120 crash quay\n123 restart quay\n215 reset quay\n"
  report = """
    Tour at 700s
      Route sea
        lobby        90/120s  welcome, old-maps
        quay        110/120s  founding, herring
        boathouse   105/150s  fleet, shanties
        lighthouse   70/120s  storm
        exit         70/100s  rebuilding, credits
      Route town
        lobby        90/120s  welcome, old-maps
        quay        110/120s  founding, herring
        market      100/120s  auction, recipes
        lighthouse   70/120s  storm
        exit         70/100s  rebuilding, credits

    Nothing is omitted.

    Walkers
      ann on sea, 0s to 435s, waited 0s
        lobby: welcome, old-maps
        quay: nothing; cut short
        boathouse: recap of herring, fleet, shanties
        lighthouse: storm
        exit: rebuilding, credits
        Missed founding
      bo on town, 5s to 625s, waited 100s
        lobby: welcome, old-maps
        quay: founding, herring
        market: auction, recipes
        lighthouse: storm
        exit: rebuilding, credits
      Of 2 who finished, 1 missed a required chapter.
    """
  expect report_on(harbor_json, "-q --until 700", events) == report
}

test "a reset takes nothing from someone who's still at the screen" {
  stuck = "0 visit lobby ann\n1 crash lobby\n1 leave lobby ann\n1 restart lobby\n"
  events = each(
    "100 walk sea ann\n101 walk sea bo",
    "50 walk sea ann",  // Her showing ends in the second of the reset.
    "100 visit lobby ann",
    "100 visit lobby ann\n110 crash lobby\n111 leave lobby bo\n113 restart lobby",
    // The screen was stuck before, with a session of the same name.
    "{stuck}100 reset lobby\n100 visit lobby ann",
    "{stuck}100 leave lobby ann\n100 visit lobby ann",
    "{stuck}120 visit lobby ann",
  )

  line = "  140s  * resetting lobby did nothing\n"
  output = run_on(harbor_json, "--until 300", "{events}\n140 reset lobby").stdout
  expect output.contains(line)
  expect output.replace(line, "") == run_on(harbor_json, "--until 300", events).stdout
}

test "a visit on a later line than a reset goes ahead of the queue" {
  events = "0 walk sea ann\n5 crash lobby\n5 restart lobby\n6 walk sea bo\n7 walk sea cy\n"
    + "40 reset lobby\n40 visit lobby zed\n50 leave lobby zed"
  expect timeline_of("--until 140", events)
      .filter(line => line.contains("lobby") and not line.contains("layout"))[4..]
    == [
      "40s  * lobby was reset, ending ann's session",
      "40s  * zed began a session at lobby",
      "50s  * zed left lobby",
      "50s  * bo began a session at lobby",
      "140s  * bo left lobby",
      "140s  * cy began a session at lobby",
    ]
}

test "a reset doesn't offer chapters whose prerequisites the kiosk can't vouch for" {
  events = "10 visit quay ann\n20 crash quay\n21 leave quay ann\n"
    + "60 restart quay\n60 reset quay\n60 visit quay bo"
  expect timeline_of("--until 60", events).last_items(3) == [
    "60s  * quay was reset, ending ann's session",
    "60s  quay: now playing nothing",
    "60s  * bo found quay dark or in use",
  ]
}
