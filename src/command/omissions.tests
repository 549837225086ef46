// How the report explains each chapter that a route has lost.
import server/scenarios

import ../main { below, hall_and_dock, report_on, run_on }
import ../samples { harbor_json }

with scenarios

// Whether the omissions at this second include this line.
fn says(events: Str, until: Int, line: Str) -> Bool {
  report = run_on(harbor_json, "--quiet --until {until}", events).stdout
  report.contains("\n    {line}\n")
}

test "each cause of an omission is put into its own words" {
  no_sound = "0 crash quay\n0 crash boathouse\n0 crash market\n0 crash lighthouse"
  no_content = "The archive is out of reach, and no kiosk in reach has its content."
  split = "The network is split, and no group of kiosks can fit it in by itself."
  expect says(no_sound, 60, "No working kiosk on the way can play it.")
  expect says("0 crash archive\n0 crash exit", 60, no_content)
  expect says("0 cut lighthouse exit archive", 60, split)
  expect says("0 crash exit", 5, "The kiosks are still rearranging.")
}

test "what each kiosk is waiting for is put into its own words" {
  restart = "0 crash exit\n1 crash lighthouse\n20 restart lighthouse"
  comparing = "waiting for the other kiosks to agree on what's down"
  promises = "- lobby: will play it once its prerequisites are in place and there's room"
  expect says("0 crash exit", 13, "- lobby, quay, boathouse, market, lighthouse: {comparing}")
  expect says("0 crash exit", 15, "- lighthouse: fetching content")
  expect says(
    "0 crash exit",
    15,
    "- lobby, quay, boathouse, market: expecting lighthouse to play it",
  )
  expect says(
    "0 crash exit\n14 crash lobby",
    22,
    "- lighthouse: ready, and waiting for the other kiosks",
  )
  expect says(restart, 25, "- lighthouse: restarted, and still listening for the others")
  expect says("0 crash quay", 21, promises)
  expect says(
    "0 cut lighthouse exit archive",
    60,
    "- lobby, quay, boathouse, market: can't get its content",
  )
}

test "--until shows a tour that's still changing" {
  run = run_on(harbor_json, "--until 60", "0 crash exit\n1 visit lighthouse ada")
  expect run.stdout.contains("Tour at 60s (the kiosks haven't settled)\n")
  expect run.stdout.contains("70/120s  storm [in use by ada]\n")
  expect run.stdout.contains("lighthouse: will play it once ada's session ends\n")
}

test "a chapter that's waiting for a visitor to leave is omitted for now" {
  events = "5 crash hall\n10 visit dock ann\n"
  report = """
    Tour at 60s (the kiosks haven't settled)
      Route main
        hall     down
        dock  80/120s  boats [in use by ann]

    Omitted
      intro (REQUIRED, importance 0, 30s) from main
        The kiosks are still rearranging.
        - hall: down
        - dock: will play it once ann's session ends
    """
  expect report_on(hall_and_dock, "-q --until 60", events, exit_code: 1) == report
}

test "a chapter whose content is out of reach has no lines about the kiosks" {
  events = "5 crash archive\n5 crash hall\n"
  report = """
    Tour at 120s
      Route main
        hall     down
        dock  80/120s  boats

    Omitted
      intro (REQUIRED, importance 0, 30s) from main
        The archive is out of reach, and no kiosk in reach has its content.
    """
  expect report_on(hall_and_dock, "-q --until 120", events, exit_code: 1) == report
}

fn omitted_after(events: Str) -> Text {
  below("Omitted", report_on(harbor_json, "--quiet", events))
}

test "a screen that flickers before it dies again doesn't change the explanations" {
  omitted = omitted_after("0 crash exit\n60 restart exit\n62 crash exit")
  expect omitted.starts_with("  credits") and omitted == omitted_after("0 crash exit")
}

test "a chapter that's longer than a kiosk allows is told from a full kiosk" {
  museum_json = `{"kiosks": [{"name": "a", "seconds": 60}, {"name": "b", "seconds": 59},`
    + `  {"name": "c", "seconds": 60}],`
    + `"routes": [{"name": "line", "stops": ["a", "b", "c"]}],`
    + `"chapters": [{"name": "first", "seconds": 60, "at": ["a"]},`
    + `  {"name": "second", "seconds": 60, "at": ["c"]}]}`

  run = run_on(museum_json, "--quiet", "0 crash c")
  expect run.stdout.ends_with("    - a: too full\n    - b: too long for it\n    - c: down\n")
}

test "a kiosk that's too full also says what more seconds wouldn't mend" {
  omitted = """
      old-maps (optional, importance 2, 50s) from sea, town
        No layout has a place for it beside the chapters that rank higher.
        - lobby: too full
        - quay: too full; if it were here, route sea reaches founding before old-maps
        - boathouse: no touch; if it were here, route sea reaches founding before old-maps
        - market, lighthouse: down
        - exit: no touch; too full; if it were here, route sea reaches founding before old-maps
      fleet (REQUIRED, importance 6, 60s) from sea
        No layout has a place for it beside the chapters that rank higher.
        - lobby: too full; if it were here, route sea reaches fleet without herring before it
        - quay: too full
        - boathouse: if it were here, route sea reaches storm before fleet
        - lighthouse: down
        - exit: too full; if it were here, route sea reaches storm before fleet
      shanties (optional, importance 3, 45s) from sea
        It comes after fleet, which is omitted.
      auction (REQUIRED, importance 6, 60s) from town
        No layout has a place for it beside the chapters that rank higher.
        - lobby: too full; if it were here, route sea reaches auction without herring before it
        - quay: too full
        - market, lighthouse: down
        - exit: no touch; too full; if it were here, route town reaches storm before auction
      recipes (optional, importance 1, 40s) from town
        No layout has a place for it beside the chapters that rank higher.
        - lobby: too full; if it were here, route town reaches recipes before herring
        - quay: too full
        - market, lighthouse: down
        - exit: too full; if it were here, route town reaches storm before recipes
    """
  report =
    report_on(harbor_json, "-q --until 120", "5 crash market\n5 crash lighthouse\n", exit_code: 1)
  expect below("Omitted", report) == omitted
}

test "a kiosk names all that it lacks, and given that, it plays the chapter" {
  museum_json = `{"kiosks": [{"name": "hall", "seconds": 60},`
    + `  {"name": "stage", "seconds": 60, "has": ["sound", "touch"]},`
    + `  {"name": "nook", "seconds": 20, "has": ["touch"]}, {"name": "exit", "seconds": 60}],`
    + `"routes": [{"name": "line", "stops": ["hall", "stage", "nook", "exit"]}],`
    + `"chapters": [{"name": "welcome", "seconds": 40, "at": ["hall"]},`
    + `  {"name": "organ", "seconds": 30, "at": ["stage"], "needs": ["touch", "sound"]}]}`
  needing_twice = museum_json.replace(`["touch", "sound"]`, `["touch", "sound", "touch"]`)
  mended =
    museum_json.replace(`"hall", "seconds": 60`, `"hall", "seconds": 70, "has": ["sound", "touch"]`)

  omitted = """
      organ (REQUIRED, importance 0, 30s) from line
        No working kiosk on the way can play it.
        - hall: no touch; no sound; too full
        - stage: down
        - nook: no sound; too long for it
        - exit: no touch; no sound
    """
  mended_report = """
    Tour at 120s
      Route line
        hall   70/70s  welcome, organ (from stage)
        stage    down
        nook    0/20s  nothing
        exit    0/60s  nothing

    Nothing is omitted.
    """
  for lacking in [museum_json, needing_twice] {
    report = report_on(lacking, "-q --until 120", "5 crash stage\n", exit_code: 1)
    expect below("Omitted", report) == omitted
  }

  expect report_on(mended, "-q --until 120", "5 crash stage\n") == mended_report
}

test "broken order names the chapter's neighbor, after any missing prerequisite" {
  museum_json = `{"kiosks": [{"name": "a", "seconds": 30}, {"name": "b", "seconds": 30},`
    + `  {"name": "c", "seconds": 30}, {"name": "d", "seconds": 30}, {"name": "e", "seconds": 30},`
    + `  {"name": "f", "seconds": 30}, {"name": "g", "seconds": 30}],`
    + `"routes": [{"name": "line", "stops": ["a", "b", "c", "d", "e", "f", "g"]}],`
    + `"chapters": [{"name": "one", "seconds": 30, "at": ["a"]},`
    + `  {"name": "two", "seconds": 30, "at": ["b"]}, {"name": "three", "seconds": 30, "at": ["c"]},`
    + `  {"name": "four", "seconds": 30, "at": ["d"]},`
    + `  {"name": "aside", "seconds": 30, "at": ["e"], "optional": true, "after": ["two"]},`
    + `  {"name": "five", "seconds": 30, "at": ["f"]}, {"name": "six", "seconds": 30, "at": ["g"]}]}`

  omitted = """
      aside (optional, importance 0, 30s) from line
        No layout has a place for it beside the chapters that rank higher.
        - a: too full; if it were here, route line reaches aside without two before it
        - b, c: too full; if it were here, route line reaches aside before four
        - d, f: too full
        - e: down
        - g: too full; if it were here, route line reaches five before aside
    """
  report = report_on(museum_json, "-q --until 120", "5 crash e\n")
  expect below("Omitted", report) == omitted
}

test "kiosks that are all too early share a line" {
  museum_json = `{"kiosks": [{"name": "a", "seconds": 30}, {"name": "b", "seconds": 30},`
    + `  {"name": "c", "seconds": 30}, {"name": "d", "seconds": 30}, {"name": "e", "seconds": 30}],`
    + `"routes": [{"name": "line", "stops": ["a", "b", "c", "d", "e"]}],`
    + `"chapters": [{"name": "one", "seconds": 30, "at": ["a"]},`
    + `  {"name": "two", "seconds": 30, "at": ["b"]}, {"name": "three", "seconds": 30, "at": ["c"]},`
    + `  {"name": "four", "seconds": 30, "at": ["d"]},`
    + `  {"name": "aside", "seconds": 30, "at": ["e"], "optional": true}]}`

  omitted = """
      aside (optional, importance 0, 30s) from line
        No layout has a place for it beside the chapters that rank higher.
        - a, b, c: too full; if it were here, route line reaches aside before four
        - d: too full
        - e: down
    """
  report = report_on(museum_json, "-q --until 120", "5 crash e\n")
  expect below("Omitted", report) == omitted
}

// Routes a and b can't both keep the welcome once the hall and the door are out of reach. The
// chapter `top` needs this equipment, which only the door and the east have.
fn shared_hall(equipment: Str = "[]") -> Text {
  museum_json = `{"kiosks": [{"name": "hall", "seconds": 60},`
    + `  {"name": "door", "seconds": 60, "has": EQUIPMENT},`
    + `  {"name": "east", "seconds": 60, "has": EQUIPMENT}, {"name": "west", "seconds": 60}],`
    + `"routes": [{"name": "a", "stops": ["hall", "east"]}, {"name": "b", "stops": ["hall", "west"]},`
    + `  {"name": "c", "stops": ["door", "east", "west"]}],`
    + `"chapters": [{"name": "top", "seconds": 60, "importance": 9, "at": ["door"], "needs": EQUIPMENT},`
    + `  {"name": "welcome", "seconds": 60, "at": ["hall"]}]}`

  museum_json.replace("EQUIPMENT", equipment)
}

test "a route that lost a chapter to one that's listed earlier is told so" {
  ending = ", while routes listed earlier keep it."
  omitted = """
      welcome (REQUIRED, importance 0, 60s) from b
        No layout has a place for it beside the chapters that rank higher{ending}
        - hall: down
        - west: too full
    """
  report = report_on(shared_hall(), "-q --until 120", "5 crash hall\n5 crash door\n", exit_code: 1)
  expect below("Omitted", report) == omitted
}

test "a route that lost a chapter to one that's listed later is told nothing of other routes" {
  // With `top` in the east, only the west has room for the welcome.
  museum_json = shared_hall(equipment: `["sound"]`)
  omitted = """
      welcome (REQUIRED, importance 0, 60s) from a
        No layout has a place for it beside the chapters that rank higher.
        - hall: down
        - east: too full
    """
  report = report_on(museum_json, "-q --until 120", "5 crash hall\n5 crash door\n", exit_code: 1)
  expect below("Omitted", report) == omitted
}

test "in a split network, a route is told that it lost a chapter to one that's listed earlier" {
  ending = ", while routes listed earlier keep it."
  report = """
    Tour at 120s
      Route a
        hall    down
        east  60/60s  welcome (from hall)
      Route b
        hall    down
        west  60/60s  top (from door)
      Route c
        door  60/60s  top
        east  60/60s  welcome (from hall)
        west  60/60s  top (from door)

    Omitted
      welcome (REQUIRED, importance 0, 60s) from b
        The network is split, and no group of kiosks can fit it in by itself{ending}
        - hall: down
        - west: too full
    """
  expect report_on(shared_hall(), "-q --until 120", "5 crash hall\n5 cut door\n", exit_code: 1)
    == report
}
