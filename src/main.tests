// These tests run the real main on a simulated machine.
import server/scenarios { CommandResult, run_command, write_file }

import ./samples { harbor_json }

fn with_tool(scene: fn()) {
  scenarios.run(main, autostart: false, () => {
    write_file("harbor.json", harbor_json)
    scene()
  })
}

// Runs the command on this museum, with the events on its standard input.
pub fn run_on(museum_json: [u8], options: Str, events: Str) -> CommandResult {
  var result = CommandResult {}
  scenarios.run(main, autostart: false, files: [("museum.json", museum_json)], () => {
    result = run_command("museum.json - {options}", input: events)
  })

  result
}

// All that the run prints but its last newline. It has to exit with this code, and not complain.
pub fn report_on(museum_json: [u8], options: Str, events: Str, exit_code: Int = 0) -> Text {
  run = run_on(museum_json, options, events)
  expect run.exit_code == exit_code and run.stderr == "" and run.stdout.ends_with("\n")
  run.stdout.trim_suffix("\n")
}

// The rest of the report, below a heading such as "Omitted".
pub fn below(heading: Str, report: Str) -> Text {
  report.cut_text("\n\n{heading}\n").1 else panic("the report has no heading {heading}")
}

const bad_day: [u8] = embed "../examples/bad-day.txt"

const bad_day_report: [u8] = embed "../examples/bad-day.out"

test "the example prints its timeline, tour and omissions" with scenarios {
  with_tool(() => {
    write_file("bad-day.txt", bad_day)
    expect run_command("harbor.json bad-day.txt")
      == CommandResult { stdout: bad_day_report.utf8_lossy() }
  })
}

test "with no script, shows the opening tour" with scenarios {
  with_tool(() => {
    run = run_command("harbor.json")
    expect run.exit_code == 0 and run.stdout.starts_with("Tour at 0s\n")
    expect run.stdout.contains("  quay        110/120s  founding, herring\n")
    expect run.stdout.ends_with("\nNothing is omitted.\n")
  })
}

test "losing a required chapter exits with 1" with scenarios {
  with_tool(() => {
    run = run_command("harbor.json - --quiet", input: "0 crash lighthouse\n0 crash market")
    expect run.exit_code == 1 and run.stdout.starts_with("Tour at")
    expect run.stdout.contains("fleet (REQUIRED, importance 6, 60s) from sea\n")
    expect run.stdout.contains("boathouse: if it were here, route sea reaches storm before fleet\n")
    expect run.stdout.contains("It comes after fleet, which is omitted.\n")
  })
}

test "a run doesn't end while the kiosks are changing their plans" with scenarios {
  // The archive is up for just long enough to send what the dead exit played.
  events = "0 crash archive\n0 crash exit\n60 restart archive\n64 crash archive"
  with_tool(() => {
    run = run_command("harbor.json - --quiet", input: events)
    expect run.exit_code == 0 and run.stdout.contains("storm, rebuilding (from exit)\n")
  })
}

test "a slow network gets a longer silence limit" with scenarios {
  with_tool(() => {
    run = run_command("harbor.json - --delay 20", input: "0 crash quay")
    expect run.exit_code == 0 and not run.stdout.contains("haven't settled")
  })
}

test "events that change nothing are reported as such" with scenarios {
  events = "1 restart quay\n1 visit quay ada\n1 visit quay bo\n1 leave quay bo\n"
    + "1 crash archive\n1 crash archive"
  with_tool(() => {
    expect run_command("harbor.json -", input: events).stdout.lines()[1..7] == [
      "  1s  * quay was already running",
      "  1s  * ada began a session at quay",
      "  1s  * bo found quay dark or in use",
      "  1s  * bo had no session to end at quay",
      "  1s  * archive crashed",
      "  1s  * archive was already down",
    ]
  })
}

test "a visitor who leaves a dead screen isn't said to have had no session" with scenarios {
  events = "1 visit quay ada\n2 crash quay\n3 leave quay ada\n3 leave quay bo"
  with_tool(() => {
    expect run_command("harbor.json -", input: events).stdout.lines()[3..5] == [
      "   3s  * ada left quay, but it's down, so the session goes on",
      "   3s  * bo had no session to end at quay",
    ]
  })
}

test "the timeline follows a split, a restart and a timeout" with scenarios {
  events = "0 cut exit\n0 visit lobby ada\n50 heal\n60 crash quay\n130 restart quay"
  with_tool(() => {
    report = run_command("harbor.json - --silence 20 --idle 5", input: events).stdout
    expect report.contains("  0s  * the network cut off exit\n")
    expect report.contains(" 21s  exit: planned a layout without lobby, quay, boathouse, market, ")
    expect report.contains(" 50s  * the network healed\n")
    expect report.contains(" 95s  lobby: ada's session timed out\n")
    expect report.contains("130s  * quay restarted\n")
    expect report.ends_with("Nothing is omitted.\n")
  })
}

test "a mistake in the script is reported with its line" with scenarios {
  with_tool(() => {
    expect run_command("harbor.json -", input: "\n5 crash attic") == CommandResult {
      exit_code: 2,
      stderr: "reshuffle: -: line 2: there's no kiosk named attic\n",
    }
  })
}

test "a museum that can't be read is reported" with scenarios {
  with_tool(() => {
    expect run_command("x")
      == CommandResult { exit_code: 2, stderr: "reshuffle: \"x\": no such file or folder\n" }
    write_file("bad.json", harbor_json.replace(`["welcome"]`, `["storm"]`))
    expect run_command("bad.json") == CommandResult {
      exit_code: 2,
      stderr: "reshuffle: bad.json: chapter founding must be listed after storm\n",
    }
  })
}

fn complaint_after_edit(before: Str, after: Str) -> Text {
  write_file("bad.json", harbor_json.replace(before, after))
  run = run_command("bad.json")
  expect run.exit_code == 2
  run.stderr.trim_prefix("reshuffle: bad.json: at opening, ").trim()
}

test "an opening layout that breaks a rule is refused" with scenarios {
  with_tool(() => {
    expect complaint_after_edit(`"seconds": 100`, `"seconds": 69`) == "exit holds more than its 69s"
    expect complaint_after_edit(`["lighthouse"]`, `["exit"]`)
      == "storm needs sound, which exit lacks"
    expect complaint_after_edit(`["storm"]`, `["fleet"]`)
      == "route town reaches rebuilding without fleet before it"
    expect complaint_after_edit(`true, "at": ["exit"]`, `true, "at": ["lobby"]`)
      == "route sea reaches credits before founding"
  })
}

test "a route that joins after a prerequisite is refused by name" with scenarios {
  museum_json = `{"kiosks": [{"name": "hall", "seconds": 60}, {"name": "dock", "seconds": 120}],`
    + `"routes": [{"name": "main", "stops": ["hall", "dock"]}, {"name": "side", "stops": ["dock"]}],`
    + `"chapters": [{"name": "intro", "seconds": 30, "at": ["hall"]},`
    + `  {"name": "boats", "seconds": 80, "at": ["dock"], "after": ["intro"]}]}`

  expect run_on(museum_json, "-q", "") == CommandResult {
    exit_code: 2,
    stderr: "reshuffle: museum.json: at opening, route side reaches boats without intro before it\n",
  }
}

test "a bad option exits with 2" with scenarios {
  with_tool(() => {
    expect run_command("harbor.json --loss 101")
      == CommandResult { exit_code: 2, stderr: "reshuffle: --loss must be 0 to 100 (see --help)\n" }
  })
}

// The timeline's lines, without their indentation.
fn timeline_of(arguments: Str, events: Str) -> List<Text> {
  timeline = run_command(arguments, input: events).stdout.cut_text("\n\n").0
  timeline.lines()[1..].map(line => copy line.trim())
}

test "the timeline shows walkers' sessions like any visitor's" with scenarios {
  with_tool(() => {
    expect timeline_of("harbor.json - --until 100 --stride 7", "0 walk sea ann\n1 walk town bo")
      == [
        "0s  * ann began a session at lobby",
        "90s  * ann left lobby",
        "90s  * bo began a session at lobby",
        "97s  * ann began a session at quay",
      ]

    expect timeline_of("harbor.json - --until 90 --idle 0", "0 walk sea ann")
      == ["0s  * ann began a session at lobby", "90s  lobby: ann's session timed out"]
  })
}

test "a walker's session lingers after a crash, even if the kiosk restarts at once" with scenarios {
  flicker = "5 crash lobby\n5 restart lobby\n"
  events = "0 walk sea ann\n" + each("{flicker}5 walk sea bo", "5 walk sea bo\n{flicker}")
  with_tool(() => {
    expect timeline_of("harbor.json - --until 120", events)
        .filter(line => line.contains("lobby") and not line.contains("layout"))
      == [
        "0s  * ann began a session at lobby",
        "5s  * lobby crashed",
        "5s  * ann left lobby, but it's down, so the session goes on",
        "5s  * lobby restarted",
        "120s  lobby: ann's session timed out",
        "120s  * bo began a session at lobby",
      ]
  })
}

test "a stride takes at least a second" with scenarios {
  with_tool(() => {
    run = run_command("harbor.json --stride 0")
    expect run.exit_code == 2 and run.stderr.contains("--stride must be")
  })
}

// The run succeeds, and prints just this report.
fn expect_report(museum_json: [u8], options: Str, events: Str, report: Str) {
  write_file("museum.json", museum_json)
  expect run_command("museum.json - -q {options}".trim(), input: events)
    == CommandResult { stdout: "{report}\n" }
}

test "a walker's name in another line, an unknown route and a long recap are refused"
    with scenarios {
  with_tool(() => {
    expect run_command("harbor.json -", input: "0 walk sea annika\n10 leave lobby annika\n")
      == CommandResult {
        exit_code: 2,
        stderr: "reshuffle: -: line 2: the walker annika is named in another line\n",
      }

    expect run_command("harbor.json -", input: "0 walk moon ann") == CommandResult {
      exit_code: 2,
      stderr: "reshuffle: -: line 1: there's no route named moon\n",
    }

    write_file("bad.json", harbor_json.replace(`"recap": 10`, `"recap": 41`))
    expect run_command("bad.json") == CommandResult {
      exit_code: 2,
      stderr: "reshuffle: bad.json: chapter welcome has a recap that's longer than its 40s\n",
    }
  })
}

pub const hall_and_dock =
  `{"kiosks": [{"name": "hall", "seconds": 60}, {"name": "dock", "seconds": 120}],`
    + `"routes": [{"name": "main", "stops": ["hall", "dock"]}],`
    + `"chapters": [{"name": "intro", "seconds": 30, "at": ["hall"]},`
    + `  {"name": "boats", "seconds": 80, "at": ["dock"]}]}`

// The run prints just this timeline, and ends with both screens free and as they were at opening.
fn expect_dock_timeline(events: Str, timeline: Str) {
  tour = """
    Tour at 140s
      Route main
        hall   30/60s  intro
        dock  80/120s  boats

    Nothing is omitted.
    """
  write_file("museum.json", hall_and_dock)
  expect run_command("museum.json - --delay 1 --until 140", input: events)
    == CommandResult { stdout: "Timeline\n{timeline}\n\n{tour}\n" }
}

test "a reset frees a stuck screen for the next line, and nothing times out later" with scenarios {
  events = """
    10 visit dock ann
    20 crash dock
    21 leave dock ann
    23 restart dock
    40 visit dock bo
    40 reset dock
    40 visit dock cy
    130 leave dock cy
    """
  timeline = """
       10s  * ann began a session at dock
       20s  * dock crashed
       21s  * ann left dock, but it's down, so the session goes on
       23s  * dock restarted
       24s  dock: planned a layout with every kiosk
       24s  dock: adopted the layout with every kiosk
       40s  * bo found dock dark or in use
       40s  * dock was reset, ending ann's session
       40s  * cy began a session at dock
      130s  * cy left dock
    """
  with_tool(() => expect_dock_timeline(events, timeline))
}

test "a reset does nothing to a kiosk that's free or down" with scenarios {
  events = """
    5 reset hall
    10 visit dock ann
    20 crash dock
    21 leave dock ann
    22 reset dock
    23 restart dock
    125 reset dock
    """
  timeline = """
        5s  * resetting hall did nothing
       10s  * ann began a session at dock
       20s  * dock crashed
       21s  * ann left dock, but it's down, so the session goes on
       22s  * resetting dock did nothing
       23s  * dock restarted
       24s  dock: planned a layout with every kiosk
       24s  dock: adopted the layout with every kiosk
      120s  dock: ann's session timed out
      125s  * resetting dock did nothing
    """
  with_tool(() => expect_dock_timeline(events, timeline))
}

test "resets take their turns among the events of a second" with scenarios {
  events = """
    10 visit dock ann
    20 crash dock
    21 leave dock ann
    23 reset dock
    23 restart dock
    23 reset dock
    23 reset dock
    """
  timeline = """
      10s  * ann began a session at dock
      20s  * dock crashed
      21s  * ann left dock, but it's down, so the session goes on
      23s  * resetting dock did nothing
      23s  * dock restarted
      23s  * dock was reset, ending ann's session
      23s  * resetting dock did nothing
      24s  dock: planned a layout with every kiosk
      24s  dock: adopted the layout with every kiosk
    """
  with_tool(() => expect_dock_timeline(events, timeline))
}

test "a screen switches once it has been reset" with scenarios {
  events = """
    10 visit dock ann
    20 crash dock
    21 leave dock ann
    23 restart dock
    30 crash hall
    70 reset dock
    """
  report = """
    Tour at 90s
      Route main
        hall      down
        dock  110/120s  intro (from hall), boats

    Nothing is omitted.
    """
  with_tool(() => expect_report(hall_and_dock, "--until 90", events, report))
}

test "the next walker has their turn in the second of a reset" with scenarios {
  events = "0 walk sea ann\n5 walk town bo\n120 crash quay\n123 restart quay\n215 reset quay\n"
  report = """
    Tour at 700s
      Route sea
        lobby        90/120s  welcome, old-maps
        quay        110/120s  founding, herring
        boathouse   105/150s  fleet, shanties
        lighthouse   70/120s  storm
        exit         70/100s  rebuilding, credits
      Route town
        lobby        90/120s  welcome, old-maps
        quay        110/120s  founding, herring
        market      100/120s  auction, recipes
        lighthouse   70/120s  storm
        exit         70/100s  rebuilding, credits

    Nothing is omitted.

    Walkers
      ann on sea, 0s to 435s, waited 0s
        lobby: welcome, old-maps
        quay: nothing; cut short
        boathouse: recap of herring, fleet, shanties
        lighthouse: storm
        exit: rebuilding, credits
        Missed founding
      bo on town, 5s to 625s, waited 100s
        lobby: welcome, old-maps
        quay: founding, herring
        market: auction, recipes
        lighthouse: storm
        exit: rebuilding, credits
      Of 2 who finished, 1 missed a required chapter.
    """
  with_tool(() => expect_report(harbor_json, "--until 700", events, report))
}

test "only a kiosk can be reset" with scenarios {
  name = each("cellar", "archive")
  with_tool(() => {
    write_file("museum.json", hall_and_dock)
    expect run_command("museum.json - -q", input: "5 reset {name}\n") == CommandResult {
      exit_code: 2,
      stderr: "reshuffle: -: line 1: there's no kiosk named {name}\n",
    }
  })
}

test "a reset takes nothing from someone who's still at the screen" with scenarios {
  stuck = "0 visit lobby ann\n1 crash lobby\n1 leave lobby ann\n1 restart lobby\n"
  events = each(
    "100 walk sea ann\n101 walk sea bo",
    "50 walk sea ann",  // Her showing ends in the second of the reset.
    "100 visit lobby ann",
    "100 visit lobby ann\n110 crash lobby\n111 leave lobby bo\n113 restart lobby",
    // The screen was stuck before, with a session of the same name.
    "{stuck}100 reset lobby\n100 visit lobby ann",
    "{stuck}100 leave lobby ann\n100 visit lobby ann",
    "{stuck}120 visit lobby ann",
  )

  with_tool(() => {
    line = "  140s  * resetting lobby did nothing\n"
    output = run_command("harbor.json - --until 300", input: "{events}\n140 reset lobby").stdout
    expect output.contains(line)
    expect output.replace(line, "")
      == run_command("harbor.json - --until 300", input: events).stdout
  })
}

test "a visit on a later line than a reset goes ahead of the queue" with scenarios {
  events = "0 walk sea ann\n5 crash lobby\n5 restart lobby\n6 walk sea bo\n7 walk sea cy\n"
    + "40 reset lobby\n40 visit lobby zed\n50 leave lobby zed"
  with_tool(() => {
    expect timeline_of("harbor.json - --until 140", events)
        .filter(line => line.contains("lobby") and not line.contains("layout"))[4..]
      == [
        "40s  * lobby was reset, ending ann's session",
        "40s  * zed began a session at lobby",
        "50s  * zed left lobby",
        "50s  * bo began a session at lobby",
        "140s  * bo left lobby",
        "140s  * cy began a session at lobby",
      ]
  })
}

test "a reset doesn't offer chapters whose prerequisites the kiosk can't vouch for" with scenarios {
  events = "10 visit quay ann\n20 crash quay\n21 leave quay ann\n"
    + "60 restart quay\n60 reset quay\n60 visit quay bo"
  with_tool(() => {
    expect timeline_of("harbor.json - --until 60", events).last_items(3) == [
      "60s  * quay was reset, ending ann's session",
      "60s  quay: now playing nothing",
      "60s  * bo found quay dark or in use",
    ]
  })
}

fn first_line_of(options: Str, events: Str) -> Text {
  run_command("harbor.json - -q {options}".trim(), input: events).stdout.lines()[0]
}

test "a bad network doesn't get an all-clear" with scenarios {
  with_tool(() => {
    for run in [
      run_command("harbor.json - -q", input: "0 loss 95"),
      run_command("harbor.json -q --loss 95"),
    ] {
      expect run.exit_code == 1 and run.stdout.contains("(REQUIRED, ")
    }
  })
}

test "a run gives lost messages ten silence limits to tell, or an hour at most" with scenarios {
  with_tool(() => {
    opening = run_command("harbor.json").stdout
    expect run_command("harbor.json - -q", input: "7 loss 10\n")
      == CommandResult { stdout: opening.replace("Tour at 0s", "Tour at 127s") }
    expect run_command("harbor.json - -q --loss 10", input: "30 loss 0\n")
      == CommandResult { stdout: opening.replace("Tour at 0s", "Tour at 30s") }
    expect first_line_of("--loss 1 --delay 3", "") == "Tour at 180s"
    expect first_line_of("--loss 10", "50 loss 10\n60 heal") == "Tour at 170s"
    expect first_line_of("--loss 10", "200 heal") == "Tour at 200s"
    expect first_line_of("--silence 4294967295", "7 loss 99") == "Tour at 3607s"
    expect first_line_of("--loss 10 --until 5", "") == "Tour at 5s"
  })
}
