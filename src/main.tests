// These tests run the real main on a simulated machine.
import server/scenarios { CommandResult, run_command, write_file }

import ./samples { harbor_json }

fn with_tool(scene: fn()) {
  scenarios.run(main, autostart: false, () => {
    write_file("harbor.json", harbor_json)
    scene()
  })
}

// Runs the command on this museum, with the events on its standard input.
pub fn run_on(museum_json: [u8], options: Str, events: Str) -> CommandResult {
  var result = CommandResult {}
  scenarios.run(main, autostart: false, files: [("museum.json", museum_json)], () => {
    result = run_command("museum.json - {options}", input: events)
  })

  result
}

// All that the run prints but its last newline. It has to exit with this code, and not complain.
pub fn report_on(museum_json: [u8], options: Str, events: Str, exit_code: Int = 0) -> Text {
  run = run_on(museum_json, options, events)
  expect run.exit_code == exit_code and run.stderr == "" and run.stdout.ends_with("\n")
  run.stdout.trim_suffix("\n")
}

// The rest of the report, below a heading such as "Omitted".
pub fn below(heading: Str, report: Str) -> Text {
  report.cut_text("\n\n{heading}\n").1 else panic("the report has no heading {heading}")
}

const bad_day: [u8] = embed "../examples/bad-day.txt"

const bad_day_report: [u8] = embed "../examples/bad-day.out"

test "the example prints its timeline, tour and omissions" with scenarios {
  with_tool(() => {
    write_file("bad-day.txt", bad_day)
    expect run_command("harbor.json bad-day.txt")
      == CommandResult { stdout: bad_day_report.utf8_lossy() }
  })
}

test "with no script, shows the opening tour" with scenarios {
  with_tool(() => {
    run = run_command("harbor.json")
    expect run.exit_code == 0 and run.stdout.starts_with("Tour at 0s\n")
    expect run.stdout.contains("  quay        110/120s  founding, herring\n")
    expect run.stdout.ends_with("\nNothing is omitted.\n")
  })
}

test "losing a required chapter exits with 1" with scenarios {
  with_tool(() => {
    run = run_command("harbor.json - --quiet", input: "0 crash lighthouse\n0 crash market")
    expect run.exit_code == 1 and run.stdout.starts_with("Tour at")
    expect run.stdout.contains("fleet (REQUIRED, importance 6, 60s) from sea\n")
    expect run.stdout.contains("boathouse: if it were here, route sea reaches storm before fleet\n")
    expect run.stdout.contains("It comes after fleet, which is omitted.\n")
  })
}

test "a run doesn't end while the kiosks are changing their plans" with scenarios {
  // The archive is up for just long enough to send what the dead exit played.
  events = "0 crash archive\n0 crash exit\n60 restart archive\n64 crash archive"
  with_tool(() => {
    run = run_command("harbor.json - --quiet", input: events)
    expect run.exit_code == 0 and run.stdout.contains("storm, rebuilding (from exit)\n")
  })
}

test "a slow network gets a longer silence limit" with scenarios {
  with_tool(() => {
    run = run_command("harbor.json - --delay 20", input: "0 crash quay")
    expect run.exit_code == 0 and not run.stdout.contains("haven't settled")
  })
}

test "a mistake in the script is reported with its line" with scenarios {
  with_tool(() => {
    expect run_command("harbor.json -", input: "\n5 crash attic") == CommandResult {
      exit_code: 2,
      stderr: "reshuffle: -: line 2: there's no kiosk named attic\n",
    }
  })
}

test "a museum that can't be read is reported" with scenarios {
  with_tool(() => {
    expect run_command("x")
      == CommandResult { exit_code: 2, stderr: "reshuffle: \"x\": no such file or folder\n" }
    write_file("bad.json", harbor_json.replace(`["welcome"]`, `["storm"]`))
    expect run_command("bad.json") == CommandResult {
      exit_code: 2,
      stderr: "reshuffle: bad.json: chapter founding must be listed after storm\n",
    }
  })
}

fn complaint_after_edit(before: Str, after: Str) -> Text {
  write_file("bad.json", harbor_json.replace(before, after))
  run = run_command("bad.json")
  expect run.exit_code == 2
  run.stderr.trim_prefix("reshuffle: bad.json: at opening, ").trim()
}

test "an opening layout that breaks a rule is refused" with scenarios {
  with_tool(() => {
    expect complaint_after_edit(`"seconds": 100`, `"seconds": 69`) == "exit holds more than its 69s"
    expect complaint_after_edit(`["lighthouse"]`, `["exit"]`)
      == "storm needs sound, which exit lacks"
    expect complaint_after_edit(`["storm"]`, `["fleet"]`)
      == "route town reaches rebuilding without fleet before it"
    expect complaint_after_edit(`true, "at": ["exit"]`, `true, "at": ["lobby"]`)
      == "route sea reaches credits before founding"
  })
}

test "a route that joins after a prerequisite is refused by name" with scenarios {
  museum_json = `{"kiosks": [{"name": "hall", "seconds": 60}, {"name": "dock", "seconds": 120}],`
    + `"routes": [{"name": "main", "stops": ["hall", "dock"]}, {"name": "side", "stops": ["dock"]}],`
    + `"chapters": [{"name": "intro", "seconds": 30, "at": ["hall"]},`
    + `  {"name": "boats", "seconds": 80, "at": ["dock"], "after": ["intro"]}]}`

  expect run_on(museum_json, "-q", "") == CommandResult {
    exit_code: 2,
    stderr: "reshuffle: museum.json: at opening, route side reaches boats without intro before it\n",
  }
}

test "a bad option exits with 2" with scenarios {
  with_tool(() => {
    expect run_command("harbor.json --loss 101")
      == CommandResult { exit_code: 2, stderr: "reshuffle: --loss must be 0 to 100 (see --help)\n" }
  })
}

test "a stride takes at least a second" with scenarios {
  with_tool(() => {
    run = run_command("harbor.json --stride 0")
    expect run.exit_code == 2 and run.stderr.contains("--stride must be")
  })
}

test "a walker's name in another line, an unknown route and a long recap are refused"
    with scenarios {
  with_tool(() => {
    expect run_command("harbor.json -", input: "0 walk sea annika\n10 leave lobby annika\n")
      == CommandResult {
        exit_code: 2,
        stderr: "reshuffle: -: line 2: the walker annika is named in another line\n",
      }

    expect run_command("harbor.json -", input: "0 walk moon ann") == CommandResult {
      exit_code: 2,
      stderr: "reshuffle: -: line 1: there's no route named moon\n",
    }

    write_file("bad.json", harbor_json.replace(`"recap": 10`, `"recap": 41`))
    expect run_command("bad.json") == CommandResult {
      exit_code: 2,
      stderr: "reshuffle: bad.json: chapter welcome has a recap that's longer than its 40s\n",
    }
  })
}

pub const hall_and_dock =
  `{"kiosks": [{"name": "hall", "seconds": 60}, {"name": "dock", "seconds": 120}],`
    + `"routes": [{"name": "main", "stops": ["hall", "dock"]}],`
    + `"chapters": [{"name": "intro", "seconds": 30, "at": ["hall"]},`
    + `  {"name": "boats", "seconds": 80, "at": ["dock"]}]}`

test "only a kiosk can be reset" with scenarios {
  name = each("cellar", "archive")
  with_tool(() => {
    write_file("museum.json", hall_and_dock)
    expect run_command("museum.json - -q", input: "5 reset {name}\n") == CommandResult {
      exit_code: 2,
      stderr: "reshuffle: -: line 1: there's no kiosk named {name}\n",
    }
  })
}

fn first_line_of(options: Str, events: Str) -> Text {
  run_command("harbor.json - -q {options}".trim(), input: events).stdout.lines()[0]
}

test "a bad network doesn't get an all-clear" with scenarios {
  with_tool(() => {
    for run in [
      run_command("harbor.json - -q", input: "0 loss 95"),
      run_command("harbor.json -q --loss 95"),
    ] {
      expect run.exit_code == 1 and run.stdout.contains("(REQUIRED, ")
    }
  })
}

test "a run gives lost messages ten silence limits to tell, or an hour at most" with scenarios {
  with_tool(() => {
    opening = run_command("harbor.json").stdout
    expect run_command("harbor.json - -q", input: "7 loss 10\n")
      == CommandResult { stdout: opening.replace("Tour at 0s", "Tour at 127s") }
    expect run_command("harbor.json - -q --loss 10", input: "30 loss 0\n")
      == CommandResult { stdout: opening.replace("Tour at 0s", "Tour at 30s") }
    expect first_line_of("--loss 1 --delay 3", "") == "Tour at 180s"
    expect first_line_of("--loss 10", "50 loss 10\n60 heal") == "Tour at 170s"
    expect first_line_of("--loss 10", "200 heal") == "Tour at 200s"
    expect first_line_of("--silence 4294967295", "7 loss 99") == "Tour at 3607s"
    expect first_line_of("--loss 10 --until 5", "") == "Tour at 5s"
  })
}
