// These tests run the real main on a simulated machine. Most are in command/, by subject, and
// share the helpers here.
import server/scenarios { CommandResult, run_command, write_file }

import ./samples { harbor_json }

with scenarios

pub const hall_and_dock =
  `{"kiosks": [{"name": "hall", "seconds": 60}, {"name": "dock", "seconds": 120}],`
    + `"routes": [{"name": "main", "stops": ["hall", "dock"]}],`
    + `"chapters": [{"name": "intro", "seconds": 30, "at": ["hall"]},`
    + `  {"name": "boats", "seconds": 80, "at": ["dock"]}]}`

// For a test that writes its own command lines. The machine has harbor.json.
pub fn with_tool(scene: fn()) {
  scenarios.run(main, autostart: false, () => {
    write_file("harbor.json", harbor_json)
    scene()
  })
}

// Runs the command on this museum, with the events on its standard input.
pub fn run_on(museum_json: [u8], options: Str, events: Str) -> CommandResult {
  var result = CommandResult {}
  scenarios.run(main, autostart: false, files: [("museum.json", museum_json)], () => {
    result = run_command("museum.json - {options}", input: events)
  })

  result
}

// All that the run prints but its last newline. It has to exit with this code, and not complain.
pub fn report_on(museum_json: [u8], options: Str, events: Str, exit_code: Int = 0) -> Text {
  run = run_on(museum_json, options, events)
  expect run.exit_code == exit_code and run.stderr == "" and run.stdout.ends_with("\n")
  run.stdout.trim_suffix("\n")
}

// The rest of the report, below a heading such as "Omitted".
pub fn below(heading: Str, report: Str) -> Text {
  report.cut_text("\n\n{heading}\n").1 else panic("the report has no heading {heading}")
}

const bad_day: [u8] = embed "../examples/bad-day.txt"
const bad_day_report: [u8] = embed "../examples/bad-day.out"

test "the example prints its timeline, tour and omissions" {
  with_tool(() => {
    write_file("bad-day.txt", bad_day)
    expect run_command("harbor.json bad-day.txt")
      == CommandResult { stdout: bad_day_report.utf8_lossy() }
  })
}

const readme: [u8] = embed "../README.md"

test "the README's first example prints what it shows" {
  report = report_on(harbor_json, "-q", "5 crash exit\n")
  indented = report.lines().map(line => if line.is_empty() { "" } else { "    {line}" })
  expect readme.contains("\n\n{indented.join("\n")}\n\n")
}

test "with no script, shows the opening tour" {
  with_tool(() => {
    run = run_command("harbor.json")
    expect run.exit_code == 0 and run.stdout.starts_with("Tour at 0s\n")
    expect run.stdout.contains("  quay        110/120s  founding, herring\n")
    expect run.stdout.ends_with("\nNothing is omitted.\n")
  })
}

test "losing a required chapter exits with 1" {
  run = run_on(harbor_json, "--quiet", "0 crash lighthouse\n0 crash market")
  expect run.exit_code == 1 and run.stdout.starts_with("Tour at")
  expect run.stdout.contains("fleet (REQUIRED, importance 6, 60s) from sea\n")
  expect run.stdout.contains("boathouse: if it were here, route sea reaches storm before fleet\n")
  expect run.stdout.contains("It comes after fleet, which is omitted.\n")
}
