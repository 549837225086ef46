// When a run ends, if `--until` doesn't say.
import server/scenarios { CommandResult, run_command }

import ../main { run_on, with_tool }
import ../samples { harbor_json }

with scenarios

test "a run doesn't end while the kiosks are changing their plans" {
  // The archive is up for just long enough to send what the dead exit played.
  events = "0 crash archive\n0 crash exit\n60 restart archive\n64 crash archive"
  run = run_on(harbor_json, "--quiet", events)
  expect run.exit_code == 0 and run.stdout.contains("storm, rebuilding (from exit)\n")
}

test "a slow network gets a longer silence limit" {
  run = run_on(harbor_json, "--delay 20", "0 crash quay")
  expect run.exit_code == 0 and not run.stdout.contains("haven't settled")
}

test "a bad network doesn't get an all-clear" {
  with_tool(() => {
    for run in [
      run_command("harbor.json - -q", input: "0 loss 95"),
      run_command("harbor.json -q --loss 95"),
    ] {
      expect run.exit_code == 1 and run.stdout.contains("(REQUIRED, ")
    }
  })
}

fn first_line_of(options: Str, events: Str) -> Text {
  run_command("harbor.json - -q {options}".trim(), input: events).stdout.lines()[0]
}

test "a run gives lost messages ten silence limits to tell, or an hour at most" {
  with_tool(() => {
    opening = run_command("harbor.json").stdout
    expect run_command("harbor.json - -q", input: "7 loss 10\n")
      == CommandResult { stdout: opening.replace("Tour at 0s", "Tour at 127s") }
    expect run_command("harbor.json - -q --loss 10", input: "30 loss 0\n")
      == CommandResult { stdout: opening.replace("Tour at 0s", "Tour at 30s") }
    expect first_line_of("--loss 1 --delay 3", "") == "Tour at 180s"
    expect first_line_of("--loss 10", "50 loss 10\n60 heal") == "Tour at 170s"
    expect first_line_of("--loss 10", "200 heal") == "Tour at 200s"
    expect first_line_of("--silence 4294967295", "7 loss 99") == "Tour at 3607s"
    expect first_line_of("--loss 10 --until 5", "") == "Tour at 5s"
  })
}
