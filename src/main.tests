// These tests run the real main on a simulated machine.
import server/scenarios { CommandResult, run_command, write_file }

import ./samples { harbor_json }

fn with_tool(scene: fn()) {
  scenarios.run(main, autostart: false, () => {
    write_file("harbor.json", harbor_json)
    scene()
  })
}

test "shows the opening tour" with scenarios {
  with_tool(() => {
    expect run_command("harbor.json").stdout.contains("  quay        110/120s  founding, herring\n")
  })
}

test "a museum that can't be read is reported" with scenarios {
  with_tool(() => {
    expect run_command("x")
      == CommandResult { exit_code: 2, stderr: "reshuffle: \"x\": no such file or folder\n" }
    write_file("bad.json", harbor_json.replace(`["welcome"]`, `["storm"]`))
    expect run_command("bad.json") == CommandResult {
      exit_code: 2,
      stderr: "reshuffle: bad.json: chapter founding must be listed after storm\n",
    }
  })
}

fn complaint_after_edit(before: Str, after: Str) -> Text {
  write_file("bad.json", harbor_json.replace(before, after))
  run = run_command("bad.json")
  expect run.exit_code == 2
  run.stderr.trim_prefix("reshuffle: bad.json: at opening, ").trim()
}

test "an opening layout that breaks a rule is refused" with scenarios {
  with_tool(() => {
    expect complaint_after_edit(`"seconds": 100`, `"seconds": 69`) == "exit holds more than its 69s"
    expect complaint_after_edit(`["lighthouse"]`, `["exit"]`)
      == "storm needs sound, which exit lacks"
    expect complaint_after_edit(`["storm"]`, `["fleet"]`)
      == "route town reaches rebuilding without fleet before it"
    expect complaint_after_edit(`true, "at": ["exit"]`, `true, "at": ["lobby"]`)
      == "route sea reaches credits before founding"
  })
}
