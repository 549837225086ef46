// These tests run the real main on a simulated machine.
import server/scenarios { CommandResult, run_command, write_file }

const harbor: [u8] = embed "../examples/harbor.json"

fn with_tool(scene: fn()) {
  scenarios.run(main, autostart: false, () => {
    write_file("harbor.json", harbor)
    scene()
  })
}

test "shows the opening tour" with scenarios {
  with_tool(() => {
    expect run_command("harbor.json").stdout.contains("  quay        110/120s  founding, herring\n")
  })
}

test "a museum that can't be read is reported" with scenarios {
  with_tool(() => {
    expect run_command("x")
      == CommandResult { exit_code: 2, stderr: "reshuffle: \"x\": no such file or folder\n" }
    write_file("bad.json", harbor.replace(`["welcome"]`, `["storm"]`))
    expect run_command("bad.json") == CommandResult {
      exit_code: 2,
      stderr: "reshuffle: bad.json: chapter founding must be listed after storm\n",
    }
  })
}
