// What the command says of a bad option, museum or script.
import server/scenarios { CommandResult, run_command, write_file }

import ../main { hall_and_dock, run_on, with_tool }
import ../samples { harbor_json }

with scenarios

test "a bad option exits with 2" {
  with_tool(() => {
    expect run_command("harbor.json --loss 101")
      == CommandResult { exit_code: 2, stderr: "reshuffle: --loss must be 0 to 100 (see --help)\n" }
  })
}

test "a stride takes at least a second" {
  with_tool(() => {
    run = run_command("harbor.json --stride 0")
    expect run.exit_code == 2 and run.stderr.contains("--stride must be")
  })
}

test "a museum that can't be read is reported" {
  with_tool(() => {
    expect run_command("x")
      == CommandResult { exit_code: 2, stderr: "reshuffle: \"x\": no such file or folder\n" }
    write_file("bad.json", harbor_json.replace(`["welcome"]`, `["storm"]`))
    expect run_command("bad.json") == CommandResult {
      exit_code: 2,
      stderr: "reshuffle: bad.json: chapter founding must be listed after storm\n",
    }
  })
}

fn complaint_after_edit(before: Str, after: Str) -> Text {
  write_file("bad.json", harbor_json.replace(before, after))
  run = run_command("bad.json")
  expect run.exit_code == 2
  run.stderr.trim_prefix("reshuffle: bad.json: at opening, ").trim()
}

test "an opening layout that breaks a rule is refused" {
  with_tool(() => {
    expect complaint_after_edit(`"seconds": 100`, `"seconds": 69`) == "exit holds more than its 69s"
    expect complaint_after_edit(`["lighthouse"]`, `["exit"]`)
      == "storm needs sound, which exit lacks"
    expect complaint_after_edit(`["storm"]`, `["fleet"]`)
      == "route town reaches rebuilding without fleet before it"
    expect complaint_after_edit(`true, "at": ["exit"]`, `true, "at": ["lobby"]`)
      == "route sea reaches credits before founding"
  })
}

test "a route that joins after a prerequisite is refused by name" {
  museum_json = `{"kiosks": [{"name": "hall", "seconds": 60}, {"name": "dock", "seconds": 120}],`
    + `"routes": [{"name": "main", "stops": ["hall", "dock"]}, {"name": "side", "stops": ["dock"]}],`
    + `"chapters": [{"name": "intro", "seconds": 30, "at": ["hall"]},`
    + `  {"name": "boats", "seconds": 80, "at": ["dock"], "after": ["intro"]}]}`

  expect run_on(museum_json, "-q", "") == CommandResult {
    exit_code: 2,
    stderr: "reshuffle: museum.json: at opening, route side reaches boats without intro before it\n",
  }
}

test "a mistake in the script is reported with its line" {
  expect run_on(harbor_json, "", "\n5 crash attic") == CommandResult {
    exit_code: 2,
    stderr: "reshuffle: -: line 2: there's no kiosk named attic\n",
  }
}

test "a walker's name in another line, an unknown route and a long recap are refused" {
  with_tool(() => {
    expect run_command("harbor.json -", input: "0 walk sea annika\n10 leave lobby annika\n")
      == CommandResult {
        exit_code: 2,
        stderr: "reshuffle: -: line 2: the walker annika is named in another line\n",
      }

    expect run_command("harbor.json -", input: "0 walk moon ann") == CommandResult {
      exit_code: 2,
      stderr: "reshuffle: -: line 1: there's no route named moon\n",
    }

    write_file("bad.json", harbor_json.replace(`"recap": 10`, `"recap": 41`))
    expect run_command("bad.json") == CommandResult {
      exit_code: 2,
      stderr: "reshuffle: bad.json: chapter welcome has a recap that's longer than its 40s\n",
    }
  })
}

test "only a kiosk can be reset" {
  name = each("cellar", "archive")
  expect run_on(hall_and_dock, "-q", "5 reset {name}\n") == CommandResult {
    exit_code: 2,
    stderr: "reshuffle: -: line 1: there's no kiosk named {name}\n",
  }
}
