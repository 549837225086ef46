// What walkers are shown, and what the report says of them.
import server/scenarios

import ../main { below, report_on, run_on }
import ../samples { harbor_json }

with scenarios

fn harbor_without_recaps() -> List<u8> { harbor_json.replace(` "recap": 10,`, "") }

test "walkers queue, and the run lasts until they've finished" {
  events = "0 walk sea ann\n0 walk town bo\n30 walk sea cy\n"
  report = """
    Tour at 745s
      Route sea
        lobby        90/120s  welcome, old-maps
        quay        110/120s  founding, herring
        boathouse   105/150s  fleet, shanties
        lighthouse   70/120s  storm
        exit         70/100s  rebuilding, credits
      Route town
        lobby        90/120s  welcome, old-maps
        quay        110/120s  founding, herring
        market      100/120s  auction, recipes
        lighthouse   70/120s  storm
        exit         70/100s  rebuilding, credits

    Nothing is omitted.

    Walkers
      ann on sea, 0s to 525s, waited 0s
        lobby: welcome, old-maps
        quay: founding, herring
        boathouse: fleet, shanties
        lighthouse: storm
        exit: rebuilding, credits
      bo on town, 0s to 630s, waited 110s
        lobby: welcome, old-maps
        quay: founding, herring
        market: auction, recipes
        lighthouse: storm
        exit: rebuilding, credits
      cy on sea, 30s to 745s, waited 190s
        lobby: welcome, old-maps
        quay: founding, herring
        boathouse: fleet, shanties
        lighthouse: storm
        exit: rebuilding, credits
      Of 3 who finished, 0 missed a required chapter.
    """
  expect report_on(harbor_without_recaps(), "-q", events) == report
}

test "a recap catches a walker up on a chapter that moved behind them" {
  events = "0 walk sea ann\n100 crash quay\n300 walk town bo\n"
  walkers = """
      ann on sea, 0s to 790s, waited 0s
        lobby: welcome, old-maps
        quay: down
        boathouse: recap of founding, herring, fleet
        lighthouse: recipes, storm
        exit: rebuilding, credits
        Missed shanties
      bo on town, 300s to 1090s, waited 0s
        lobby: welcome, founding
        quay: down
        market: herring, auction
        lighthouse: recipes, storm
        exit: rebuilding, credits
        Missed old-maps
      Of 2 who finished, 0 missed a required chapter.
    """
  report = report_on(harbor_json, "-q --until 1200 --stride 100", events)
  expect below("Walkers", report) == walkers
}

test "with no recap, what rests on a missed chapter is held back" {
  walkers = """
      ann on sea, 0s to 550s, waited 0s
        lobby: welcome, old-maps
        quay: down
        boathouse: nothing; held back herring (needs founding); held back fleet (needs herring)
        lighthouse: recipes; held back storm (needs herring)
        exit: credits; held back rebuilding (needs storm)
        Missed founding, herring, fleet, shanties, storm, rebuilding
      Of 1 who finished, 1 missed a required chapter.
    """
  report = report_on(
    harbor_without_recaps(),
    "-q --until 900 --stride 100",
    "0 walk sea ann\n100 crash quay\n",
  )
  expect below("Walkers", report) == walkers
}

test "a chapter gives way to the recaps that a higher one needs" {
  museum_json = `{"kiosks": [{"name": "hall", "seconds": 100}, {"name": "mill", "seconds": 40},`
    + `  {"name": "yard", "seconds": 100}],`
    + `"routes": [{"name": "main", "stops": ["hall", "mill", "yard"]}],`
    + `"chapters": [{"name": "intro", "seconds": 30, "at": ["hall"]},`
    + `  {"name": "wheat", "seconds": 40, "recap": 20, "at": ["mill"]},`
    + `  {"name": "flour", "seconds": 50, "importance": 1, "recap": 10, "after": ["wheat"], "at": ["yard"]},`
    + `  {"name": "bread", "seconds": 40, "importance": 5, "after": ["flour", "wheat"], "at": ["yard"]},`
    + `  {"name": "quiz", "seconds": 10, "importance": 9, "optional": true, "at": ["yard"]}]}`

  report = """
    Tour at 600s
      Route main
        hall   70/100s  intro, wheat (from mill)
        mill      down
        yard  100/100s  flour, bread, quiz

    Nothing is omitted.

    Walkers
      ann on main, 0s to 310s, waited 0s
        hall: intro
        mill: down
        yard: recap of wheat, recap of flour, bread, quiz; held back flour (no time)
      Of 1 who finished, 0 missed a required chapter.
    """
  expect report_on(museum_json, "-q --until 600 --stride 100", "0 walk main ann\n40 crash mill\n")
    == report
}

test "a chapter that moved ahead of a walker can come too late" {
  museum_json = `{"kiosks": [{"name": "hall", "seconds": 30}, {"name": "mill", "seconds": 40},`
    + `  {"name": "yard", "seconds": 30}, {"name": "shop", "seconds": 100}],`
    + `"routes": [{"name": "main", "stops": ["hall", "mill", "yard", "shop"]}],`
    + `"chapters": [{"name": "intro", "seconds": 30, "at": ["hall"]},`
    + `  {"name": "wheat", "seconds": 40, "at": ["mill"]},`
    + `  {"name": "flour", "seconds": 30, "at": ["yard"]},`
    + `  {"name": "bread", "seconds": 30, "at": ["shop"]}]}`

  report = """
    Tour at 300s
      Route main
        hall    30/30s  intro
        mill      down
        yard     0/30s  nothing
        shop  100/100s  wheat (from mill), flour (from yard), bread

    Nothing is omitted.

    Walkers
      ann on main, 0s to 99s, waited 0s
        hall: intro
        mill: down
        yard: flour
        shop: bread; held back wheat (too late)
        Missed wheat
      Of 1 who finished, 1 missed a required chapter.
    """
  expect report_on(museum_json, "-q --until 300 --stride 3", "0 walk main ann\n32 crash mill\n")
    == report
}

test "the credits don't make a walker too late for the story" {
  walkers = """
      ann on sea, 100s to 530s, waited 0s
        lobby: welcome, founding, credits
        quay: herring
        boathouse: fleet; held back shanties (too late)
        lighthouse: storm
        exit: rebuilding
        Missed old-maps, shanties
      Of 1 who finished, 0 missed a required chapter.
    """
  events = "0 cut lobby archive\n100 walk sea ann\n150 heal\n"
  report = report_on(harbor_json, "-q --until 700", events)
  expect below("Walkers", report) == walkers
}

// The required flour comes after wheat, which has these further fields. The hall is cut off for
// long enough to show ann the credits, which come after both.
fn report_after_early_credits(wheat_fields: Str) -> Text {
  museum_json = `{"kiosks": [{"name": "hall", "seconds": 60}, {"name": "mill", "seconds": 60},`
    + `  {"name": "yard", "seconds": 60}],`
    + `"routes": [{"name": "main", "stops": ["hall", "mill", "yard"]}],`
    + `"chapters": [{"name": "intro", "seconds": 20, "at": ["hall"]},`
    + `  {"name": "wheat", "seconds": 50, "at": ["mill"], `
    + wheat_fields
    + `},`
    + `  {"name": "flour", "seconds": 40, "after": ["wheat"], "at": ["yard"]},`
    + `  {"name": "credits", "seconds": 10, "optional": true, "at": ["yard"]}]}`

  events = "0 cut hall archive\n100 walk main ann\n105 heal\n"
  report_on(museum_json, "-q --until 400 --stride 60", events)
}

test "an optional prerequisite that's too late holds back a required chapter" {
  report = """
    Tour at 400s
      Route main
        hall  20/60s  intro
        mill  50/60s  wheat
        yard  50/60s  flour, credits

    Nothing is omitted.

    Walkers
      ann on main, 100s to 250s, waited 0s
        hall: intro, credits
        mill: nothing; held back wheat (too late)
        yard: nothing; held back flour (needs wheat)
        Missed wheat, flour
      Of 1 who finished, 1 missed a required chapter.
    """
  expect report_after_early_credits(`"optional": true`) == report
}

test "a prerequisite that has a recap or is required holds nothing back after the credits" {
  wheat_fields = each(`"optional": true, "recap": 10`, `"optional": false`)
  walkers = below("Walkers", report_after_early_credits(wheat_fields))
  expect walkers.contains("hall: intro, credits\n")
  expect walkers.ends_with("Of 1 who finished, 0 missed a required chapter.")
}

test "a showing of no seconds and a route with no stops take no time" {
  museum_json = `{"kiosks": [{"name": "sign", "seconds": 10}, {"name": "dock", "seconds": 120}],`
    + `"routes": [{"name": "main", "stops": ["sign", "dock"]}, {"name": "street", "stops": []}],`
    + `"chapters": [{"name": "map", "seconds": 0, "at": ["sign"]},`
    + `  {"name": "boats", "seconds": 80, "at": ["dock"], "after": ["map"]}]}`

  events = "0 walk main ann\n0 walk main bo\n7 walk street cy\n"
  report = """
    Tour at 200s
      Route main
        sign    0/10s  map
        dock  80/120s  boats
      Route street

    Nothing is omitted.

    Walkers
      ann on main, 0s to 100s, waited 0s
        sign: map
        dock: boats
      bo on main, 0s to 180s, waited 80s
        sign: map
        dock: boats
      cy on street, 7s to 7s, waited 0s
      Of 3 who finished, 0 missed a required chapter.
    """
  expect report_on(museum_json, "-q --until 200 --idle 0", events) == report
}

test "a crash cuts a showing short, and sends the queue on" {
  museum_json = `{"kiosks": [{"name": "hall", "seconds": 90}, {"name": "mill", "seconds": 60}],`
    + `"routes": [{"name": "main", "stops": ["hall", "mill"]}],`
    + `"chapters": [{"name": "intro", "seconds": 20, "at": ["hall"]},`
    + `  {"name": "wheat", "seconds": 40, "recap": 15, "at": ["hall"]},`
    + `  {"name": "flour", "seconds": 30, "after": ["wheat"], "at": ["mill"]}]}`

  events = "0 walk main ann\n10 walk main bo\n35 crash hall\n38 restart hall\n50 walk main cy\n"
  report = """
    Tour at 400s
      Route main
        hall  60/90s  intro, wheat
        mill  30/60s  flour

    Nothing is omitted.

    Walkers
      ann on main, 0s to 180s, waited 0s
        hall: intro; cut short
        mill: recap of wheat, flour
      bo on main, 10s to 225s, waited 70s
        hall: down
        mill: recap of wheat, flour
        Missed intro
      cy on main, 50s to 280s, waited 40s
        hall: intro, wheat
        mill: flour
      Of 3 who finished, 1 missed a required chapter.
    """
  expect report_on(museum_json, "-q --until 400 --stride 100", events) == report
}

test "a showing can outlast the playlist, and --until finds walkers on their way" {
  museum_json = `{"kiosks": [{"name": "hall", "seconds": 100},`
    + `  {"name": "mill", "seconds": 60, "has": ["sound"]}, {"name": "yard", "seconds": 60}],`
    + `"routes": [{"name": "main", "stops": ["hall", "mill", "yard"]}],`
    + `"chapters": [{"name": "intro", "seconds": 10, "at": ["hall"]},`
    + `  {"name": "song", "seconds": 60, "recap": 45, "needs": ["sound"], "at": ["mill"]},`
    + `  {"name": "dance", "seconds": 10, "after": ["song"], "at": ["yard"]}]}`

  events = "0 walk main ann\n20 crash mill\n150 restart mill\n0 visit hall zed\n"
    + "5 leave hall zed\n180 walk main bo\n180 walk main cy\n400 walk main dee\n"
  report = """
    Tour at 300s
      Route main
        hall  10/100s  intro
        mill   60/60s  song [in use by bo]
        yard   10/60s  dance

    Nothing is omitted.

    Walkers
      ann on main, 0s to 270s, waited 5s
        hall: intro
        mill: down
        yard: recap of song, dance
      bo on main, 180s, still walking
        hall: intro
      cy on main, 180s, still walking
        hall: intro
      Of 1 who finished, 0 missed a required chapter.
    """
  expect report_on(museum_json, "-q --until 300 --stride 100 --idle 0", events) == report
}

test "the walkers are reported only once someone has set out" {
  expect run_on(harbor_json, "--until 4", "5 walk sea ann").stdout
    .ends_with("\nNothing is omitted.\n")
  expect below("Walkers", report_on(harbor_json, "-q --until 5", "5 walk sea ann")).lines()
    == ["  ann on sea, 5s, still walking", "  Of 0 who finished, 0 missed a required chapter."]
}
