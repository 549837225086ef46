// What walkers are shown, and what the report says of them.
import server/scenarios

import ../main { below, report_on }

with scenarios

// The required flour comes after wheat, which has these further fields. The hall is cut off for
// long enough to show ann the credits, which come after both.
fn report_after_early_credits(wheat_fields: Str) -> Text {
  museum_json = `{"kiosks": [{"name": "hall", "seconds": 60}, {"name": "mill", "seconds": 60},`
    + `  {"name": "yard", "seconds": 60}],`
    + `"routes": [{"name": "main", "stops": ["hall", "mill", "yard"]}],`
    + `"chapters": [{"name": "intro", "seconds": 20, "at": ["hall"]},`
    + `  {"name": "wheat", "seconds": 50, "at": ["mill"], `
    + wheat_fields
    + `},`
    + `  {"name": "flour", "seconds": 40, "after": ["wheat"], "at": ["yard"]},`
    + `  {"name": "credits", "seconds": 10, "optional": true, "at": ["yard"]}]}`

  events = "0 cut hall archive\n100 walk main ann\n105 heal\n"
  report_on(museum_json, "-q --until 400 --stride 60", events)
}

test "an optional prerequisite that's too late holds back a required chapter" {
  report = """
    Tour at 400s
      Route main
        hall  20/60s  intro
        mill  50/60s  wheat
        yard  50/60s  flour, credits

    Nothing is omitted.

    Walkers
      ann on main, 100s to 250s, waited 0s
        hall: intro, credits
        mill: nothing; held back wheat (too late)
        yard: nothing; held back flour (needs wheat)
        Missed wheat, flour
      Of 1 who finished, 1 missed a required chapter.
    """
  expect report_after_early_credits(`"optional": true`) == report
}

test "a prerequisite that has a recap or is required holds nothing back after the credits" {
  wheat_fields = each(`"optional": true, "recap": 10`, `"optional": false`)
  walkers = below("Walkers", report_after_early_credits(wheat_fields))
  expect walkers.contains("hall: intro, credits\n")
  expect walkers.ends_with("Of 1 who finished, 0 missed a required chapter.")
}

test "a showing of no seconds and a route with no stops take no time" {
  museum_json = `{"kiosks": [{"name": "sign", "seconds": 10}, {"name": "dock", "seconds": 120}],`
    + `"routes": [{"name": "main", "stops": ["sign", "dock"]}, {"name": "street", "stops": []}],`
    + `"chapters": [{"name": "map", "seconds": 0, "at": ["sign"]},`
    + `  {"name": "boats", "seconds": 80, "at": ["dock"], "after": ["map"]}]}`

  events = "0 walk main ann\n0 walk main bo\n7 walk street cy\n"
  report = """
    Tour at 200s
      Route main
        sign    0/10s  map
        dock  80/120s  boats
      Route street

    Nothing is omitted.

    Walkers
      ann on main, 0s to 100s, waited 0s
        sign: map
        dock: boats
      bo on main, 0s to 180s, waited 80s
        sign: map
        dock: boats
      cy on street, 7s to 7s, waited 0s
      Of 3 who finished, 0 missed a required chapter.
    """
  expect report_on(museum_json, "-q --until 200 --idle 0", events) == report
}
