import ./harbor_ids {
  auction, credits, exit, fleet, founding, herring, lighthouse, lobby, market, old_maps, quay,
  rebuilding, recipes, sea, shanties, storm, town, welcome,
}
import ./samples { harbor_json }

fn mistake_after_edit(before: Str, after: Str) -> Text {
  _ = parse(harbor_json.replace(before, after)) catch e { return e.message }
  "accepted"
}

test "names become positions" {
  museum = parse(harbor_json)
  expect museum.routes[town].stops == [lobby, quay, market, lighthouse, exit]
  expect museum.chapters[herring].prerequisites == [founding]
  expect museum.opening_playlists() == [
    [welcome, old_maps],
    [founding, herring],
    [fleet, shanties],
    [auction, recipes],
    [storm],
    [rebuilding, credits],
  ]
  expect museum.routes[sea].tells(museum.chapters[fleet])
  expect not museum.routes[town].tells(museum.chapters[fleet])
}

test mistake_after_edit {
  `"name": "quay"`, `"name": "lobby"`   => "there's more than one kiosk named lobby"
  `"name": "town"`, `"name": "sea"`     => "there's more than one route named sea"
  `"name": "storm"`, `"name": "fleet"`  => "there's more than one chapter named fleet"
  `"exit"`, `"archive"`                 => "no kiosk may be named archive, which is the content store"
  `"quay", "market"`, `"quay", "attic"` => "route town names an unknown kiosk, attic"
  `"quay", "market"`, `"quay", "lobby"` => "route town names the kiosk lobby twice"
  `["welcome"]`, `["hello"]`            => "chapter founding names an unknown chapter, hello"
  `["welcome"]`, `["storm"]`            => "chapter founding must be listed after storm"
  `["welcome"]`, `["founding"]`         => "chapter founding must be listed after founding"
  `"quay", "market"`, `"quay"`          => "chapter auction isn't at a kiosk on any route"
}

test "a bad name, number or field is refused" {
  expect mistake_after_edit(`"sea"`, `"open sea"`).contains("must be one word")
  expect mistake_after_edit(`"seconds": 40`, `"seconds": -1`).contains("chapters[0].seconds")
  expect mistake_after_edit(`"optional"`, `"optionl"`).contains("optionl")
}

test "a recap may be as long as its chapter, and no longer" {
  expect parse(harbor_json).chapters[..2].map(chapter => chapter.recap) == [10, none]
  lengths = `"seconds": 40, "recap": 10`
  expect mistake_after_edit(lengths, `"seconds": 40, "recap": ` + each("0", "40")) == "accepted"
  expect mistake_after_edit(lengths, `"seconds": 40, "recap": 41`)
    == "chapter welcome has a recap that's longer than its 40s"
  expect mistake_after_edit(lengths, `"seconds": 40, "recap": -1`).contains("chapters[0].recap")
}
