// The ids of what's in examples/harbor.json.
import ./protocol { archive_id }
import ./samples

pub const lobby = 0
pub const quay = 1
pub const boathouse = 2
pub const market = 3
pub const lighthouse = 4
pub const exit = 5
pub const archive_node = 6

pub const sea = 0
pub const town = 1

pub const welcome = 0
pub const old_maps = 1
pub const founding = 2
pub const herring = 3
pub const fleet = 4
pub const shanties = 5
pub const auction = 6
pub const recipes = 7
pub const storm = 8
pub const rebuilding = 9
pub const credits = 10

test "the harbor's ids are those of its file" {
  site = samples.harbor().value
  kiosks = [lobby, quay, boathouse, market, lighthouse, exit]
  expect kiosks.map(id => site.kiosks[id].name).join(", ")
    == "lobby, quay, boathouse, market, lighthouse, exit"
  expect archive_node == archive_id(site)
  expect site.routes[sea].name == "sea" and site.routes[town].name == "town"
  expect site.chapter_names([welcome, old_maps, founding, herring, fleet, shanties])
    == "welcome, old-maps, founding, herring, fleet, shanties"
  expect site.chapter_names([auction, recipes, storm, rebuilding, credits])
    == "auction, recipes, storm, rebuilding, credits"
}
