import ./harbor_ids {
  auction, boathouse, credits, exit, fleet, founding, herring, lighthouse, lobby, market, old_maps,
  quay, rebuilding, recipes, shanties, storm, welcome,
}
import ./samples

// Harbor's opening layout, with the given kiosks' playlists replaced.
fn harbor_with(changes: [(KioskId, Playlist)]) -> Layout {
  harbor = samples.harbor()
  var playlists = harbor.opening_playlists()
  for (kiosk, playlist) in changes { playlists[kiosk] = playlist }
  Layout(harbor, playlists)
}

test "a kiosk may be exactly full, and no more" {
  expect harbor_with([(lighthouse, [storm, rebuilding]), (exit, [credits])]) succeeds
  expect harbor_with([(lighthouse, [storm, rebuilding, credits])]) fails Flaw.overfull(lighthouse)
}

test "a kiosk needs a chapter's equipment" {
  expect harbor_with([(lighthouse, []), (exit, [storm])]) fails Flaw.lacks(exit, storm, "sound")
}

test "a prerequisite on one branch doesn't serve the other" {
  expect harbor_with([
    (quay, [founding]),
    (boathouse, [herring, fleet]),
    (market, []),
  ]) fails Flaw.prerequisite_missing("town", storm, herring)
}

test "a prerequisite at a later stop is too late" {
  expect harbor_with([
    (lobby, [old_maps, founding]),
    (quay, [welcome, herring]),
  ]) fails Flaw.prerequisite_missing("sea", founding, welcome)
}

test "chapters can't swap, even with no prerequisite between them" {
  expect harbor_with([(market, [auction]), (exit, [recipes, rebuilding])]) fails Flaw.out_of_order(
    "town",
    recipes,
    storm,
  )
}

test "a chapter from another route may come at any point" {
  expect harbor_with([
    (boathouse, [fleet, shanties]),
    (market, [auction]),
    (lighthouse, [recipes, storm]),
  ]) succeeds
  expect harbor_with([
    (market, [auction, recipes]),
    (boathouse, [fleet, shanties, recipes]),
  ]) succeeds
}
