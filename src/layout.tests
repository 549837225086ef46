import ./samples

// Harbor's opening layout, with the given kiosks' playlists replaced.
fn harbor_with(changes: [(KioskId, Playlist)]) -> Layout {
  harbor = samples.harbor()
  var playlists = harbor.opening_playlists()
  for (kiosk, playlist) in changes { playlists[kiosk] = playlist }
  Layout(harbor, playlists)
}

test "a kiosk may be exactly full, and no more" {
  expect harbor_with([(4, [8, 9]), (5, [10])]) succeeds
  expect harbor_with([(4, [8, 9, 10])]) fails Flaw.overfull(4)
}

test "a kiosk needs a chapter's equipment" {
  expect harbor_with([(4, []), (5, [8])]) fails Flaw.lacks(5, 8, "sound")
}

test "a prerequisite on one branch doesn't serve the other" {
  expect harbor_with([(1, [2]), (2, [3, 4]), (3, [])]) fails Flaw.prerequisite_missing("town", 8, 3)
}

test "a prerequisite at a later stop is too late" {
  expect harbor_with([(0, [1, 2]), (1, [0, 3])]) fails Flaw.prerequisite_missing("sea", 2, 0)
}

test "chapters can't swap, even with no prerequisite between them" {
  expect harbor_with([(3, [6]), (5, [7, 9])]) fails Flaw.out_of_order("town", 7, 8)
}

test "a chapter from another route may come at any point" {
  expect harbor_with([(2, [4, 5]), (3, [6]), (4, [7, 8])]) succeeds
  expect harbor_with([(3, [6, 7]), (2, [4, 5, 7])]) succeeds
}
