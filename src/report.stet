// Puts a gallery into words.
import unicode
import ./layout { Flaw }
import ./museum { ChapterId, Museum }

// Lists what a visitor finds at each stop of each route.
pub fn tour(museum: Museum, playlists: [List<ChapterId>]) -> Text {
  var text = ""
  for route in museum.routes {
    rows = route.stops.map(stop => {
      kiosk = museum.kiosks[stop]
      seconds = playlists[stop].sum(id => museum.chapters[id].seconds)
      row: List<Text> = [
        "  {kiosk.name}",
        "{seconds}/{kiosk.seconds}s",
        museum.chapter_names(playlists[stop]),
      ]
      row
    })

    text.add("Route {route.name}\n{unicode.format_table(rows, [:left, :right])}")
  }

  text
}

pub fn describe_flaw(museum: Museum, flaw: Flaw) -> Text {
  chapters = museum.chapters
  match flaw {
    :lacks(kiosk, id, need) =>
      "{chapters[id].name} needs {need}, which {museum.kiosks[kiosk].name} lacks"
    :overfull(kiosk) =>
      "{museum.kiosks[kiosk].name} holds more than its {museum.kiosks[kiosk].seconds}s"
    :prerequisite_missing(route, id, prerequisite) =>
      "route {route} reaches {chapters[id].name} without {chapters[prerequisite].name} before it"
    :out_of_order(route, earlier, later) =>
      "route {route} reaches {chapters[later].name} before {chapters[earlier].name}"
  }
}
