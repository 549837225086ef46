// Puts a gallery into words.
import unicode
import ./museum { ChapterId, Museum }

// Lists what a visitor finds at each stop of each route.
pub fn tour(museum: Museum, playlists: [List<ChapterId>]) -> Text {
  var text = ""
  for route in museum.routes {
    rows = route.stops.map(stop => {
      kiosk = museum.kiosks[stop]
      seconds = playlists[stop].sum(id => museum.chapters[id].seconds)
      row: List<Text> = [
        "  {kiosk.name}",
        "{seconds}/{kiosk.seconds}s",
        museum.chapter_names(playlists[stop]),
      ]
      row
    })

    text.add("Route {route.name}\n{unicode.format_table(rows, [:left, :right])}")
  }

  text
}
