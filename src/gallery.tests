import ./samples

fn harbor_after(script_text: Str, loss: network.Percent = 0) -> Gallery {
  harbor = samples.harbor()
  var gallery = Gallery(
    layout.opening(harbor),
    Timing { silence: 12, idle_limit: 30 },
    Network(7, seed: 1, loss, max_delay: 2),
    script.parse(harbor.value, script_text),
  )

  gallery.run_until_settled(600)
  gallery
}

const without_quay: List<Playlist> = [[0, 2], [], [3, 4], [3, 6], [7, 8], [9, 10]]

test "a healthy gallery never changes, even when messages are lost" {
  gallery = harbor_after("500 heal", loss: each(0, 30))
  expect gallery.log == [Entry { at: 500, what: :scripted(:heal) }]
}

test "the survivors take over a dead kiosk's chapters" {
  gallery = harbor_after("5 crash quay", loss: each(0, 30, 70))
  expect gallery.is_settled() and gallery.playlists() == without_quay
}

test "a kiosk that comes back gets its chapters back" {
  gallery = harbor_after("5 crash quay\n{each(6, 18, 22, 45, 200)} restart quay")
  expect gallery.is_settled() and gallery.playlists() == gallery.museum.opening_playlists()
}

test "one survivor is enough" {
  others = ["lobby", "quay", "market", "lighthouse", "exit"]
  gallery = harbor_after(others.map(name => "0 crash {name}\n").join(""))
  expect gallery.playlists() == [[], [], [0, 2, 3], [], [], []]
}

test "with the archive down, content comes from other kiosks" {
  gallery = harbor_after("0 crash quay\n90 crash archive\n90 crash boathouse")
  expect gallery.log.any(entry => entry.at > 90 and entry.what == :fetched(4, 3))
  expect gallery.playlists() == [[0, 2], [], [], [3, 6], [3, 8], [9, 10]]
}

test "content that nobody has is planned around, until the archive is back" {
  outage = "0 crash archive\n0 crash exit"
  expect harbor_after(outage).playlists()[4] == [8]
  expect harbor_after("{outage}\n90 restart archive").playlists()[4] == [8, 9]
}

test "a visitor holds a switch off until they leave or time out" {
  switch = Happening.switched(0, [0, 2])
  left = harbor_after("0 crash quay\n10 visit lobby ada\n100 leave lobby ada")
  expect left.log.first_where(entry => entry.what == switch)?.at == 100
  wandered = harbor_after("0 crash quay\n10 visit lobby ada")
  expect wandered.log.first_where(entry => entry.what == switch)?.at == 10 + 90 + 30
}

test "a queue of visitors doesn't hold a switch off" {
  var text = "0 crash quay\n"
  for turn in 0..20 {
    text.add("{10 * turn} leave lobby v{turn - 1}\n{10 * turn} visit lobby v{turn}\n")
  }

  gallery = harbor_after(text)
  expect gallery.now == 190 and gallery.playlists() == without_quay
}
