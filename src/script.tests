import ./harbor_ids { archive_node, exit, lobby, market, quay, town }
import ./samples

test "every kind of line is read, in order of time" {
  source = """
    # A comment.
    9 restart quay
    5 crash archive

    5 cut lobby  exit
    6 heal
    7 loss 100
    8 visit market ada
    8 leave market ada
    8 reset market
    8 walk town bo
    """
  expect parse(samples.harbor().value, source) == [
    Event { at: 5, action: :crash(archive_node) },
    Event { at: 5, action: :cut([lobby, exit]) },
    Event { at: 6, action: :heal },
    Event { at: 7, action: :loss(100) },
    Event { at: 8, action: :visit(market, "ada") },
    Event { at: 8, action: :leave(market, "ada") },
    Event { at: 8, action: :reset(market) },
    Event { at: 8, action: :walk(town, "bo") },
    Event { at: 9, action: :restart(quay) },
  ]
}

fn mistake_in(source: Str) -> Text {
  _ = parse(samples.harbor().value, source) catch e { return e.message }
  "accepted"
}

test mistake_in {
  "1 heal\n-1 heal"       => "line 2: -1 isn't a time in seconds"
  "4294967296 heal"       => "line 1: 4294967296 isn't a time in seconds"
  "1 crash attic"         => "line 1: there's no kiosk named attic"
  "1 visit archive ada"   => "line 1: there's no kiosk named archive"
  "1 visit quay a\u{1b}a" => "line 1: a visitor's name must be one word"
  "1 loss 101"            => "line 1: 101 isn't a number from 0 to 100"
  "1 walk moon ada"       => "line 1: there's no route named moon"
}

test "a walker's name can't be in another line, before or after" {
  other = each("1 visit quay ada", "9 leave quay ada", "900 walk town ada")
  expect mistake_in(each("5 walk sea ada\n{other}", "{other}\n5 walk sea ada"))
    == "line 2: the walker ada is named in another line"
}

test "a line of the wrong shape lists the right ones" {
  expect mistake_in(each("1", "1 cut", "1 heal now", "1 melt quay")).contains("expected crash NODE")
  expect mistake_in(each("1 reset", "1 reset quay ada")).contains(", reset KIOSK or ")
}
