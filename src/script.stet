// The events that drive a simulation, one on each line, as in `20 crash lobby`.
import ./museum { KioskId, Mistake, Museum, Seconds, archive_name, is_one_word }
import ./network { Percent }
import ./protocol { NodeId, archive_id }

pub type Action =
  | crash(NodeId)
  | restart(NodeId)
  | cut(List<NodeId>)
  | heal
  | loss(Percent)
  | visit(KioskId, visitor: Text)
  | leave(KioskId, visitor: Text)
  | reset(KioskId)
  | walk(route: Size, visitor: Text)

pub data Event { at: Seconds, action: Action }

// Returns the events in order of time. Those in the same second keep the order of their lines.
pub fn parse(museum: Museum, source: [u8]) -> List<Event> {
  text = source.utf8() else fail Mistake { message: "it isn't UTF-8" }
  var events = List<Event>(), is_walker = Map<Text, Bool>()
  for index, line in text.trim_prefix("\u{feff}").lines() {
    words = line.words().list()
    if words.is_empty() or words[0].starts_with("#") { continue }
    event = parse_event(museum, words) catch e {
      fail Mistake { message: "line {index + 1}: {e.message}" }
    }

    if event.action is :visit(_, visitor) | :leave(_, visitor) | :walk(_, visitor) {
      walks = event.action is :walk(..)
      if is_walker.get(visitor) is some(walked) and (walks or walked) {
        fail Mistake { message: "line {index + 1}: the walker {visitor} is named in another line" }
      }

      is_walker[visitor] = walks
    }

    events.push(event)
  }

  events.sort_by_int(event => event.at)
  events
}

fn parse_event(museum: Museum, words: [Str]) -> Event {
  require words.size > 0

  at = parse_time(words[0])
  action: Action = match words[1..] {
    ["crash", name] => :crash(find_node(museum, name))
    ["restart", name] => :restart(find_node(museum, name))
    ["cut", _, ..] => :cut(words[2..].map(name => find_node(museum, name)))
    ["heal"] => :heal
    ["loss", percent] => :loss(parse_percent(percent))
    ["visit", name, visitor] => :visit(find_kiosk(museum, name), parse_visitor(visitor))
    ["leave", name, visitor] => :leave(find_kiosk(museum, name), parse_visitor(visitor))
    ["reset", name] => :reset(find_kiosk(museum, name))
    ["walk", name, visitor] => :walk(find_route(museum, name), parse_visitor(visitor))
    else => fail Mistake {
      message: "expected crash NODE, restart NODE, cut NODE..., heal, loss PERCENT, "
        + "visit KIOSK VISITOR, leave KIOSK VISITOR, reset KIOSK or walk ROUTE VISITOR",
    }
  }

  Event { at, action }
}

fn parse_time(word: Str) -> Seconds {
  if word.parse_digits(10) is some(number) and Seconds.of(number) is some(time) { return time }
  fail Mistake { message: "{word} isn't a time in seconds" }
}

fn parse_percent(word: Str) -> Percent {
  if word.parse_digits(10) is some(number) and Percent.of(number) is some(percent) {
    return percent
  }

  fail Mistake { message: "{word} isn't a number from 0 to 100" }
}

fn parse_visitor(word: Str) -> Text {
  if not is_one_word(word) {
    fail Mistake { message: "a visitor's name must be one word" }
  }

  word
}

fn find_kiosk(museum: Museum, name: Str) -> KioskId {
  museum.kiosks.find_where(kiosk => kiosk.name == name)
    else fail Mistake { message: "there's no kiosk named {name}" }
}

fn find_route(museum: Museum, name: Str) -> Size {
  museum.routes.find_where(route => route.name == name)
    else fail Mistake { message: "there's no route named {name}" }
}

fn find_node(museum: Museum, name: Str) -> NodeId {
  if name == archive_name { archive_id(museum) } else { find_kiosk(museum, name) }
}
