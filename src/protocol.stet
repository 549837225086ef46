// What the nodes say to each other. Any message may be lost, repeated or overtaken.
import ./museum { ChapterId, Museum, ids_below }
import ./planner { Situation }
import ./promise { Board, Promise, Time }

// A kiosk's node has the kiosk's id, and the archive comes after the last kiosk.
pub type NodeId = Size

pub fn archive_id(museum: Museum) -> NodeId { museum.kiosks.size }

// Each node makes a new one every second.
pub data Status {
  made_at: Time,
  stored: Set<ChapterId>,
  promises: List<Promise> = [],
  sees: Situation? = none,  // What it takes to be down or out of reach.
  is_ready: Bool = false,   // It has all the content for its part of that situation's plan.
}

// The newest status that a node has of each node.
pub type News = List<Frozen<Status>?>

pub type Message = gossip(Frozen<News>) | fetch(ChapterId) | content(ChapterId)

pub data Envelope { from: NodeId, to: NodeId, message: Message }

// What the news says that each node has promised.
pub spec fn promises_in(news: News) -> Board { news.map(status => status?.promises else []) }

// Only gossip tells of promises.
pub spec fn Envelope.promises(self) -> Board {
  if @message is :gossip(news) { promises_in(news.value) } else { [] }
}

pub fn gossip_to_kiosks(museum: Museum, from: NodeId, take news: News) -> List<Envelope> {
  claim every envelope in result { envelope.promises() == promises_in(old news) }

  message = Message.gossip(Frozen.of(news))
  ids_below(museum.kiosks.size).filter(to => to != from).map(to => Envelope { from, to, message })
}
