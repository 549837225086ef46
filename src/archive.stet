// The archive's rules. It has every chapter's content and no screen, and it decides nothing.
import ./museum { Museum, ids_below }
import ./promise { Time }
import ./protocol { Envelope, News, Status, archive_id, gossip_to_kiosks }

pub fn status(museum: Museum, now: Time) -> Frozen<Status> {
  Frozen.of(Status { made_at: now, stored: Set.of(ids_below(museum.chapters.size)) })
}

pub fn tick(museum: Museum, now: Time) -> List<Envelope> {
  claim every envelope in result {
    every promises in envelope.promises() { promises.is_empty() }
  }

  var news: News = List.filled(museum.kiosks.size, none)
  news.push(status(museum, now))
  gossip_to_kiosks(museum, archive_id(museum), news)
}

pub fn receive(envelope: Envelope) -> Envelope? {
  claim if result is some(reply) { reply.promises().is_empty() }

  :fetch(chapter) = envelope.message else return none
  Envelope { from: envelope.to, to: envelope.from, message: :content(chapter) }
}
