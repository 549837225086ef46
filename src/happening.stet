// What a run records, and the timeline puts into words.
import ./layout { Playlist }
import ./museum { ChapterId, KioskId }
import ./network { Percent }
import ./planner { Situation }
import ./promise { Time }
import ./protocol { NodeId }

pub type Happening =
  // Each action has one of these outcomes. Walkers begin and leave sessions as other visitors do.
  | crashed(NodeId)
  | restarted(NodeId)
  | cut_off(List<NodeId>)
  | healed
  | loss_set(Percent)
  | set_out(route: Size, visitor: Text)
  | began_session(KioskId, visitor: Text)
  | left(KioskId, visitor: Text)
  | left_unseen(KioskId, visitor: Text)  // The kiosk is down, so the session goes on.
  | freed(KioskId, visitor: Text)        // A reset ended the session that they had left behind.
  // Or else it had no effect, for one of these reasons.
  | already_down(NodeId)
  | already_running(NodeId)
  | turned_away(KioskId, visitor: Text)  // The screen is dark or in use.
  | had_no_session(KioskId, visitor: Text)
  | nothing_to_reset(KioskId)
  // The kiosks do the rest by themselves.
  | timed_out(KioskId, visitor: Text)
  | noticed(KioskId, Situation)
  | fetched(KioskId, ChapterId)
  | adopted(KioskId, Situation)
  | switched(KioskId, Playlist)

pub data Entry { at: Time, what: Happening }
