// What the board says of its groups. The markup and the wall's sizes both go by these.
import ../../src/occupancy { OpenSession }
import ../../src/suggestions { Suggestion }
import ./session_panel { running_topic }

// Nobody scrolls a screen on the wall, so the queue stops at what fits.
pub const queue_length = 5

// The wall display is given groups with only the names that fit.
pub fn names_left_out(group: Suggestion) -> Int {
  group.size - group.shares.sum(it => it.names.size)
}

// No two learners share a name, so that's enough to tell who is in the room.
pub fn is_waiting(name: Str, group: Suggestion, session: OpenSession?) -> Bool {
  group.topic_id == running_topic(session)
    and session is some(held)
    and not held.occupants.any(it => it.name == name)
}
