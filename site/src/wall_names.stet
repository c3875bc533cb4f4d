// Chooses the names that the wall display has room for.
import ../../src/occupancy { OpenSession }
import ../../src/suggestions { ClassShare, Suggestion }
import ./board_groups { queue_length }
import ./wall_sizes { ranking_height, room_for_ranking, session_height }

// Returns how many of the people in the side room to name.
pub fn occupant_count(session: OpenSession) -> Int {
  for count in reverse 1..=session.occupants.size {
    if session_height(session, count) <= wall_sizes.most_session_height { return count }
  }

  0
}

// Returns the groups with their true sizes, but only the names that fit. The first group has first
// call on the room, and each of the others always has a line.
pub fn groups_that_fit(groups: [Suggestion], session: OpenSession?) -> List<Suggestion> {
  room = room_for_ranking(session.map(it => session_height(it, occupant_count(it))))
  if groups.is_empty() or ranking_height(groups, session) <= room { return groups }

  var shown = groups.map(group => Suggestion {
    ..group,
    shares: group.shares.map(it => ClassShare { ..it, names: [] }),
  })

  for place in 0..min(groups.size, queue_length + 1) {
    // The classes take turns to add a name, until each has no more, or no more room.
    var turns = Deque<Int>()
    for class in 0..groups[place].shares.size { turns.push_back(class) }
    while turns.pop_front() is some(class) {
      count = shown[place].shares[class].names.size
      name = groups[place].shares[class].names.get(count) else continue
      shown[place].shares[class].names.push(name)
      if ranking_height(shown, session) <= room {
        turns.push_back(class)
      } else {
        shown[place].shares[class].names.truncate(count)
      }
    }
  }

  shown
}
