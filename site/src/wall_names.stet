// Chooses the names that the wall display has room for. Measuring the page would make it flicker,
// so this works out its height instead. The sizes are in em, and follow board_screen.css and
// board_ranking.css. src/wall.tests fails if they no longer do.
import ../../src/occupancy { OpenSession }
import ../../src/suggestions { ClassShare, Suggestion }
import ./board_ranking { is_waiting, names_left_out, queue_length }
import ./text_width { bold, bold_words, lines, plain, plain_words }

const height_under_header = 47.4
const session_width = 93.0
const most_session_height = 7.3
const panel_width = 33.8
const queue_width = 28.5

// These are the widths of a note such as "123 names left out", and of the mark "Waiting".
const note_width = 9.5
const waiting_width = 3.5

// A long title is drawn smaller, so that all six groups fit even with no names.
pub fn session_title_size(title: Str) -> F64 { min(1.5, 45.0 / bold(title)) }
pub fn queue_title_size(title: Str) -> F64 { min(1.15, (queue_width - 1.0) / bold(title)) }

pub fn top_title_size(title: Str) -> F64 {
  sizes = [2.7, 2.25, 1.8, 1.35]
  sizes.first_where(size => lines(bold_words(title), 26.0 / size) * size <= 2.7) else 0.9
}

// Returns how many of the people in the side room to name.
pub fn occupant_count(session: OpenSession) -> Int {
  for count in reverse 1..=session.occupants.size {
    if session_height(session, count) <= most_session_height { return count }
  }

  0
}

// Returns the groups with their true sizes, but only the names that fit. The first group has first
// call on the room, and each of the others always has a line.
pub fn groups_that_fit(groups: [Suggestion], session: OpenSession?) -> List<Suggestion> {
  strip = session.map(it => session_height(it, occupant_count(it)) + 1.0) else 0.0
  room = height_under_header - strip
  if groups.is_empty() or ranking_height(groups, session) <= room { return groups }

  var shown = groups.map(group => Suggestion {
    ..group,
    shares: group.shares.map(it => ClassShare { ..it, names: [] }),
  })

  for place in 0..min(groups.size, queue_length + 1) {
    // The classes take turns to add a name, until each has no more, or no more room.
    var turns = Deque<Int>()
    for class in 0..groups[place].shares.size { turns.push_back(class) }
    while turns.pop_front() is some(class) {
      count = shown[place].shares[class].names.size
      name = groups[place].shares[class].names.get(count) else continue
      shown[place].shares[class].names.push(name)
      if ranking_height(shown, session) <= room {
        turns.push_back(class)
      } else {
        shown[place].shares[class].names.truncate(count)
      }
    }
  }

  shown
}

// The strip is one line if it can be. Otherwise the names go under the label, the title and who
// started it, which an unfinished session follows with its date.
fn session_height(session: OpenSession, count: Int) -> F64 {
  title = bold(session.title) * session_title_size(session.title)
  started = plain(session.starter) + if session.is_running { 13.0 } else { 33.0 }
  var people = session.occupants[..count].map(it => bold(it.name) * 1.2)
  if count < session.occupants.size or count == 0 { people.push(note_width * 1.3) }

  if 11.0 + title + started + 3.0 + people.sum(it => it + 1.5) <= session_width { return 3.3 }
  heading_lines = lines([11.0 + title, started], session_width, gap: 1.0)
  2.4 + heading_lines * 1.45 + lines(people, session_width, gap: 1.5) * 1.72
}

fn ranking_height(groups: [Suggestion], session: OpenSession?) -> F64 {
  rest = groups[1..min(groups.size, queue_length + 1)]
  (gap, queue_frame) = (1.0, 4.4)
  top_height(groups[0], session) + gap + queue_frame + rest.sum(it => queue_row_height(it, session))
}

// Each class has a column, and there are up to three side by side.
fn top_height(group: Suggestion, session: OpenSession?) -> F64 {
  shares = group.shares.filter(it => not it.names.is_empty())
  columns = F64(shares.size.clamp(1, 3))
  width = (panel_width - (columns - 1.0)) / columns
  (header, note) = (7.1, if names_left_out(group) > 0 { 1.5 } else { 0.0 })
  var height = header + note
  for row in shares.chunks(3) {
    var tallest = 0.0
    for share in row {
      tallest = max(tallest, share_height(share, width, group, session))
    }

    height += 1.0 + tallest
  }

  height
}

fn share_height(share: ClassShare, width: F64, group: Suggestion, session: OpenSession?) -> F64 {
  heading = lines(plain_words("{share.name}, {share.room}"), width / 0.9) * 1.15
  lesson = share.needed_for.map(it => lines(plain_words("Needed for {it}"), width / 0.85) * 1.15)
  names = share.names.sum(name => {
    var pieces = bold_words(name)
    if is_waiting(name, group, session) { pieces.push(waiting_width) }
    lines(pieces, width / 1.2) * 1.62
  })

  0.95 + heading + names + (lesson else 0.0)
}

fn queue_row_height(group: Suggestion, session: OpenSession?) -> F64 {
  var heading: List<F64> = [bold(group.title) * queue_title_size(group.title)]
  if group.topic_id == session?.topic_id { heading.push(8.0) }  // "In the side room"
  if group.is_urgent { heading.push(6.6) }                      // "Needed next"

  width = queue_width / 0.92
  var pieces = List<F64>()
  for name in group.shares.flat_map(it => it.names) {
    words = plain_words("{name},")
    if is_waiting(name, group, session) {
      // A name and its mark stay together, and take whole lines if they need more than one.
      marked = words + [waiting_width]
      count = lines(marked, width)
      pieces.push(if count > 1.0 { count * width + 1.0 } else { marked.sum(it => it + 0.3) })
    } else {
      pieces += words
    }
  }

  if names_left_out(group) > 0 { pieces.push(note_width) }
  0.8 + lines(heading, queue_width, gap: 0.7) * 1.36 + lines(pieces, width) * 1.25
}
