// The sizes of the wall display's session strip and ranking. Measuring the page would make it
// flicker, so this works them out. Each is in em, and names the style rules or the words that it
// follows. Sums are rounded to the safe side, and src/wall.tests fails if something no longer fits.
import ../../src/occupancy { OpenSession }
import ../../src/suggestions { ClassShare, Suggestion }
import ./board_groups { is_waiting, names_left_out, queue_length }
import ./text_width { bold, bold_words, lines, plain, plain_words, space_width }

// ## The whole screen, in board_screen.css
// A line of text is its font-size times the line-height of `.control-room`. The padding and border
// of a `.board-panel` are in style.css.

const height_under_header = 47.4  // `.wall`, less its padding, its header and one gap
const strip_gap = 1.0             // the gap of `.control-room`
const panel_gap = 1.0             // the gap of `.ranking`

const left_out_width = 9.5  // "123 names left out"
const waiting_width = 3.5   // "Waiting", in `.waiting`

pub fn room_for_ranking(strip_height: F64?) -> F64 {
  height_under_header - (strip_height.map(it => it + strip_gap) else 0.0)
}

pub fn ranking_height(groups: [Suggestion], session: OpenSession?) -> F64 {
  rest = groups[1..min(groups.size, queue_length + 1)]
  rows_height = rest.sum(it => queue_row_height(it, session))
  top_height(groups[0], session) + panel_gap + queue_frame_height + rows_height
}

// ## The session's strip, in board_screen.css

pub const most_session_height = 7.3  // the frame, one heading line and two lines of names

const session_width = 93.0           // `.wall`, less its own padding and that of `.board-panel`
const one_line_session_height = 3.3  // the padding and border of `.session`, and its `h2`
const session_frame_height = 2.4     // that padding and border, the row gap, and the taller `h2`
const session_gap = 3.0              // the column gap of `.session`

const session_title_font = 1.5  // the font-size of `.session h2`
const widest_session_title = 45.0  // about half of the strip
const session_label_width = 11.0  // "Unfinished session" in `.eyebrow`, with the gap after it
const started_by_width = 13.0  // "Started by … at 12:00 PM", without the name
const started_by_with_date_width = 33.0  // that and "on Wednesday, September 30, 2027"
const session_heading_gap = 1.0  // the column gap of `.session > div`
const session_heading_line = 1.45  // a line of `.session > div`, with its row gap

const occupant_font = 1.2       // the font-size of `.session li`
const occupant_note_font = 1.3  // that size, with some to spare, for a note in place of names
const occupant_gap = 1.5        // the column gap of `.session ul`
const occupant_line = 1.72      // a line of `.session li`, with the row gap of `.session ul`

// A long title is drawn smaller, here and below, so that all six groups fit even with no names.
pub fn session_title_size(title: Str) -> F64 {
  min(session_title_font, widest_session_title / bold(title))
}

// The strip is one line if it can be. Otherwise the names go under the label, the title and who
// started it, which an unfinished session follows with its date.
pub fn session_height(session: OpenSession, named: Int) -> F64 {
  title = session_label_width + bold(session.title) * session_title_size(session.title)
  wording = if session.is_running { started_by_width } else { started_by_with_date_width }
  started = plain(session.starter) + wording
  var people = session.occupants[..named].map(it => bold(it.name) * occupant_font)
  if named < session.occupants.size or named == 0 {
    people.push(left_out_width * occupant_note_font)
  }

  if title + started + session_gap + people.sum(it => it + occupant_gap) <= session_width {
    return one_line_session_height
  }

  heading_lines = lines([title, started], session_width, gap: session_heading_gap)
  name_lines = lines(people, session_width, gap: occupant_gap)
  session_frame_height + heading_lines * session_heading_line + name_lines * occupant_line
}

// ## The first group, in board_ranking.css

const top_width = 33.8  // `.wall .ranking` in board_screen.css, less the padding of `.board-panel`
const top_frame_height = 7.1  // the padding and border of `.top`, and its header
const top_note_height = 1.5  // a line of `.top .more`, with its margin and the gap of `.top`

const top_title_font = 2.7  // the font-size of `.top .topic`
const top_title_fonts = [top_title_font, 2.25, 1.8, 1.35]  // to try in turn
const least_top_title_font = 0.9  // for a title that fits in none of those
const top_title_width = 26.0  // `.top header`, less its gap and `.count`

const most_shares_in_row = 3     // as many of the `minmax` in `.shares` as fit in `top_width`
const share_gap = 1.0            // the gap of `.shares`, and that of `.top` above the first row
const share_frame_height = 0.95  // the padding and border of `.share`, and the margins inside it
const share_heading_font = 0.9   // the font-size of `.share h3`
const share_heading_line = 1.15  // a line of that
const share_name_font = 1.2      // the font-size of `.share li`
const share_name_line = 1.62     // a line of that
const share_lesson_font = 0.85   // the font-size of `.share p`
const share_lesson_line = 1.15   // a line of that

// However many lines the title takes, they're no taller than one at its full size.
pub fn top_title_size(title: Str) -> F64 {
  fitting = top_title_fonts.first_where(size => {
    lines(bold_words(title), top_title_width / size) * size <= top_title_font
  })

  fitting else least_top_title_font
}

// Each class has a column, and they wrap into rows.
fn top_height(group: Suggestion, session: OpenSession?) -> F64 {
  shares = group.shares.filter(it => not it.names.is_empty())
  columns = F64(shares.size.clamp(1, most_shares_in_row))
  width = (top_width - (columns - 1.0) * share_gap) / columns
  var height = top_frame_height + if names_left_out(group) > 0 { top_note_height } else { 0.0 }
  for row in shares.chunks(most_shares_in_row) {
    var tallest = 0.0
    for share in row {
      tallest = max(tallest, share_height(share, width, group, session))
    }

    height += share_gap + tallest
  }

  height
}

fn share_height(share: ClassShare, width: F64, group: Suggestion, session: OpenSession?) -> F64 {
  heading_lines = lines(plain_words("{share.name}, {share.room}"), width / share_heading_font)
  lesson = share.needed_for.map(title => {
    lines(plain_words("Needed for {title}"), width / share_lesson_font) * share_lesson_line
  })

  names = share.names.sum(name => {
    var pieces = bold_words(name)
    if is_waiting(name, group, session) { pieces.push(waiting_width) }
    lines(pieces, width / share_name_font) * share_name_line
  })

  share_frame_height + heading_lines * share_heading_line + names + (lesson else 0.0)
}

// ## The groups after it, in board_ranking.css

const queue_frame_height = 4.4  // the padding and border of `.queue`, its `.eyebrow` and `.more`
const queue_width = 28.5  // `top_width`, less `.place`, `.size` and the gaps of `.queue li`
const queue_row_frame_height = 0.8  // the padding and border of `.queue li`, and the taller title

const queue_title_font = 1.15    // the font-size of `.queue .topic`
const queue_title_margin = 1.0   // its margin, with some to spare
const in_room_width = 8.0        // "In the side room" and its icon, in `.queue .why`
const needed_next_width = 6.6    // "Needed next" and its icon, likewise
const queue_heading_gap = 0.7    // the margins of `.queue .topic` and `.queue .why`
const queue_heading_line = 1.36  // a line of `.queue li`

const queue_names_font = 0.92  // the font-size of `.names`
const queue_names_line = 1.25  // a line of that

pub fn queue_title_size(title: Str) -> F64 {
  min(queue_title_font, (queue_width - queue_title_margin) / bold(title))
}

fn queue_row_height(group: Suggestion, session: OpenSession?) -> F64 {
  var heading: List<F64> = [bold(group.title) * queue_title_size(group.title)]
  if group.topic_id == session?.topic_id { heading.push(in_room_width) }
  if group.is_urgent { heading.push(needed_next_width) }

  width = queue_width / queue_names_font
  var pieces = List<F64>()
  for name in group.shares.flat_map(it => it.names) {
    words = plain_words("{name},")
    if is_waiting(name, group, session) {
      pieces.push(marked_name_width(words + [waiting_width], width))
    } else {
      pieces += words
    }
  }

  if names_left_out(group) > 0 { pieces.push(left_out_width) }
  heading_height = lines(heading, queue_width, gap: queue_heading_gap) * queue_heading_line
  queue_row_frame_height + heading_height + lines(pieces, width) * queue_names_line
}

// A name and its mark stay together, by `.names .member:has(.waiting)`. If they need more than one
// line they take whole ones, and the comma after them begins another.
fn marked_name_width(pieces: [F64], line: F64) -> F64 {
  (count, comma_width) = (lines(pieces, line), 1.0)
  if count > 1.0 { count * line + comma_width } else { pieces.sum(it => it + space_width) }
}
