// Puts the log's entries into words, for staff.
import fields
import time { Date, TimeOfDay }
import ./access { StaffPass }
import ./account
import ./center_clock { CenterClock }
import ./entries { Entry, Event }
import ./state { State }

pub type Kind = arrival | departure | lesson | catch_up

pub data Line {
  key number: Int,
  kind: Kind,
  what: Text,
  evening: Date,
  time: TimeOfDay?,  // Only an arrival or a departure has one.
  taught_to: Text,
  author: Text,
  logged_on: Date,
  logged_at: TimeOfDay,
  replaces: Int?,
  reason: Text,
  is_strike_out: Bool,
  replaced_by: Int?,
  may_correct: Bool,
}

pub Line is fields.Fields

pub fn Line.new(db: State, pass: StaffPass, clock: CenterClock, entry: Entry) -> Line {
  (kind, what) = describe(db, pass, entry.event)
  taught_ids = if entry.event is :teaching(taught) { taught.learner_ids } else { [] }
  replaced_by = db.replacement_of(entry.number)
  Line {
    number: entry.number,
    kind,
    what,
    evening: entry.evening,
    time: if entry.event is :movement(moved) { clock.time_of(moved.at) } else { none },
    taught_to: taught_ids.map(id => Text(access.learner(db, pass, id).name)).sorted().join(", "),
    author: account.name_of(db, entry.author_id),
    logged_on: clock.evening_of(entry.logged_at),
    logged_at: clock.time_of(entry.logged_at),
    replaces: entry.replaces(),
    reason: entry.correction?.reason else "",
    is_strike_out: entry.is_strike_out(),
    replaced_by,
    may_correct: replaced_by is none and pass.may_correct(entry),
  }
}

fn describe(db: State, pass: StaffPass, event: Event) -> (Kind, Text) {
  match event {
    :movement(moved) => {
      learner = access.learner(db, pass, moved.learner_id)
      match moved.direction {
        :arrived => (:arrival, "{learner.name} arrived")
        :left => (:departure, "{learner.name} left")
      }
    }
    :teaching(taught) => {
      topic = access.topic(db, pass, taught.topic_id)
      class_id = taught.class_id else return (:catch_up, "Catch-up on {topic.title}")
      (:lesson, "{access.class(db, pass, class_id).name}'s lesson on {topic.title}")
    }
  }
}
