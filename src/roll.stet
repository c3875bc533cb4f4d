// The center's classes, and the learners who are in them.
import time { Date }

pub type ClassId = distinct Int
pub type LearnerId = distinct Int

// A form shows the message that follows each `where`.
pub type ClassName = Text
  where not it.is_blank() and it.char_count() <= 30, "Enter a name of up to 30 characters."

pub type Room = Text
  where not it.is_blank() and it.char_count() <= 30, "Enter a room of up to 30 characters."

pub type PersonName = Text
  where not it.is_blank() and it.char_count() <= 60, "Enter a name of up to 60 characters."

pub data Class { key id: ClassId, name: ClassName, room: Room }

// Where a learner was on the evenings before `until`, back to the end of their previous stay. The
// class may have been removed since.
pub data Stay { class_id: ClassId?, until: Date }

// A learner who has withdrawn has no class. One who has never been invited has no account.
pub data Learner {
  key id: LearnerId,
  name: PersonName,
  class_id: ClassId?,
  account_id: Text? = none,
  past_stays: List<Stay> = [],  // oldest first
}

pub fn Learner.class_in(self, classes: [Class]) -> Class? {
  classes.first_where(class => class.id == @class_id)
}

pub fn Learner.class_on(self, evening: Date) -> ClassId? {
  // Someone with no past stays has been in their present class from the start.
  claim if @past_stays.is_empty() { result == @class_id }

  stay = @past_stays.first_where(it => evening < it.until) else return @class_id
  stay.class_id
}

// Puts them in a class, or in none, for the whole of tonight and from then on.
pub fn Learner.move_to(edit self, class_id: ClassId?, tonight: Date) {
  spec is_change = class_id != old @class_id
  claim every evening: Date {
    @class_on(evening)
      == if is_change and evening >= tonight { class_id } else { (old self).class_on(evening) }
  }

  claim identical(self, Learner { ..old self, class_id, past_stays: @past_stays })

  if class_id == @class_id { return }

  // This replaces any other change tonight, even one that was dated tomorrow in another time zone.
  if @past_stays.find_where(it => it.until >= tonight) is some(at) {
    @past_stays[at].until = tonight
    @past_stays.truncate(at + 1)
  } else {
    @past_stays.push(Stay { class_id: @class_id, until: tonight })
  }

  @class_id = class_id
}
