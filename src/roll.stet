// The center's classes, and the learners who are in them.

pub type ClassId = distinct Int
pub type LearnerId = distinct Int

// A form shows the message that follows each `where`.
pub type ClassName = Text
  where not it.is_blank() and it.char_count() <= 30, "Enter a name of up to 30 characters."

pub type Room = Text
  where not it.is_blank() and it.char_count() <= 30, "Enter a room of up to 30 characters."

pub type PersonName = Text
  where not it.is_blank() and it.char_count() <= 60, "Enter a name of up to 60 characters."

pub data Class { key id: ClassId, name: ClassName, room: Room }

// A learner who has withdrawn has no class. One who has never been invited has no account.
pub data Learner {
  key id: LearnerId,
  name: PersonName,
  class_id: ClassId?,
  account_id: Text? = none,
}

pub fn Learner.class_in(self, classes: [Class]) -> Class? {
  classes.first_where(class => class.id == @class_id)
}
