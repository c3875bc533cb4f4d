// The center's classes, and the learners who are in them.

pub type ClassId = distinct Int

// A form shows the message that follows each `where`.
pub type ClassName = Text
  where not it.is_blank() and it.char_count() <= 30, "Enter a name of up to 30 characters."

pub type Room = Text
  where not it.is_blank() and it.char_count() <= 30, "Enter a room of up to 30 characters."

pub data Class { key id: ClassId, name: ClassName, room: Room }
