// Telling apart the names of learners, classes and topics.
import unicode

// Whether they differ only in case, in the amount of space, or in characters that can't be seen.
pub fn read_alike(one: Str, other: Str) -> Bool { as_read(one) == as_read(other) }

fn as_read(name: Str) -> Text {
  visible = unicode.split_where(name, unicode.is_default_ignorable).join("")
  unicode.name_key(unicode.words(visible).join(" "))
}
