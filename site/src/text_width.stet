// Estimates the room that text takes in the wall's font, Arial. The widths are in em, and err on
// the wide side.

pub const space_width = 0.3

fn letter_width(letter: Char) -> F64 {
  match letter {
    ' ' | 'i' | 'j' | 'l' | 'f' | 't' | 'I' | '.' | ',' | '\'' => 0.3
    'r' | '-' => 0.36
    'm' | 'M' => 0.84
    'w' => 0.73
    'W' | '@' | '%' => 1.02
    'a'..='z' | '0'..='9' => 0.56
    '!'..='~' => 0.78
    '\u{80}'..='\u{52f}' => 1.0  // accented, Greek and Cyrillic
    else => 1.3
  }
}

pub fn plain(text: Str) -> F64 {
  var width = 0.0
  for letter in text.chars { width += letter_width(letter) }
  width
}

pub fn bold(text: Str) -> F64 { plain(text) * 1.1 }

// Returns the lines that pieces of these widths wrap to. One that's wider than a line is broken.
pub fn lines(pieces: [F64], line: F64, gap: F64 = space_width) -> F64 {
  var count = 0.0, used = line
  for piece in pieces {
    if used + gap + piece <= line {
      used += gap + piece
    } else {
      taken = (piece / line).ceil()
      count += taken
      used = piece - (taken - 1.0) * line
    }
  }

  count
}

pub fn plain_words(text: Str) -> List<F64> { text.words().list().map(plain) }
pub fn bold_words(text: Str) -> List<F64> { text.words().list().map(bold) }
