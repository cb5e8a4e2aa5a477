// Screens a plan's lines for characters that could make it mean other than what it looks like.
import unicode

// Says why a whole line, comment and all, can't be taken as one line.
pub fn bad_line_break(line: Str) -> Text? {
  c = try line.trim().char_list().first_where(each => is_line_break(each))
  complaint_about("a line break other than LF or CR LF", c)
}

// Says why a line's text, without its comment, can't have one of its characters.
pub fn bad_character(code: Str) -> Text? {
  for word in code.words() {
    for c in word.chars {
      if c.is_unsafe_to_print() { return complaint_about("a control character", c) }
      if is_ascii(c) { continue }
      if is_invisible(c) {
        return complaint_about("an invisible character", c) + ", so type it again"
      }

      if unicode.category(c).label[0] is not 'L' | 'M' | 'N' {
        return complaint_about("a character that isn't ASCII, a letter, an accent or a digit", c)
      }
    }
  }

  none
}

fn complaint_about(what: Str, c: Char) -> Text {
  number = if is_ascii(c) { "" } else { ", U+{Int(c).hex(4).upper_ascii()}" }
  "this line has {what}{number}"
}

fn is_ascii(c: Char) -> Bool { Int(c) <= 0x7f }

// An editor may start a new line at any of these. What follows would then look like a line of the
// plan, but be read as part of a comment, or as more positions of a switch.
fn is_line_break(c: Char) -> Bool {
  c is '\r' | '\u{b}' | '\u{c}' | '\u{85}' | '\u{2028}' | '\u{2029}'
}

// Text that's pasted from a web page often has these. They don't end a word, so they'd make a name
// that looks like another, or like nothing at all. Unicode counts a few as letters or accents.
fn is_invisible(c: Char) -> Bool {
  (c.is_space() and not is_ascii(c)) or unicode.is_default_ignorable(c)
}
