import ./parse { complaint, read_plan, start }

test "a line can't hide behind an unusual line break" {
  before = each("# The horn", "operate tail # always", "switch horn off on")
  (line_break, number) = each(
    ("\r", ""),
    ("\u{b}", ""),
    ("\u{c}", ""),
    ("\u{85}", ", U+0085"),
    ("\u{2028}", ", U+2028"),
    ("\u{2029}", ", U+2029"),
  )
  expect complaint("{before}{line_break}wire red 8A battery ground")
    == "this line has a line break other than LF or CR LF{number}"
}

test "a spare carriage return or a page break hides nothing, so it's allowed" {
  expect complaint("\u{c}\noperate tail\r\r\n") == ""
}

test "a character that can't be seen doesn't make a new position or terminal" {
  expect complaint("switch dip \u{a0} low high")
    == "this line has an invisible character, U+00A0, so type it again"
  expect complaint("wire red 8A battery ground\u{200b}")
    == "this line has an invisible character, U+200B, so type it again"
}

// Every character that Unicode calls a space, or says isn't drawn.
fn unseen_characters() -> List<Char> {
  var found = List<Char>()
  for code in 0..0x110000 {
    c = Char.of(u32(code)) else continue
    if c.is_space() or unicode.is_default_ignorable(c) { found.push(c) }
  }

  found
}

test "a plan means what it looks like, or else is refused" {
  (before, after) = each(
    ("switch dip ", " low high"),
    ("switch dip low ", "high"),
    ("wire red 8A battery ground", ""),
    ("wire red 8A ", "battery ground"),
  )
  expected = read_plan(start + before + after)
  for c in unseen_characters() {
    plan = read_plan("{start}{before}{c}{after}") catch _ { continue }
    expect plan == expected
  }
}

// Says for each code point whether it's in one of Unicode's categories L, M and N.
fn letters_accents_and_digits() -> List<Bool> {
  var is_listed = List.filled(0x110000, false)
  for name in ["L", "M", "N"] {
    ranges = unicode.category_ranges(name) else panic("Unicode has this category")
    for range in ranges.chunks(2) {
      for code in range[0]..=range[1] { is_listed[code] = true }
    }
  }

  is_listed
}

test "beyond ASCII, a name may have just the letters, accents and digits that are drawn" {
  set_time_limit(120s)
  is_listed = letters_accents_and_digits()
  for code in 0x80..0x110000 {
    c = Char.of(u32(code)) else continue
    said = complaint("wire red 8A battery{c} ground")
    if is_listed[code] and not unicode.is_default_ignorable(c) {
      expect said == ""
    } else {
      expect said.starts_with("this line has ") and said.contains("U+{code.hex(4).upper_ascii()}")
    }
  }
}

test "a symbol is refused anywhere on a line, but not in a comment" {
  (line, symbol) = ("wire red 8A a b ", each('\u{2800}', '→', '\u{e000}'))
  at = each(0..=line.size)
  expect complaint("{line[..at]}{symbol}{line[at..]}").contains(", U+")
  expect complaint("{symbol}").contains(", U+")
  expect complaint("{line}# {symbol}") == ""
}

test "a name may be in any alphabet, and a comment may have any kind of space" {
  plan = read_plan(start + "wire grün 8A μπαταρία 接地\t# 8\u{a0}A\u{200b}")
  expect plan.terminals[2..] == ["μπαταρία", "接地"]
}
