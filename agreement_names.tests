import ./calendars { date }

test "an agreement needs a name that someone could see" {
  blank = each("", " ", "\t\r\n", "\u{a0}\u{3000}", "\u{200b}", "\u{3164}", "\u{0}")
  expect shortened_period(3, blank, date("2026-11-02")) fails :unnamed_agreement
}

test "a character that's printed as a blank isn't a name" {
  blank = each(
    "\u{2800}",
    "\u{13441}",
    "\u{13442}",
    "\u{16fe4}",
    "\u{1d159}",
    "\u{2d7f}",   // The Tifinagh joiner.
    "\u{1107f}",  // The Brahmi joiner.
    "\u{fffc}",   // What a pasted picture or attachment leaves in plain text.
    " \u{2800}\u{200b}\u{2800}",
  )
  expect shortened_period(3, blank, date("2026-11-02")) fails :unnamed_agreement
}

test "punctuation or a symbol alone isn't a name" {
  unnamed = each("-", " ?? ", "—", "\u{3164}-", "\u{2801}")
  expect shortened_period(3, unnamed, date("2026-11-02")) fails :unnamed_agreement
}

test "one visible letter or digit makes a name, in any script" {
  visible = each("é", "Ж", "ع", "א", "क", "ก", "契", "계", "٧", "\u{20000}")
  name = "\u{200b} {visible}\n"
  expect shortened_period(3, name, date("2026-11-02")).agreement?.name == name
}

fn is_name(c: Char) -> Bool {
  _ = shortened_period(3, "{c}", Date { year: 2026, month: 11, day: 2 }) catch _ { return false }
  true
}

fn all_chars() -> List<Char> {
  List.filled_by(0x110000, code => u32(code)).filter_map(code => Char.of(code))
}

test "no character that's unprintable, or takes up no room, is a name" {
  unseen = all_chars().filter(c => not unicode.is_printable(c) or unicode.char_width(c) == 0)
  expect unseen.first_where(is_name) is none
}

test "no character but a letter or a digit is a name" {
  others = all_chars().filter(c => not unicode.is_letter(c) and not unicode.is_digit(c))
  expect others.first_where(is_name) is none
}

test "a character that isn't a name doesn't become one beside another" {
  parts = ["-", "€", " ", "\u{301}", "\u{200b}", "\u{3164}", "\u{1160}", "\u{13441}"]
  name = "{parts[each(0..parts.size)]}{parts[each(0..parts.size)]}"
  expect shortened_period(3, name, date("2026-11-02")) fails :unnamed_agreement
}

test "every letter or digit that shows is a name, apart from two blank hieroglyphs" {
  shown = all_chars().filter(c => unicode.char_width(c) > 0 and not unicode.is_default_ignorable(c))
  refused = shown.filter(c => (unicode.is_letter(c) or unicode.is_digit(c)) and not is_name(c))
  expect refused == ['\u{13441}', '\u{13442}']
}

test "an agreement's name is kept as it's written, for a period of any length" {
  name = each("7", " Mandate 4471 ", "口座振替契約", "#7", "N/A", "ー", "契約", " é ")
  expect shortened_period(each(0, 9, 10, 30), name, date("2026-11-02")).agreement?.name == name
}
