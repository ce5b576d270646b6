// Decides whether some text could name an agreement.

part of notice_period

// A name with no visible letter or digit, such as the "-" that an export writes for an empty field,
// wouldn't lead anyone to the agreement.
fn is_unnamed(name: Str) -> Bool {
  claim if name.is_empty() { result }
  claim if name.chars.all(c => c.is_space() or unicode.is_default_ignorable(c)) { result }

  // Without this, the other claims would hold if every name were refused.
  claim if name.chars.any(c => c is '0'..='9' | 'A'..='Z' | 'a'..='z') { not result }

  not name.chars.any(c => (unicode.is_letter(c) or unicode.is_digit(c)) and not is_invisible(c))
}

// Some letters leave no mark, such as the Hangul fillers. Unicode doesn't say so of the two
// Egyptian blanks, so they're listed here.
fn is_invisible(letter: Char) -> Bool {
  unicode.is_default_ignorable(letter)
    or unicode.char_width(letter) == 0
    or letter is '\u{13441}' | '\u{13442}'
}
