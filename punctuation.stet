// Works out which of a pattern's punctuation belongs to which item, so that it can be left out with
// that item. An item is a field, or brackets that have one in them.
//
// A `literal` is the text beside an item, in pieces that can't be split: a character, a tag, or
// brackets or a pair of tags with no field in them.
import unicode
import ./marks { is_dash }
import ./tags { without_tags }

// What's between two items. A word such as "y" is only shown before its own item, but the separator
// on either side of it may stand in for another.
pub data Gap { separator: Text = "", word: Text = "", after_word: Text = "" }

// Shares out the text before the first item. Returns what leads all of the items, and then that
// one's prefix.
pub fn share_leading(literal: [Text]) -> (Text, Text) {
  (_, end) = find_dividers(literal) else (0, 0)
  (literal[..end].join(""), literal[end..].join(""))
}

// Shares out the text between two items. Returns the first one's suffix, the gap, and the second
// one's prefix. With `period_divides`, a period that's all of the text is a separator.
pub fn share_between(literal: [Text], period_divides: Bool) -> (Text, Gap, Text) {
  if period_divides and literal is ["."] { return ("", Gap { separator: "." }, "") }

  (start, end) = find_dividers(literal) else (count_periods(literal), literal.size)
  (literal[..start].join(""), Gap.parse(literal[start..end]), literal[end..].join(""))
}

// Shares out the text after the last item. Returns that one's suffix, and then what trails all of
// the items.
pub fn share_trailing(literal: [Text]) -> (Text, Text) {
  if literal.is_empty() { return ("", "") }

  (start, _) = find_dividers(literal) else (literal.size, literal.size)

  // A word at the end, such as "-san" or "様", is for the whole name and not for its last field.
  end = if literal[..start].any(piece => has_letter(piece)) {
    count_periods(literal)
  } else {
    start
  }

  (literal[..end].join(""), literal[end..].join(""))
}

fn Gap.parse(literal: [Text]) -> Gap {
  // A symbol with no letters, such as "*", is part of the separator.
  word = range_around(literal.size, at => not divides(literal, at))
  if word is not some((first, end))
      or literal[first..end].find_where(has_letter) is not some(lead) {
    return Gap { separator: literal.join("") }
  }

  // So are the marks that tie a word to the item before it, such as the first hyphen of "-al-".
  start = if first == 0 { lead } else { first }
  Gap {
    separator: literal[..start].join(""),
    word: literal[start..end].join(""),
    after_word: literal[end..].join(""),
  }
}

// Returns where the first divider starts and the last one ends.
fn find_dividers(literal: [Text]) -> (Size, Size)? {
  range_around(literal.size, at => divides(literal, at) or is_set_apart(literal[at]))
}

// Whether the piece has a space or a pause at one end, as a pair of tags around ", née" does.
fn is_set_apart(piece: Str) -> Bool {
  seen = without_tags(piece)
  [seen.first(), seen.last()].any(end => end is some(c) and (c.is_space() or is_pause(c)))
}

// Returns the shortest range that has every position that matches.
fn range_around(size: Size, matches: fn(Size) -> Bool) -> (Size, Size)? {
  var range: (Size, Size)? = none
  for at in 0..size {
    if matches(at) { range = (range?.0 else at, at + 1) }
  }

  range
}

fn divides(literal: [Text], at: Size) -> Bool {
  require at < literal.size

  seen = without_tags(literal[at])

  // A dash that touches a letter is part of a word, as in "al-" or "-san".
  is_in_word = seen is [c]
    and is_dash(c)
    and [at - 1, at + 1].any(
      near => literal.get(near) is some(next) and without_tags(next).any(unicode.is_letter)
    )

  not seen.is_empty() and seen.all(is_divider) and not is_in_word
}

fn count_periods(literal: [Text]) -> Size {
  literal.find_where(piece => piece != ".") else literal.size
}

fn has_letter(text: Str) -> Bool { text.char_list().any(unicode.is_letter) }

// Of the separators around absent items, the strongest stays, or the last of equals.
pub fn stronger(earlier: Str, later: Str) -> Str {
  if later.is_empty() { return earlier }
  if earlier.is_empty() or strength(later) >= strength(earlier) { later } else { earlier }
}

// A comma or a spaced dash divides a name more than a space does, and a space more than a hyphen.
fn strength(separator: Str) -> Int {
  if separator.is_empty() { return 0 }

  chars = without_tags(separator)
  is_spaced = chars.any(c => c.is_space())
  if chars.any(is_pause) or (is_spaced and chars.any(is_joiner)) {
    3
  } else if is_spaced {
    2
  } else {
    1
  }
}

pub fn is_divider(c: Char) -> Bool { c.is_space() or is_pause(c) or is_joiner(c) }

fn is_pause(c: Char) -> Bool { is_comma(c) or c is ':' | '!' | '?' | '：' | '！' | '？' }

fn is_joiner(c: Char) -> Bool {
  is_dash(c) or c is '/' | '|' | '·' | '•' | '・' | '･' | '‧' | '＝'
}

// Whether it's punctuation that Unicode names a comma or a semicolon, or else the Burmese comma.
fn is_comma(c: Char) -> Bool {
  match c {
    ',' | ';' | '、' | '､' | '，' | '；' => true
    // Their vertical and small forms.
    '\u{fe10}' | '\u{fe11}' | '\u{fe14}' | '\u{fe50}' | '\u{fe51}' | '\u{fe54}' => true
    // Reversed, turned, raised, stacked and medieval ones.
    '\u{204f}' | '\u{2e32}' | '\u{2e34}' | '\u{2e35}' | '\u{2e41}' | '\u{2e49}' | '\u{2e4c}' => true
    // Armenian, Arabic, N'Ko, Burmese and Ethiopic.
    '\u{55d}' | '\u{60c}' | '\u{61b}' | '\u{7f8}' | '\u{104a}' | '\u{1363}' | '\u{1364}' => true
    // Mongolian, Lisu, Vai and Bamum.
    '\u{1802}' | '\u{1808}' | '\u{a4fe}' | '\u{a60d}' | '\u{a6f5}' | '\u{a6f6}' => true
    // Newa, Medefaidrin and SignWriting.
    '\u{1144d}' | '\u{1145a}' | '\u{16e97}' | '\u{1da87}' | '\u{1da89}' => true
    else => false
  }
}
