// The changes that a pattern can ask for in a part: initials and capitals.
import unicode
import ./marks { is_blank, is_dash, is_filler }

// How a locale writes initials and capitals.
pub data Spelling {
  // Follows each initial.
  initial_mark: Text = ".",
  // Goes between the initials of separate words.
  initial_separator: Text = " ",
  // Whether the capital of i is İ and that of ı is I, as in Turkish and Azerbaijani.
  has_dotted_i: Bool = false,
}

// Returns the part's first letter with its accents, or else its first symbol. It's only empty if
// the part is.
pub fn letter(part: Str) -> Str {
  find_letter(part) else find_symbol(part) else unicode.first_graphemes(part, 1)
}

// Whether the part has a letter or a digit to be its initial.
pub fn has_initial(part: Str) -> Bool { part.chars.any(can_be_initial) }

// Returns an initial for each word. Hyphens stay, so "Jean-Paul Marie" becomes "J.-P. M.".
pub fn Spelling.initials(self, part: Str) -> Text {
  words = unicode.split_where(with_plain_abbreviations(part), is_between_words)
    .map(word => @hyphenated_initials(word))
    .filter(initials => initials != "")

  if words.is_empty() { letter(part) } else { words.join(@initial_separator) }
}

// Drops the ª of "M.ª" and the first period of "J.-P.", since each of those is one word.
fn with_plain_abbreviations(part: Str) -> Text {
  var kept = "", rest = part, last = ' '
  while rest.next_char() is some(c) {
    if is_period(c) and unicode.is_letter(last) and rest.chars.first() is some('ª' | 'º') {
      _ = rest.next_char()
    } else if not is_accent(c) {
      last = c
    }

    if not (is_period(c) and rest.chars.first() is some(next) and is_dash(next)) {
      kept.push_char(c)
    }
  }

  kept
}

fn is_accent(c: Char) -> Bool { unicode.category(c) is :nonspacing_mark | :spacing_mark }

fn Spelling.hyphenated_initials(self, word: Str) -> Text {
  var initials = "", rest = word, hyphen: Str = ""
  while not rest.is_empty() {
    decreases rest.size

    (piece, after) = unicode.split_prefix_where(rest, c => not is_dash(c))
    if find_letter(piece) is some(first) {
      if not initials.is_empty() { initials.add(hyphen) }
      initials.add(first)
      initials.add(@initial_mark)
    }

    hyphen = after.first_chars(1)
    rest = after[hyphen.size..]
  }

  initials
}

// A period divides words, so that "J.R.R." keeps all three initials.
fn is_between_words(c: Char) -> Bool { is_blank(c) or is_period(c) or c is '・' | '･' }

fn is_period(c: Char) -> Bool { c is '.' | '．' }

fn find_letter(text: Str) -> Str? {
  unicode.graphemes(text).first_where(grapheme => grapheme.char_list().any(can_be_initial))
}

// This skips letters that look like quotation marks, such as the ʻ of "ʻIolani", and those that are
// invisible, such as the Hangul filler.
fn can_be_initial(c: Char) -> Bool {
  unicode.is_digit(c)
    or (unicode.is_letter(c)
      and unicode.category(c) != :modifier_letter
      and not unicode.is_default_ignorable(c))
}

fn find_symbol(text: Str) -> Str? {
  unicode.graphemes(text).first_where(grapheme => not grapheme.char_list().all(is_filler))
}

pub fn Spelling.upper(self, text: Str) -> Text {
  if @has_dotted_i { unicode.upper(text.replace("i", "İ")) } else { unicode.upper(text) }
}

pub fn Spelling.lower(self, text: Str) -> Text {
  if not @has_dotted_i { return unicode.lower(text) }
  unicode.lower(unicode.nfc(text).replace("I", "ı").replace("İ", "i"))
}

// An initial begins a word, so it's never the sigma that ends one.
pub fn Spelling.lower_initials(self, initials: Str) -> Text { @lower(initials).replace("ς", "σ") }

// Makes the first character a capital. One that stands for several letters, as "ǆ" and "ﬁ" do, only
// gets a capital for the first of them.
pub fn Spelling.capital(self, text: Str) -> Text {
  var rest = text
  first = rest.next_char() else return ""
  if unicode.lower_char(first) != first { return text }

  title = if @has_dotted_i and first == 'i' { 'İ' } else { unicode.title_char(first) }
  upper = unicode.upper("{first}")
  if title != first or upper.char_count() == 1 { return "{title}{rest}" }

  head = upper.first_chars(1)
  "{head}{unicode.lower(upper.trim_prefix(head))}{rest}"
}
