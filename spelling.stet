// The changes that a pattern can ask for in a part: initials and capitals.
import unicode

// How a locale writes initials and capitals.
pub data Spelling {
  // Follows each initial.
  initial_mark: Text = ".",
  // Goes between the initials of separate words.
  initial_separator: Text = " ",
  // Whether the capital of i is İ and that of ı is I, as in Turkish and Azerbaijani.
  has_dotted_i: Bool = false,
}

// Returns the part's first letter, with its accents. It's only empty if the part is.
pub fn letter(part: Str) -> Str { find_letter(part) else unicode.first_graphemes(part, 1) }

// Returns an initial for each word. Hyphens stay, so "Jean-Paul Marie" becomes "J.-P. M.".
pub fn Spelling.initials(self, part: Str) -> Text {
  joined = part.replace(".-", "-")  // "J.-P." is one word.
  words = unicode.split_where(joined, is_between_words)
    .map(word => @hyphenated_initials(word))
    .filter(initials => initials != "")

  if words.is_empty() { letter(part) } else { words.join(@initial_separator) }
}

fn Spelling.hyphenated_initials(self, word: Str) -> Text {
  var initials = "", rest = word, hyphen: Str = ""
  while not rest.is_empty() {
    (piece, after) = unicode.split_prefix_where(rest, c => not is_hyphen(c))
    if find_letter(piece) is some(first) {
      if not initials.is_empty() { initials.add(hyphen) }
      initials.add(first)
      initials.add(@initial_mark)
    }

    hyphen = after.first_chars(1)
    rest = after[hyphen.size..]
  }

  initials
}

// A period divides words, so that "J.R.R." keeps all three initials.
fn is_between_words(c: Char) -> Bool { c.is_space() or c is '.' | '・' }

fn is_hyphen(c: Char) -> Bool { unicode.category(c) is :dash_punctuation }

// This skips quotation marks, and letters that look like them, such as the ʻ of "ʻIolani".
fn find_letter(text: Str) -> Str? {
  unicode.graphemes(text).first_where(grapheme => {
    grapheme.char_list().any(c => {
      unicode.is_digit(c) or (unicode.is_letter(c) and unicode.category(c) != :modifier_letter)
    })
  })
}

pub fn Spelling.upper(self, text: Str) -> Text {
  if @has_dotted_i { unicode.upper(text.replace("i", "İ")) } else { unicode.upper(text) }
}

pub fn Spelling.lower(self, text: Str) -> Text {
  if not @has_dotted_i { return unicode.lower(text) }
  unicode.lower(unicode.nfc(text).replace("I", "ı").replace("İ", "i"))
}
