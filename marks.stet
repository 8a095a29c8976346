// The kinds of character that aren't part of a name's words. Tidying, comparing and spelling have
// to agree on these.
import unicode

// Whether people type the character for a part that they don't have. A Japanese keyboard's hyphen
// key gives ー.
pub fn is_placeholder(c: Char) -> Bool {
  is_filler(c)
    or c is '$' | '+' | '<' | '=' | '>' | '^' | '`' | '|' | '~'
    or c is '＄' | '＋' | '＜' | '＝' | '＞' | '＾' | '\u{ff40}' | '｜' | '～'
    or c is 'ー' | 'ｰ'
}

// Whether the text is empty, or has only placeholders.
pub fn says_nothing(text: Str) -> Bool { text.chars.all(is_placeholder) }

// Whether the character is punctuation or can't be seen.
pub fn is_filler(c: Char) -> Bool {
  is_blank(c) or is_invisible(c) or is_dash(c) or unicode.category(c).label.starts_with("P")
}

// Whether it's drawn as a space. Unicode counts the braille blank as a symbol.
pub fn is_blank(c: Char) -> Bool { c.is_space() or c == '\u{2800}' }

// Whether it isn't drawn at all.
pub fn is_invisible(c: Char) -> Bool {
  unicode.is_default_ignorable(c) or (unicode.category(c) is :control and not c.is_space())
}

// Whether it's a hyphen or a dash, or else a swung dash or a minus sign, which are typed for one.
pub fn is_dash(c: Char) -> Bool {
  unicode.category(c) is :dash_punctuation or c is '⁓' | '\u{2212}' | '⁻' | '₋'
}
