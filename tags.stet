// Reads and pairs the HTML or XML tags in a pattern, such as <span class="family"> and </span>.
import unicode

pub type Kind = opening | closing | self_closing

// An attribute's value that has a field in it, and the tag's text since the last such value.
pub data Value { before: Text, text: Text }

// The name is in small letters. `end` is the text after the last of the values, or else all of it.
pub data Tag { kind: Kind, name: Text, values: List<Value>, end: Text }

// Returns the tag that the text begins with, and what follows it. A tag can only have a field in an
// attribute's value, so "<aka {middle}>" isn't one.
pub fn read_tag(text: Str) -> (Tag, Str)? {
  claim if result is some((_, after)) { after.size < text.size }

  if not text.starts_with("<") { return none }

  start = if text.starts_with("</") { "</" } else { "<" }
  (name, attributes) = unicode.split_prefix_where(try text.strip_prefix(start), is_in_name)
  next = try attributes.chars.first()
  if not (unicode.is_letter(try name.chars.first()) and (next.is_space() or next is '/' | '>')) {
    return none
  }

  var values = List<Value>(), end = "{start}{name}", rest = attributes, last = ' '
  while rest.next_char() is some(c) and c is not '<' | '{' {
    end.push_char(c)
    if c == '>' {
      kind: Kind = if start == "</" {
        :closing
      } else if last == '/' {
        :self_closing
      } else {
        :opening
      }

      return (Tag { kind, name: name.lower_ascii(), values, end }, rest)
    }

    last = c
    if c == '=' {
      (space, unspaced) = unicode.split_prefix_where(rest, each => each.is_space())
      (quote, value, after) = split_value(unspaced)
      end.add(space + quote)
      if value.cut_last('{').1 is some(field) {
        if start == "</" or not field.has('}') { return none }
        values.push(Value { before: replace(edit end, ""), text: value })
      } else {
        end.add(value)
      }

      end.add(quote)
      rest = after
    }
  }

  none
}

fn is_in_name(c: Char) -> Bool {
  unicode.is_letter(c) or c.is_digit() or c is '-' | '_' | ':' | '.'
}

// Returns the quote that's around an attribute's value, if any, then the value and what follows.
fn split_value(text: Str) -> (Str, Str, Str) {
  claim result.2.size <= text.size

  for quote in ["\"", "'"] {
    if text.strip_prefix(quote)?.cut_text(quote) is some((value, some(after))) {
      return (quote, value, after)
    }
  }

  (value, after) = unicode.split_prefix_where(text, c => not (c.is_space() or c is '<' | '>'))
  ("", value, after)
}

// The opening tags that a closing one may still pair with, by name and position.
pub type FreeTags { tags: List<(Text, Size)> }

pub fn FreeTags.new() -> FreeTags { FreeTags { tags: [] } }

// Takes the next tag, and returns the position of the one that it closes, if any. Those that were
// opened in between stay unpaired, so that pairs never cross.
pub fn FreeTags.pair(edit self, tag: Tag, position: Size) -> Size? {
  if tag.kind is :opening { @tags.push((tag.name, position)) }

  at = try @find_opening(tag)
  start = @tags[at].1
  @tags.truncate(at)
  start
}

pub fn FreeTags.has_opening_for(self, tag: Tag) -> Bool { @find_opening(tag) is not none }

// A closing tag pairs with the nearest free opening one of its name.
fn FreeTags.find_opening(self, tag: Tag) -> Size? {
  if tag.kind is :closing { @tags.find_last_where(((name, _)) => name == tag.name) } else { none }
}

// Returns the characters that a reader would see.
pub fn without_tags(text: Str) -> List<Char> {
  // This is a shortcut, since it's asked of the separators in each form.
  if not text.has('<') { return text.char_list() }

  var seen = List<Char>(), rest = text
  loop {
    decreases rest.size

    if read_tag(rest) is some((_, after)) {
      rest = after
    } else {
      seen.push(rest.next_char() else return seen)
    }
  }
}
