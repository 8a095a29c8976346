// Works out which of a pattern's punctuation belongs to which field, so that it can be left out
// with that field. It knows nothing of names.
import unicode
import ./problem { PatternError }

// `fields` has the text between each pair of braces. A group comes after those that are inside it,
// so the last is the whole pattern.
pub type Layout { pub readonly fields: List<Text>, groups: List<Group> }

// The whole pattern, or a part in brackets or quotes. It's shown if any of its items is.
type Group { opening: Text, items: List<Item>, closing: Text }

// The prefix and suffix touch the item, and are shown only with it. The gap comes before it.
type Item { gap: Gap, prefix: Text, body: Body, suffix: Text = "" }
type Body = field(Size) | group(Size)

// What's between two items. A word such as "y" is only shown before its own item, but the separator
// on either side of it may stand in for another.
type Gap { separator: Text = "", word: Text = "", after_word: Text = "" }

// A group whose end hasn't been read. `literal` is the text since its last item, in pieces that
// can't be split: a character, or brackets with no field in them.
type Draft { opener: Char?, opening: Text = "", items: List<Item> = [], literal: List<Text> = [] }

pub fn Layout.parse(pattern: Str) -> Layout fails PatternError {
  var layout = Layout { fields: [], groups: [] }
  var draft = Draft { opener: none }, outer = List<Draft>()
  var rest = unicode.trim(pattern)
  while rest.next_char() is some(c) {
    if c == '{' {
      (field, after) = rest.cut('}')
      rest = after else fail unmatched(pattern, c)
      draft.add(:field(layout.fields.size))
      layout.fields.push(field)
    } else if draft.opener is some(opener) and closes(opener, c) {
      inner = replace(edit draft, outer.pop() else panic("a bracket is inside the pattern"))
      if inner.items.is_empty() {
        draft.literal.push("{opener}{inner.literal.join("")}{c}")
      } else {
        draft.add(:group(layout.groups.size))
        layout.groups.push(inner.finish("{opener}", "{c}"))
      }
    } else if opens(c, rest) {
      outer.push(replace(edit draft, Draft { opener: c }))
    } else if unicode.category(c) is :close_punctuation {
      fail unmatched(pattern, c)
    } else {
      draft.literal.push("{c}")
    }
  }

  if draft.opener is some(opener) { fail unmatched(pattern, opener) }
  layout.groups.push(draft.finish("", ""))
  layout
}

fn unmatched(pattern: Str, mark: Char) -> PatternError {
  PatternError { pattern, problem: :unmatched(mark) }
}

// Shares out the text before a new item among the last item, the gap and the new item.
fn Draft.add(edit self, body: Body) {
  literal = replace(edit @literal, [])
  dividers = find_dividers(literal)
  if edit @items.last() is some(last) {
    (start, end) = dividers else (count_periods(literal), literal.size)
    last.suffix = literal[..start].join("")
    gap = Gap.parse(literal[start..end])
    @items.push(Item { gap, prefix: literal[end..].join(""), body })
  } else {
    (_, end) = dividers else (0, 0)
    @opening = literal[..end].join("")
    @items.push(Item { gap: Gap {}, prefix: literal[end..].join(""), body })
  }
}

fn Draft.finish(take self, opener: Str, closer: Str) -> Group {
  (start, _) = find_dividers(@literal) else (@literal.size, @literal.size)

  // A word at the end, such as "-san" or "様", is for the whole name and not for its last field.
  end = if @literal[..start].any(piece => has_letter(piece)) {
    count_periods(@literal)
  } else {
    start
  }

  var items = @items
  if edit items.last() is some(last) { last.suffix = @literal[..end].join("") }
  Group { opening: opener + @opening, items, closing: @literal[end..].join("") + closer }
}

fn Gap.parse(literal: [Text]) -> Gap {
  if not literal.any(piece => has_letter(piece)) { return Gap { separator: literal.join("") } }

  (start, end) =
    find_span(literal.size, at => not divides(literal, at)) else panic("a letter isn't a divider")
  Gap {
    separator: literal[..start].join(""),
    word: literal[start..end].join(""),
    after_word: literal[end..].join(""),
  }
}

// Returns where the first divider starts and the last one ends.
fn find_dividers(literal: [Text]) -> (Size, Size)? {
  find_span(literal.size, at => divides(literal, at))
}

// Returns the shortest range that has every position that matches.
fn find_span(size: Size, matches: fn(Size) -> Bool) -> (Size, Size)? {
  var span: (Size, Size)? = none
  for at in 0..size {
    if matches(at) { span = (span?.0 else at, at + 1) }
  }

  span
}

fn divides(literal: [Text], at: Size) -> Bool {
  [c] = literal[at].char_list() else return false

  // A dash that touches a letter is part of a word, as in "al-" or "-san".
  is_in_word = is_dash(c)
    and [at - 1, at + 1].any(near => literal.get(near) is some(next) and has_letter(next))

  is_divider(c) and not is_in_word
}

fn count_periods(literal: [Text]) -> Size {
  literal.find_where(piece => piece != ".") else literal.size
}

fn has_letter(text: Str) -> Bool { text.char_list().any(unicode.is_letter) }

fn is_divider(c: Char) -> Bool { c.is_space() or is_pause(c) or is_joiner(c) }

fn is_pause(c: Char) -> Bool {
  c is ',' | ';' | ':' | '!' | '?' | '、' | '，' | '；' | '：' | '！' | '？' | '،' | '؛'
}

fn is_joiner(c: Char) -> Bool {
  is_dash(c) or c is '/' | '|' | '·' | '•' | '・' | '･' | '‧' | '＝'
}

fn is_dash(c: Char) -> Bool { unicode.category(c) is :dash_punctuation }

// A straight single quote only opens before a field, since anywhere else it's an apostrophe.
fn opens(c: Char, rest: Str) -> Bool {
  if c == '\'' { return rest.starts_with(`{`) and rest.contains("'") }
  c is '"' | '“' | '”' | '‘' | '«' | '»' | '‹' | '›' or unicode.category(c) is :open_punctuation
}

fn closes(opener: Char, c: Char) -> Bool {
  match opener {
    '"' | '\'' => c == opener
    '“' | '„' | '”' => c is '“' | '”'
    '‘' | '‚' => c is '‘' | '’'
    '«' | '»' => c is '«' | '»'
    '‹' | '›' => c is '‹' | '›'
    '(' => c == ')'
    '[' => c == ']'
    else => c != '}' and unicode.category(c) is :close_punctuation
  }
}

// Puts a value in each field. An empty value is absent, and takes its punctuation with it.
pub fn Layout.fill(self, values: [Text]) -> Text {
  require values.size == @fields.size

  var filled = List<Text>()
  for group in @groups { filled.push(group.fill(values, filled)) }
  filled.pop() else panic("the whole pattern is a group")
}

fn Group.fill(self, values: [Text], groups: [Text]) -> Text {
  var text = "", separator: Str = ""
  for item in @items {
    separator = stronger(separator, item.gap.separator)
    value = match item.body {
      :field(at) => values[at][..]
      :group(at) => groups[at][..]
    }

    if value.is_empty() {
      separator = stronger(separator, item.gap.after_word)
      continue
    }

    if text.is_empty() {
      text.add(@opening)
    } else {
      text.add(separator)
      text.add(item.gap.word)
      text.add(item.gap.after_word)
    }

    separator = ""
    text.add(item.prefix)
    text.add(value)

    // "Jr." doesn't get a second period.
    text.add(if value.ends_with(".") { item.suffix.trim_prefix(".") } else { item.suffix })
  }

  if not text.is_empty() { text.add(@closing) }
  text
}

// Of the separators around absent items, the strongest stays, or the last of equals.
fn stronger(earlier: Str, later: Str) -> Str {
  if earlier.is_empty() or strength(later) >= strength(earlier) { later } else { earlier }
}

// A comma or a spaced dash divides a name more than a space does, and a space more than a hyphen.
fn strength(separator: Str) -> Int {
  chars = separator.char_list()
  is_spaced = chars.any(c => c.is_space())
  if chars.any(is_pause) or (is_spaced and chars.any(is_joiner)) {
    2
  } else if is_spaced {
    1
  } else {
    0
  }
}
