// Reads a pattern's text, and finds its fields and the brackets, quotes and tags around them.
import unicode
import ./problem
import ./punctuation
import ./tags

// Each opening has a closing, and the pairs nest. A partition is the part of a tag that follows an
// attribute's value, and comes before another or before the contents.
pub type Token = text(Text) | field(Text) | opening(Text) | partition(Text) | closing(Text)

// An opening bracket or quote, or else an opening tag's name and the position of its last token.
type Unclosed = bracket(Char) | tag(Text, Size)

pub fn read_tokens(pattern: Str) -> List<Token> fails problem.PatternError {
  var tokens = List<Token>(), unclosed = List<Unclosed>()
  var rest = unicode.trim(pattern), last = ' '
  loop {
    decreases rest.size

    if tags.read_tag(rest) is some((tag, after)) {
      add_tag(edit tokens, edit unclosed, tag, pattern)
      last = if tag.kind is :opening { ' ' } else { '>' }
      rest = after
      continue
    }

    c = rest.next_char() else break
    before = replace(edit last, if c == '<' { ' ' } else { c })
    if c == '{' {
      tokens.push(read_field(edit rest, pattern))
    } else if is_elision(before, c, rest) {
      tokens.push(:text("{c}"))
    } else if unclosed.find_last_where(each => each is :bracket(_)) is some(at)
        and unclosed[at] is :bracket(opener)
        and closes(opener, c) {
      unclosed.truncate(at)
      tokens.push(:closing("{c}"))
    } else if opens(before, c, rest, unclosed) {
      unclosed.push(:bracket(c))
      tokens.push(:opening("{c}"))
      last = ' '  // A word can start here, as it can after a < or an opening tag.
    } else if unicode.category(c) is :close_punctuation {
      fail unmatched(pattern, c)
    } else {
      tokens.push(:text("{c}"))
    }
  }

  if unclosed.last_where(each => each is :bracket(_)) is some(:bracket(mark)) {
    fail unmatched(pattern, mark)
  }

  pair_angles(edit tokens)
  tokens
}

spec fn are_among(unclosed: [Unclosed], token_count: Int) -> Bool {
  every each in unclosed {
    if each is :tag(_, start) { start < token_count }
  }
}

// Reads what follows an opening brace.
fn read_field(edit rest: Str, pattern: Str) -> Token fails problem.PatternError {
  (field, after) = rest.cut('}')
  rest = after else fail unmatched(pattern, '{')
  :field(field)
}

// A tag is text until a closing one pairs with it. One with a field in it is a group of markup,
// whose items are its values.
fn add_tag(edit tokens: List<Token>, edit unclosed: List<Unclosed>, tag: tags.Tag, pattern: Str) {
  proved require are_among(unclosed, tokens.size)

  claim if succeeds { are_among(unclosed, tokens.size) }

  if find_opening(unclosed, tag) is some((depth, start)) {
    unclosed.truncate(depth)
    pair_tags(edit tokens, start, tag.end)
    return
  }

  for at, value in tag.values {
    tokens.push(if at == 0 { :opening(value.before) } else { :partition(value.before) })
    var rest = value.text[..]
    while rest.next_char() is some(c) {
      tokens.push(if c == '{' { read_field(edit rest, pattern) } else { :text("{c}") })
    }
  }

  if tag.kind is :opening { unclosed.push(:tag(tag.name, tokens.size)) }
  tokens.push(if tag.values.is_empty() { :text(tag.end) } else { :closing(tag.end) })
}

// A closing tag pairs with the nearest free opening one of its name, in the same brackets or
// quotes. Returns that one's position, and its last token's.
fn find_opening(unclosed: [Unclosed], tag: tags.Tag) -> (Size, Size)? {
  if tag.kind is not :closing { return none }
  for depth, each in reverse unclosed {
    :tag(name, start) = each else return none
    if name == tag.name { return (depth, start) }
  }

  none
}

// Makes brackets of the opening tag whose last token is at `start`, and a closing one.
fn pair_tags(edit tokens: List<Token>, start: Size, closing: Str) {
  require start < tokens.size

  if tokens[start] is :text(opening) {
    tokens[start] = :opening(opening)
  } else if tokens[start] is :closing(end) {
    tokens[start] = :partition(end)
  }

  tokens.push(:closing(closing))
}

// A > pairs with the nearest free < in the same brackets or quotes, and they're brackets if a field
// is between them.
fn pair_angles(edit tokens: [Token]) {
  var free = List<Size>(), outer = List<List<Size>>(), last_field = -1
  for at in 0..tokens.size {
    match tokens[at] {
      :field(_) => last_field = at
      :opening(_) => outer.push(replace(edit free, []))
      :partition(_) => free.clear()
      :closing(_) => free = outer.pop() else []
      :text("<") => free.push(at)
      :text(">") => if free.pop() is some(start) and start < last_field {
        tokens[start] = :opening("<")
        tokens[at] = :closing(">")
      }
      :text(_) => {}
    }
  }
}

fn unmatched(pattern: Str, mark: Char) -> problem.PatternError {
  problem.PatternError { pattern, problem: :unmatched(mark) }
}

// Whether `c` is an apostrophe that ties a word to another or to a field, as in "d'{family}".
// Scripts without capitals have none, and may put a quote between two letters.
fn is_elision(before: Char, c: Char, rest: Str) -> Bool {
  c is '\'' | '’'
    and has_case(before)
    and rest.chars.first() is some(next)
    and (next == '{' or has_case(next))
}

fn has_case(c: Char) -> Bool { unicode.is_lower(c) or unicode.is_upper(c) }

fn opens(before: Char, c: Char, rest: Str, unclosed: [Unclosed]) -> Bool {
  // These are apostrophes too, unless they start a word or a field and are closed later.
  if c is '\'' | '’' {
    return (punctuation.is_divider(before) or rest.starts_with(`{`))
      and is_closed_later(c, rest, unclosed)
  }

  c is '"' | '\u{ff02}' | '“' | '”' | '‘' | '«' | '»' | '‹' | '›'
    or unicode.category(c) is :open_punctuation
}

// Whether the next quote of this kind ends a word, and is inside the same brackets and tags.
fn is_closed_later(quote: Char, text: Str, unclosed: [Unclosed]) -> Bool {
  var rest = text, before = ' ', depth = 0, opened = List<Text>()
  loop {
    decreases rest.size

    if tags.read_tag(rest) is some((tag, after)) {
      if tag.kind is :opening {
        opened.push(tag.name)
      } else if tag.kind is :closing and opened.find(tag.name) is some(at) {
        _ = opened.remove(at)
      } else if find_opening(unclosed, tag) is not none {
        return false
      }

      rest = after
      continue
    }

    c = rest.next_char() else return false
    if c == quote and not is_elision(before, c, rest) {
      return depth == 0 and not before.is_space()
    }

    if c == '‘' and quote == '’' { return false }

    // The low quotes count as opening brackets, but no bracket closes them.
    if unicode.category(c) is :open_punctuation and c is not '„' | '‚' { depth += 1 }
    if unicode.category(c) is :close_punctuation { depth -= 1 }
    if depth < 0 { return false }
    before = c
  }
}

fn closes(opener: Char, c: Char) -> Bool {
  match opener {
    '"' | '\u{ff02}' | '\'' | '’' => c == opener
    '“' | '„' | '”' => c is '“' | '”'
    '‘' | '‚' => c is '‘' | '’'
    '«' | '»' => c is '«' | '»'
    '‹' | '›' => c is '‹' | '›'
    '(' => c == ')'
    '[' => c == ']'
    else => c != '}' and unicode.category(c) is :close_punctuation
  }
}
