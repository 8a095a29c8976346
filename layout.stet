// Lays out a pattern's fields, each with the punctuation that's left out along with it. It knows
// nothing of names.
part fill

import unicode
import ./in_turn { shows_in_turn, shows_more, shows_one, shows_padded }
import ./marks { is_blank }
import ./problem { PatternError }
import ./punctuation { Gap, is_divider, share_between, share_leading, share_trailing, stronger }
import ./tags { Tag, read_tag }

// `fields` has the text between each pair of braces. A group comes after those that are inside it,
// so the last is the whole pattern.
pub type Layout { pub readonly fields: List<Text>, groups: List<Group> }
  claim are_nested(@groups, @fields.size)
  claim @groups.last() is some(whole) and whole.span.start == 0 and whole.span.end == @fields.size

// The positions of the fields that are in some part of a pattern.
spec data Span { start: Int, end: Int }

// The whole pattern, or a part in brackets, quotes or tags. It's shown if any of its items is. If
// it's markup, the text between its items is part of a tag, and is then shown whichever they are.
type Group {
  opening: Text,
  items: List<Item>,
  closing: Text,
  is_markup: Bool,
  span: ProofOnly<Span>,
}
  claim covers(@items, @span)

// The prefix and suffix touch the item, and are shown only with it. The gap comes before it.
type Item { gap: Gap, prefix: Text, body: Body, suffix: Text = "", span: ProofOnly<Span> }
type Body = field(Size) | group(Size)

// A pattern's pieces, once its brackets are known. Each closer is for the last opener that's free.
type Token = text(Text) | field(Text) | opener(Opener) | closer(Text)

// `mark` is what a pattern is refused for if this isn't closed.
type Opener { mark: Char, text: Text, is_markup: Bool = false }

// Starts an attribute's value, or the contents, of a tag that has a field in it.
const inside_markup = Opener { mark: '<', text: "" }

// An opening bracket or quote, or else an opening tag's name and the position of its last token.
type Unclosed = bracket(Char) | tag(Text, Size)

// A group whose end hasn't been read. `literal` is the text since its last item, in pieces that
// can't be split: a character, a tag, or brackets or a pair of tags with no field in them.
type Draft {
  opener: Opener?,
  opening: Text = "",
  items: List<Item> = [],
  literal: List<Text> = [],
  span: ProofOnly<Span>,
}
  claim covers(@items, @span)

// Whether the items have each field of the span once, in order.
spec fn covers(items: [Item], span: Span) -> Bool {
  0 <= span.start <= span.end
    and span.end == next_field(items, span, items.size)
    and every at, item in items {
      item.span.start == next_field(items, span, at)
        and span.start <= item.span.start <= item.span.end <= span.end
        and if item.body is :field(field) {
          item.span.start == field and item.span.end == field + 1
        }
    }
}

// The field that comes after the first `count` items.
spec fn next_field(items: [Item], span: Span, count: Int) -> Int {
  if 0 < count <= items.size { items[count - 1].span.end } else { span.start }
}

// Whether each item in brackets is one of the first `count` groups.
spec fn refers_to(items: [Item], groups: [Group], count: Int) -> Bool {
  every item in items {
    if item.body is :group(at) {
      at < count and at < groups.size and groups[at].span == item.span
    }
  }
}

spec fn are_nested(groups: [Group], field_count: Int) -> Bool {
  every at, group in groups {
    group.span.end <= field_count and refers_to(group.items, groups, at)
  }
}

// `is_shortened` says whether a field is an abbreviation, which keeps any period that follows it.
pub fn Layout.parse(pattern: Str, is_shortened: fn(Str) -> Bool) -> Layout fails PatternError {
  var fields = List<Text>(), groups = List<Group>()
  var draft = Draft.new(none, 0), outer = List<Draft>()
  for token in read_tokens(pattern) {
    // The open drafts share out the fields so far, and only refer to groups that are finished.
    invariant are_nested(groups, fields.size)
    invariant draft.span.end == fields.size and refers_to(draft.items, groups, groups.size)
    invariant (draft.opener is none) == (outer.size == 0)
    invariant draft.span.start == if outer.size == 0 { 0 } else { outer[outer.size - 1].span.end }
    invariant every at, open in outer {
      refers_to(open.items, groups, groups.size)
        and (open.opener is none) == (at == 0)
        and open.span.start == if at == 0 { 0 } else { outer[at - 1].span.end }
    }

    match token {
      :field(field) => {
        follows_whole_field = draft.items.last()?.body is some(:field(_))
          and fields.last() is some(previous)
          and not is_shortened(previous)

        draft.add(:field(fields.size), fields.size + 1, period_divides: follows_whole_field)
        fields.push(field)
      }
      :opener(opener) => outer.push(replace(edit draft, Draft.new(opener, fields.size)))
      :closer(closer) if draft.opener is some(opener) => {
        opening = copy opener.text
        inner = replace(edit draft, outer.pop() else panic("a bracket is inside the pattern"))
        if inner.items.is_empty() {
          draft.literal.push("{opening}{inner.literal.join("")}{closer}")
        } else {
          draft.add(:group(groups.size), fields.size, period_divides: false)
          groups.push(inner.finish(opening, closer))
        }
      }
      :text(text) | :closer(text) => draft.literal.push(text)
    }
  }

  if draft.opener is some(opener) { fail unmatched(pattern, opener.mark) }
  groups.push(draft.finish("", ""))
  Layout { fields, groups }
}

fn read_tokens(pattern: Str) -> List<Token> fails PatternError {
  var tokens = List<Token>(), unclosed = List<Unclosed>()
  var rest = unicode.trim(pattern), last = ' '
  loop {
    decreases rest.size

    if read_tag(rest) is some((tag, after)) {
      add_tag(edit tokens, edit unclosed, tag, pattern)
      last = if tag.kind is :opening { ' ' } else { '>' }
      rest = after
      continue
    }

    c = rest.next_char() else break
    before = replace(edit last, if c == '<' { ' ' } else { c })
    if c == '{' {
      tokens.push(read_field(edit rest, pattern))
    } else if is_elision(before, c, rest) {
      tokens.push(:text("{c}"))
    } else if unclosed.find_last_where(each => each is :bracket(_)) is some(at)
        and unclosed[at] is :bracket(opener)
        and closes(opener, c) {
      unclosed.truncate(at)
      tokens.push(:closer("{c}"))
    } else if opens(before, c, rest, unclosed) {
      unclosed.push(:bracket(c))
      tokens.push(:opener(Opener { mark: c, text: "{c}" }))
      last = ' '  // A word can start here, as it can after a < or an opening tag.
    } else if unicode.category(c) is :close_punctuation {
      fail unmatched(pattern, c)
    } else {
      tokens.push(:text("{c}"))
    }
  }

  pair_angles(edit tokens)
  tokens
}

spec fn are_among(unclosed: [Unclosed], token_count: Int) -> Bool {
  every each in unclosed {
    if each is :tag(_, start) { start < token_count }
  }
}

// Reads what follows an opening brace.
fn read_field(edit rest: Str, pattern: Str) -> Token fails PatternError {
  (field, after) = rest.cut('}')
  rest = after else fail unmatched(pattern, '{')
  :field(field)
}

// A tag is text until a closing one pairs with it. One with a field in it is a group of markup,
// whose items are its values.
fn add_tag(edit tokens: List<Token>, edit unclosed: List<Unclosed>, tag: Tag, pattern: Str) {
  proved require are_among(unclosed, tokens.size)

  claim if succeeds { are_among(unclosed, tokens.size) }

  if find_opening(unclosed, tag) is some((depth, start)) {
    unclosed.truncate(depth)
    pair_tags(edit tokens, start, tag.end)
    return
  }

  for at, value in tag.values {
    opener = Opener { mark: '<', text: value.before, is_markup: true }
    tokens.extend([
      if at == 0 { :opener(opener) } else { :text(value.before) },
      :opener(inside_markup),
    ])
    var rest = value.text[..]
    while rest.next_char() is some(c) {
      tokens.push(if c == '{' { read_field(edit rest, pattern) } else { :text("{c}") })
    }

    tokens.push(:closer(""))
  }

  if tag.kind is :opening { unclosed.push(:tag(tag.name, tokens.size)) }
  tokens.push(if tag.values.is_empty() { :text(tag.end) } else { :closer(tag.end) })
}

// A closing tag pairs with the nearest free opening one of its name, in the same brackets or
// quotes. Returns that one's position, and its last token's.
fn find_opening(unclosed: [Unclosed], tag: Tag) -> (Size, Size)? {
  if tag.kind is not :closing { return none }
  for depth, each in reverse unclosed {
    :tag(name, start) = each else return none
    if name == tag.name { return (depth, start) }
  }

  none
}

// Makes brackets of the opening tag whose last token is at `start`, and a closing one.
fn pair_tags(edit tokens: List<Token>, start: Size, closing: Str) {
  require start < tokens.size

  if tokens[start] is :text(opening) {
    tokens[start] = :opener(Opener { mark: '<', text: opening })
  } else if tokens[start] is :closer(end) {
    // The markup goes on to the closing tag, with the contents as its last item.
    tokens[start] = :text(end)
    tokens.insert(start + 1, :opener(inside_markup))
    tokens.push(:closer(""))
  }

  tokens.push(:closer(closing))
}

// A > pairs with the nearest free < in the same brackets or quotes, and they're brackets if a field
// is between them.
fn pair_angles(edit tokens: [Token]) {
  var free = List<Size>(), outer = List<List<Size>>(), last_field = -1
  for at in 0..tokens.size {
    match tokens[at] {
      :field(_) => last_field = at
      :opener(_) => outer.push(replace(edit free, []))
      :closer(_) => free = outer.pop() else []
      :text("<") => free.push(at)
      :text(">") => if free.pop() is some(start) and start < last_field {
        tokens[start] = :opener(Opener { mark: '<', text: "<" })
        tokens[at] = :closer(">")
      }
      :text(_) => {}
    }
  }
}

fn unmatched(pattern: Str, mark: Char) -> PatternError {
  PatternError { pattern, problem: :unmatched(mark) }
}

fn Draft.new(take opener: Opener?, first_field: Size) -> Draft {
  Draft { opener, span: proof_only(Span { start: first_field, end: first_field }) }
}

// Shares out the text before a new item among the last item, the gap and the new item. With
// `period_divides`, a period that's all of that text is a separator.
fn Draft.add(edit self, body: Body, field_count: Int, period_divides: Bool) {
  proved require @span.end <= field_count
  proved require if body is :field(at) { at == @span.end and field_count == at + 1 }

  claim @opener == old @opener and @span.start == old @span.start and @span.end == field_count
  claim @items.size == old @items.size + 1
  claim every at, item in old @items {
    @items[at].body == item.body and @items[at].span == item.span
  }

  claim @items.last() is some(added)
    and added.body == body
    and added.span.start == old @span.end
    and added.span.end == field_count

  span: ProofOnly<Span> = proof_only(Span { start: @span.end, end: field_count })
  literal = replace(edit @literal, [])
  if edit @items.last() is some(last) {
    (suffix, gap, prefix) = share_between(literal, period_divides)
    last.suffix = suffix
    @items.push(Item { gap, prefix, body, span })
  } else {
    (opening, prefix) = share_leading(literal)
    @opening = opening
    @items.push(Item { gap: Gap {}, prefix, body, span })
  }

  @span = proof_only(Span { start: @span.start, end: field_count })
}

fn Draft.finish(take self, opener: Str, closer: Str) -> Group {
  claim result.span == old @span and result.items.size == old @items.size
  claim every at, item in old @items {
    result.items[at].body == item.body and result.items[at].span == item.span
  }

  (suffix, closing) = share_trailing(@literal)
  var items = @items
  if edit items.last() is some(last) { last.suffix = suffix }
  Group {
    opening: opener + @opening,
    items,
    closing: closing + closer,
    is_markup: @opener?.is_markup else false,
    span: @span,
  }
}

// Whether `c` is an apostrophe that ties a word to another or to a field, as in "d'{family}".
// Scripts without capitals have none, and may put a quote between two letters.
fn is_elision(before: Char, c: Char, rest: Str) -> Bool {
  c is '\'' | '’'
    and has_case(before)
    and rest.chars.first() is some(next)
    and (next == '{' or has_case(next))
}

fn has_case(c: Char) -> Bool { unicode.is_lower(c) or unicode.is_upper(c) }

fn opens(before: Char, c: Char, rest: Str, unclosed: [Unclosed]) -> Bool {
  // These are apostrophes too, unless they start a word or a field and are closed later.
  if c is '\'' | '’' {
    return (is_divider(before) or rest.starts_with(`{`)) and is_closed_later(c, rest, unclosed)
  }

  c is '"' | '\u{ff02}' | '“' | '”' | '‘' | '«' | '»' | '‹' | '›'
    or unicode.category(c) is :open_punctuation
}

// Whether the next quote of this kind ends a word, and is inside the same brackets and tags.
fn is_closed_later(quote: Char, text: Str, unclosed: [Unclosed]) -> Bool {
  var rest = text, before = ' ', depth = 0, opened = List<Text>()
  loop {
    decreases rest.size

    if read_tag(rest) is some((tag, after)) {
      if tag.kind is :opening {
        opened.push(tag.name)
      } else if tag.kind is :closing and opened.find(tag.name) is some(at) {
        _ = opened.remove(at)
      } else if find_opening(unclosed, tag) is not none {
        return false
      }

      rest = after
      continue
    }

    c = rest.next_char() else return false
    if c == quote and not is_elision(before, c, rest) {
      return depth == 0 and not before.is_space()
    }

    if c == '‘' and quote == '’' { return false }

    // The low quotes count as opening brackets, but no bracket closes them.
    if unicode.category(c) is :open_punctuation and c is not '„' | '‚' { depth += 1 }
    if unicode.category(c) is :close_punctuation { depth -= 1 }
    if depth < 0 { return false }
    before = c
  }
}

fn closes(opener: Char, c: Char) -> Bool {
  match opener {
    '"' | '\u{ff02}' | '\'' | '’' => c == opener
    '“' | '„' | '”' => c is '“' | '”'
    '‘' | '‚' => c is '‘' | '’'
    '«' | '»' => c is '«' | '»'
    '‹' | '›' => c is '‹' | '›'
    '(' => c == ')'
    '[' => c == ']'
    else => c != '}' and unicode.category(c) is :close_punctuation
  }
}
