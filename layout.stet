// Lays out a pattern's fields, each with the punctuation that's left out along with it. It knows
// nothing of names.
part fill

import ./in_turn { shows_in_turn, shows_more, shows_one, shows_padded }
import ./marks { is_blank }
import ./problem { PatternError }
import ./punctuation { Gap, is_divider, share_between, share_leading, share_trailing, stronger }
import ./tokens

// `fields` has the text between each pair of braces. A group comes after those that are inside it,
// so the last is the whole pattern.
pub type Layout { pub readonly fields: List<Text>, groups: List<Group> }
  claim are_nested(@groups, @fields.size)
  claim @groups.last() is some(whole) and whole.span.start == 0 and whole.span.end == @fields.size

// The positions of the fields that are in some part of a pattern.
spec data Span { start: Int, end: Int }

// The whole pattern, or a part in brackets, quotes or tags. It's shown if any of its items is. If
// it's markup, the text between its items is part of a tag, and is then shown whichever they are.
type Group {
  opening: Text,
  items: List<Item>,
  closing: Text,
  is_markup: Bool,
  span: ProofOnly<Span>,
}
  claim covers(@items, @span)

// The prefix and suffix touch the item, and are shown only with it. The gap comes before it.
type Item { gap: Gap, prefix: Text, body: Body, suffix: Text = "", span: ProofOnly<Span> }
type Body = field(Size) | group(Size)

// A group whose end hasn't been read. `literal` is the text since its last item, in pieces that
// can't be split: a character, a tag, or brackets or a pair of tags with no field in them.
type Draft {
  opener: tokens.Opener?,
  opening: Text = "",
  items: List<Item> = [],
  literal: List<Text> = [],
  span: ProofOnly<Span>,
}
  claim covers(@items, @span)

// Whether the items have each field of the span once, in order.
spec fn covers(items: [Item], span: Span) -> Bool {
  0 <= span.start <= span.end
    and span.end == next_field(items, span, items.size)
    and every at, item in items {
      item.span.start == next_field(items, span, at)
        and span.start <= item.span.start <= item.span.end <= span.end
        and if item.body is :field(field) {
          item.span.start == field and item.span.end == field + 1
        }
    }
}

// The field that comes after the first `count` items.
spec fn next_field(items: [Item], span: Span, count: Int) -> Int {
  if 0 < count <= items.size { items[count - 1].span.end } else { span.start }
}

// Whether each item in brackets is one of the first `count` groups.
spec fn refers_to(items: [Item], groups: [Group], count: Int) -> Bool {
  every item in items {
    if item.body is :group(at) {
      at < count and at < groups.size and groups[at].span == item.span
    }
  }
}

spec fn are_nested(groups: [Group], field_count: Int) -> Bool {
  every at, group in groups {
    group.span.end <= field_count and refers_to(group.items, groups, at)
  }
}

// `is_shortened` says whether a field is an abbreviation, which keeps any period that follows it.
pub fn Layout.parse(pattern: Str, is_shortened: fn(Str) -> Bool) -> Layout fails PatternError {
  var fields = List<Text>(), groups = List<Group>()
  var draft = Draft.new(none, 0), outer = List<Draft>()
  for token in tokens.read_tokens(pattern) {
    // The open drafts share out the fields so far, and only refer to groups that are finished.
    invariant are_nested(groups, fields.size)
    invariant draft.span.end == fields.size and refers_to(draft.items, groups, groups.size)
    invariant (draft.opener is none) == (outer.size == 0)
    invariant draft.span.start == if outer.size == 0 { 0 } else { outer[outer.size - 1].span.end }
    invariant every at, open in outer {
      refers_to(open.items, groups, groups.size)
        and (open.opener is none) == (at == 0)
        and open.span.start == if at == 0 { 0 } else { outer[at - 1].span.end }
    }

    match token {
      :field(field) => {
        follows_whole_field = draft.items.last()?.body is some(:field(_))
          and fields.last() is some(previous)
          and not is_shortened(previous)

        draft.add(:field(fields.size), fields.size + 1, period_divides: follows_whole_field)
        fields.push(field)
      }
      :opener(opener) => outer.push(replace(edit draft, Draft.new(opener, fields.size)))
      :closer(closer) if draft.opener is some(opener) => {
        opening = copy opener.text
        inner = replace(edit draft, outer.pop() else panic("a bracket is inside the pattern"))
        if inner.items.is_empty() {
          draft.literal.push("{opening}{inner.literal.join("")}{closer}")
        } else {
          draft.add(:group(groups.size), fields.size, period_divides: false)
          groups.push(inner.finish(opening, closer))
        }
      }
      :text(text) | :closer(text) => draft.literal.push(text)
    }
  }

  if draft.opener is some(opener) { fail tokens.unmatched(pattern, opener.mark) }
  groups.push(draft.finish("", ""))
  Layout { fields, groups }
}

fn Draft.new(take opener: tokens.Opener?, first_field: Size) -> Draft {
  Draft { opener, span: proof_only(Span { start: first_field, end: first_field }) }
}

// Shares out the text before a new item among the last item, the gap and the new item. With
// `period_divides`, a period that's all of that text is a separator.
fn Draft.add(edit self, body: Body, field_count: Int, period_divides: Bool) {
  proved require @span.end <= field_count
  proved require if body is :field(at) { at == @span.end and field_count == at + 1 }

  claim @opener == old @opener and @span.start == old @span.start and @span.end == field_count
  claim @items.size == old @items.size + 1
  claim every at, item in old @items {
    @items[at].body == item.body and @items[at].span == item.span
  }

  claim @items.last() is some(added)
    and added.body == body
    and added.span.start == old @span.end
    and added.span.end == field_count

  span: ProofOnly<Span> = proof_only(Span { start: @span.end, end: field_count })
  literal = replace(edit @literal, [])
  if edit @items.last() is some(last) {
    (suffix, gap, prefix) = share_between(literal, period_divides)
    last.suffix = suffix
    @items.push(Item { gap, prefix, body, span })
  } else {
    (opening, prefix) = share_leading(literal)
    @opening = opening
    @items.push(Item { gap: Gap {}, prefix, body, span })
  }

  @span = proof_only(Span { start: @span.start, end: field_count })
}

fn Draft.finish(take self, opener: Str, closer: Str) -> Group {
  claim result.span == old @span and result.items.size == old @items.size
  claim every at, item in old @items {
    result.items[at].body == item.body and result.items[at].span == item.span
  }

  (suffix, closing) = share_trailing(@literal)
  var items = @items
  if edit items.last() is some(last) { last.suffix = suffix }
  Group {
    opening: opener + @opening,
    items,
    closing: closing + closer,
    is_markup: @opener?.is_markup else false,
    span: @span,
  }
}
