// Lays out a pattern's fields, each with the punctuation that's left out along with it. It knows
// nothing of names.
part fill

import ./in_turn { shows_in_turn, shows_more, shows_one, shows_padded }
import ./marks { is_blank }
import ./punctuation { Gap, share_between, share_leading, share_trailing, stronger }
import ./tokens { Token, fields_of }

// A group comes after those that are inside it.
pub type Layout { pub readonly field_count: Size, groups: List<Group>, whole: Group }
  claim are_nested(@groups, @field_count)
    and sections_refer_to(@whole.sections, @groups, @groups.size)
  claim @whole.span.start == 0 and @whole.span.end == @field_count

// The whole pattern, or a part in brackets, quotes or tags. If any of its items is shown, so are
// its closing and the opening of every section.
//
// Only a tag with fields in it makes several sections. `<a id="{given}">{family}</a>` has two,
// which open with `<a id="` and `">`.
type Group { sections: List<Section>, closing: Text, span: ProofOnly<Span> }
  claim covers(@sections.map(section => section.span), @span)

// The leading and trailing text is shown if any of the items is.
type Section {
  opening: Text,
  leading: Text = "",
  items: List<Item> = [],
  trailing: Text = "",
  span: ProofOnly<Span>,
}
  claim covers(@items.map(item => item.span), @span)

// The prefix and suffix touch the item, and are shown only with it. The gap comes before it.
type Item { gap: Gap, prefix: Text, body: Body, suffix: Text = "", span: ProofOnly<Span> }
  claim if @body is :field(at) { @span.start == at and @span.end == at + 1 }

type Body = field(Size) | group(Size)

// A layout of the tokens so far. `draft` is the innermost group that's open, and `outer` has those
// around it, starting with the whole pattern.
type Builder {
  field_count: Size = 0,
  groups: List<Group> = [],
  outer: List<Draft> = [],
  draft: Draft,
}
  claim are_nested(@groups, @field_count)

  // The drafts share out the fields so far, and only refer to groups that are finished.
  claim @draft.refers_to(@groups) and every open in @outer { open.refers_to(@groups) }
  claim @draft.span().end == @field_count
  claim covers(@outer.map(open => open.span()), Span { start: 0, end: @draft.span().start })

// A group whose end hasn't been read. `literal` is the text since the last item of its last
// section.
type Draft { finished: List<Section> = [], section: Section, literal: List<Text> = [] }
  claim covers(@finished.map(each => each.span), Span {
    start: @span().start,
    end: @section.span.start,
  })

// `is_shortened` says whether each field is an abbreviation, which keeps any period that follows
// it.
pub fn Layout.new(take tokens: List<Token>, is_shortened: [Bool]) -> Layout {
  spec all = (old tokens)

  proved require is_shortened.size == fields_of(tokens).size

  claim result.field_count == is_shortened.size

  var builder = Builder { draft: Draft { section: Section("", 0) } }
  for at, token in take tokens {
    invariant builder.field_count == fields_of(all[..at]).size

    match take token {
      :text(text) => builder.draft.literal.push(text)
      :field(_) => builder.add_field(is_shortened)
      :opening(opening) => builder.open_group(opening)
      :partition(opening) => builder.draft.start_section(opening)
      :closing(closing) => builder.close_group(closing)
    }
  }

  builder.finish()
}

fn Builder.add_field(edit self, is_shortened: [Bool]) {
  require @field_count < is_shortened.size

  period_divides =
    @draft.section.items.last()?.body is some(:field(last)) and not is_shortened[last]
  @draft.add(:field(@field_count), @field_count + 1, period_divides)
  @field_count += 1
}

fn Builder.open_group(edit self, take opening: Text) {
  @outer.push(replace(edit @draft, Draft { section: Section(opening, @field_count) }))
}

// Brackets with no field in them become one piece of text.
fn Builder.close_group(edit self, take closing: Text) {
  claim @outer.size == max(old @outer.size - 1, 0)

  around = @outer.pop() else return @draft.literal.push(closing)
  group = replace(edit @draft, around).finish(closing)
  if group.sections.is_empty() {
    @draft.literal.push(group.closing)
  } else {
    @draft.add(:group(@groups.size), @field_count, period_divides: false)
    @groups.push(group)
  }
}

fn Builder.finish(take self) -> Layout {
  // read_tokens leaves no group open, but a Layout's claims don't depend on that.
  while not @outer.is_empty() {
    decreases @outer.size

    @close_group("")
  }

  Layout { field_count: @field_count, groups: @groups, whole: @draft.finish("") }
}

fn Section.new(take opening: Text, first_field: Size) -> Section {
  Section { opening, span: proof_only(Span { start: first_field, end: first_field }) }
}

// Adds an item, and shares out the text before it. `field_count` includes the item's own fields.
fn Draft.add(edit self, body: Body, field_count: Int, period_divides: Bool) {
  proved require @section.span.end <= field_count
  proved require if body is :field(at) { at == @section.span.end and field_count == at + 1 }

  claim @section.span.start == old @section.span.start and @section.span.end == field_count
  claim @section.items.size == old @section.items.size + 1
  claim every at, item in old @section.items {
    @section.items[at].body == item.body and @section.items[at].span == item.span
  }

  claim @section.items.last() is some(added)
    and added.body == body
    and added.span.start == old @section.span.end
    and added.span.end == field_count

  span: ProofOnly<Span> = proof_only(Span { start: @section.span.end, end: field_count })
  if edit @section.items.last() is some(last) {
    (suffix, gap, prefix) = share_between(@literal, period_divides)
    last.suffix = suffix
    @section.items.push(Item { gap, prefix, body, span })
  } else {
    (leading, prefix) = share_leading(@literal)
    @section.leading = leading
    @section.items.push(Item { gap: Gap {}, prefix, body, span })
  }

  @literal.clear()
  @section.span = proof_only(Span { start: @section.span.start, end: field_count })
}

// If the section so far has no items, all of it becomes part of the new one's opening.
fn Draft.start_section(edit self, take opening: Text) {
  if edit @section.items.last() is some(last) {
    (suffix, trailing) = share_trailing(@literal)
    last.suffix = suffix
    @section.trailing = trailing
    span: ProofOnly<Span> = proof_only(Span { start: @section.span.end, end: @section.span.end })
    @finished.push(replace(edit @section, Section { opening, span }))
  } else {
    @section.opening.add(@literal.join("") + opening)
  }

  @literal.clear()
}

// What would have opened another section closes the group.
fn Draft.finish(take self, take closing: Text) -> Group {
  claim result.span == (old self).span()

  @start_section(closing)
  span: ProofOnly<Span> = proof_only(@span())
  Group { sections: @finished, closing: @section.opening, span }
}

// The positions of the fields that are in some part of a pattern.
spec data Span { start: Int, end: Int }

spec fn Draft.span(self) -> Span {
  start = if @finished.size == 0 { @section.span.start } else { @finished[0].span.start }
  Span { start, end: @section.span.end }
}

// Whether the parts have each field of the whole once, in order.
spec fn covers(parts: [Span], whole: Span) -> Bool {
  0 <= whole.start <= whole.end
    and whole.end == next_field(parts, whole, parts.size)
    and every at, each in parts {
      each.start == next_field(parts, whole, at)
        and whole.start <= each.start <= each.end <= whole.end
    }
}

// The field that comes after the first `count` parts.
spec fn next_field(parts: [Span], whole: Span, count: Int) -> Int {
  if 0 < count <= parts.size { parts[count - 1].end } else { whole.start }
}

// Whether each item in brackets is one of the first `count` groups.
spec fn Section.refers_to(self, groups: [Group], count: Int) -> Bool {
  every item in @items {
    if item.body is :group(at) {
      at < count and at < groups.size and groups[at].span == item.span
    }
  }
}

spec fn sections_refer_to(sections: [Section], groups: [Group], count: Int) -> Bool {
  every section in sections { section.refers_to(groups, count) }
}

spec fn Draft.refers_to(self, groups: [Group]) -> Bool {
  @section.refers_to(groups, groups.size) and sections_refer_to(@finished, groups, groups.size)
}

spec fn are_nested(groups: [Group], field_count: Int) -> Bool {
  every at, group in groups {
    group.span.end <= field_count and sections_refer_to(group.sections, groups, at)
  }
}
