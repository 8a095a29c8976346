// Puts values in a layout's fields.
part of layout

// What takes the place of the spaces between two fields, if nothing else is shown between them.
pub data Joint { before: Size, after: Size, text: Text }

// Puts a value in each field. An empty value is absent, and takes its punctuation with it.
pub fn Layout.fill(self, values: [Text], joints: [Joint] = []) -> Text {
  require values.size == @field_count

  // Each value is shown exactly as it is, in its field's turn.
  claim shows_in_turn(result, values)

  var filled = List<Text>()
  for at, group in @groups {
    invariant filled.size == at
    invariant every done, text in filled { shows_span(text, values, @groups[done].span) }

    filled.push(group.fill(values, filled, joints))
  }

  @whole.fill(values, filled, joints)
}

spec fn shows_span(text: [u8], values: [Text], span: Span) -> Bool {
  0 <= span.start <= span.end <= values.size and shows_in_turn(text, values[span.start..span.end])
}

// Whether each item in brackets has its text among those of the groups that are filled.
spec fn Section.is_ready(self, values: [Text], filled: [Text]) -> Bool {
  every item in @items {
    if item.body is :group(at) {
      at < filled.size and shows_span(filled[at], values, item.span)
    }
  }
}

inline fn Group.fill(self, values: [Text], filled: [Text], joints: [Joint]) -> Text {
  proved require @span.end <= values.size
  proved require every section in @sections { section.is_ready(values, filled) }

  claim shows_span(result, values, @span)

  is_shown = @sections.any(section => section.has_value(values, filled))
  var text = ""
  for done, section in @sections {
    invariant shows_span(text, values, Span {
      start: @span.start,
      end: next_field(@sections.map(each => each.span), @span, done),
    })

    if is_shown { punctuate(edit text, section.opening) }
    section.fill(edit text, values, filled, joints, proof_only(@span))
  }

  if is_shown { punctuate(edit text, @closing) }
  text
}

fn Section.has_value(self, values: [Text], filled: [Text]) -> Bool {
  proved require @span.end <= values.size and @is_ready(values, filled)

  for item in @items {
    if item.value(values, filled) != "" { return true }
  }

  false
}

// Adds the section to the text of its group, whose span is `group`.
inline fn Section.fill(
  self,
  edit text: Text,
  values: [Text],
  filled: [Text],
  joints: [Joint],
  group: ProofOnly<Span>,
) {
  proved require @span.end <= values.size and @is_ready(values, filled)
  proved require shows_span(text, values, Span { start: group.start, end: @span.start })

  claim shows_span(text, values, Span { start: group.start, end: @span.end })

  var separator: Str = "", last_shown: read Item? = none
  for done, item in @items {
    invariant shows_span(text, values, Span {
      start: group.start,
      end: next_field(@items.map(each => each.span), @span, done),
    })

    separator = stronger(separator, item.gap.separator)
    value = item.value(values, filled)

    spec earlier = values[group.start..item.span.start]
    spec own = values[item.span.start..item.span.end]
    spec before = text
    prove shows_in_turn(value, own) by { shows_one(value) }
    if value.is_empty() {
      proof shows_more(text, earlier, value, own)
      separator = stronger(separator, item.gap.after_word)
      continue
    }

    if last_shown is not some(last) {
      punctuate(edit text, @leading)
    } else if find_joint(joints, last, separator, item) is some(joint) {
      punctuate(edit text, joint.text)
    } else {
      if not (separator == "." and text.ends_with(".")) { punctuate(edit text, separator) }
      punctuate(edit text, item.gap.word)
      punctuate(edit text, item.gap.after_word)
    }

    separator = ""
    last_shown = item
    punctuate(edit text, item.prefix)

    // Punctuation does no harm to the earlier values, and the item's own come after them.
    proof shows_padded(before, text, earlier)
    proof shows_more(text, earlier, value, own)
    text.add(value)
    spec with_value = text

    // "Jr." doesn't get a second period.
    punctuate(
      edit text,
      if value.ends_with(".") { item.suffix.trim_prefix(".") } else { item.suffix },
    )
    proof shows_padded(with_value, text, earlier + own)
  }

  if last_shown is not none { punctuate(edit text, @trailing) }
}

fn Item.value(self, values: [Text], filled: [Text]) -> Str {
  proved require match @body {
    :field(at) => at < values.size
    :group(at) => at < filled.size
  }

  match @body {
    :field(at) => values[at]
    :group(at) => filled[at]
  }
}

// This is a shortcut, since most places for punctuation have none.
inline fn punctuate(edit text: Text, punctuation: Str) {
  if punctuation != "" { text.add(punctuation) }
}

fn find_joint(joints: [Joint], before: Item, separator: Str, after: Item) -> read Joint? {
  from joints

  joint = try joints.first_where(
    each => before.body == :field(each.before) and after.body == :field(each.after)
  )

  between = "{before.suffix}{separator}{after.gap.word}{after.gap.after_word}{after.prefix}"
  if between != "" and between.chars.all(is_blank) { joint } else { none }
}
