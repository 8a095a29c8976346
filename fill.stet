// Puts values in a layout's fields.
part of layout

// What takes the place of the spaces between two fields, if nothing else is shown between them.
pub data Joint { before: Size, after: Size, text: Text }

// Puts a value in each field. An empty value is absent, and takes its punctuation with it.
pub fn Layout.fill(self, values: [Text], joints: [Joint] = []) -> Text {
  require values.size == @fields.size

  // Each value is shown exactly as it is, in its field's turn.
  claim shows_in_turn(result, values)

  var filled = List<Text>()
  for at, group in @groups {
    invariant filled.size == at
    invariant every done, text in filled { shows_span(text, values, @groups[done].span) }

    filled.push(group.fill(values, filled, joints))
  }

  filled.pop() else panic("the whole pattern is a group")
}

spec fn shows_span(text: [u8], values: [Text], span: Span) -> Bool {
  0 <= span.start <= span.end <= values.size and shows_in_turn(text, values[span.start..span.end])
}

fn Group.fill(self, values: [Text], groups: [Text], joints: [Joint]) -> Text {
  proved require @span.end <= values.size
  proved require every item in @items {
    if item.body is :group(at) {
      at < groups.size and shows_span(groups[at], values, item.span)
    }
  }

  claim shows_span(result, values, @span)

  shows_all = @is_markup and @items.any(item => item.body is :group(at) and groups[at] != "")
  var text = "", separator: Str = "", last_shown: read Item? = none
  for done, item in @items {
    invariant shows_span(text, values, Span {
      start: @span.start,
      end: next_field(@items, @span, done),
    })

    separator = stronger(separator, item.gap.separator)
    value = match item.body {
      :field(at) => values[at][..]
      :group(at) => groups[at][..]
    }

    spec earlier = values[@span.start..item.span.start]
    spec own = values[item.span.start..item.span.end]
    spec before = text
    prove shows_in_turn(value, own) by { shows_one(value) }
    if value.is_empty() and not shows_all {
      proof shows_more(text, earlier, value, own)
      separator = stronger(separator, item.gap.after_word)
      continue
    }

    if text.is_empty() {
      text.add(@opening)
    } else if last_shown is some(last)
        and find_joint(joints, last, separator, item) is some(joint) {
      text.add(joint.text)
    } else {
      if not (separator == "." and text.ends_with(".")) { text.add(separator) }
      text.add(item.gap.word)
      text.add(item.gap.after_word)
    }

    separator = ""
    last_shown = item
    text.add(item.prefix)

    // Punctuation does no harm to the earlier values, and the item's own come after them.
    proof shows_padded(before, text, earlier)
    proof shows_more(text, earlier, value, own)
    text.add(value)
    spec with_value = text

    // "Jr." doesn't get a second period.
    text.add(if value.ends_with(".") { item.suffix.trim_prefix(".") } else { item.suffix })
    proof shows_padded(with_value, text, earlier + own)
  }

  if not text.is_empty() { text.add(@closing) }
  text
}

fn find_joint(joints: [Joint], before: Item, separator: Str, after: Item) -> read Joint? {
  from joints

  joint = try joints.first_where(
    each => before.body == :field(each.before) and after.body == :field(each.after)
  )

  between = "{before.suffix}{separator}{after.gap.word}{after.gap.after_word}{after.prefix}"
  if between != "" and between.chars.all(is_blank) { joint } else { none }
}
