// What it means for a text to show some values, for claims. None of this is built.

// Whether the text has each of the values, byte for byte, in this order and without overlap.
pub spec fn shows_in_turn(text: [u8], values: [Text]) -> Bool {
  decreases values.size

  last = values.last() else return true
  any at in 0..=text.size {
    appears_at(text, last, at) and shows_in_turn(text[..at], values[..values.size - 1])
  }
}

pub proof fn shows_one(value: Text) {
  claim shows_in_turn(value, [value])

  prove appears_at(value, value, 0)
}

pub proof fn shows_padded(text: [u8], longer: [u8], values: [Text]) {
  require text.is_prefix_of(longer), shows_in_turn(text, values)

  claim shows_in_turn(longer, values)

  last = values.last() else return
  prove every at in 0..=text.size {
    if appears_at(text, last, at) { appears_at(longer, last, at) and longer[..at] == text[..at] }
  }
}

pub proof fn shows_more(text: [u8], values: [Text], more_text: [u8], more: [Text]) {
  require shows_in_turn(text, values), shows_in_turn(more_text, more)
  decreases more.size

  claim shows_in_turn(text + more_text, values + more)

  last = more.last() else {
    shows_padded(text, text + more_text, values)
    prove values + more == values
    return
  }

  rest = more[..more.size - 1]
  prove every at in 0..=more_text.size {
    if appears_at(more_text, last, at) and shows_in_turn(more_text[..at], rest) {
      shows_in_turn(text + more_text, values + more)
    }
  } by {
    shows_more(text, values, more_text[..at], rest)
    prove appears_at(text + more_text, last, text.size + at)
    prove (text + more_text)[..text.size + at] == text + more_text[..at]
    prove (values + more)[..values.size + more.size - 1] == values + rest
  }
}

pub proof fn shows_each(text: [u8], values: [Text]) {
  require shows_in_turn(text, values)
  decreases values.size

  claim every value in values { text.contains(value) }

  last = values.last() else return
  rest = values[..values.size - 1]
  prove every at in 0..=text.size {
    if shows_in_turn(text[..at], rest) {
      every value in rest { text.contains(value) }
    }
  } by {
    shows_each(text[..at], rest)
    prove appears_at(text, text[..at], 0)
    prove every value in rest { text.contains(value) } by { contains_part(text, text[..at], value) }
  }
}

pub proof fn contains_part(text: [u8], part: [u8], piece: [u8]) {
  require text.contains(part), part.contains(piece)

  claim text.contains(piece)

  prove every at in 0..=text.size {
    every within in 0..=part.size {
      if appears_at(text, part, at) and appears_at(part, piece, within) {
        appears_at(text, piece, at + within)
      }
    }
  }
}

pub proof fn joined_has(parts: [Text], part: Text) {
  require parts.has(part)
  decreases parts.size

  claim parts.join(" ").contains(part)

  joined = parts.join(" ")
  rest = parts[..parts.size - 1]
  if parts[parts.size - 1] == part {
    prove appears_at(joined, part, joined.size - part.size)
  } else {
    joined_has(rest, part)
    prove appears_at(joined, rest.join(" "), 0)
    contains_part(joined, rest.join(" "), part)
  }
}
