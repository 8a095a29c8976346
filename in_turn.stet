// What it means for a text to show some values, for claims. None of this is built.

// Whether the text has each of the values, byte for byte, in this order and without overlap.
pub spec fn shows_in_turn(text: [u8], values: [Text]) -> Bool {
  decreases values.size

  last = values.last() else return true
  any at in 0..=text.size {
    appears_at(text, last, at) and shows_in_turn(text[..at], values[..values.size - 1])
  }
}

pub proof fn shows_one(value: Text) { claim shows_in_turn(value, [value]) }

// More text at the end does no harm.
pub proof fn shows_padded(text: [u8], longer: [u8], values: [Text]) {
  require text.is_prefix_of(longer), shows_in_turn(text, values)

  claim shows_in_turn(longer, values)
}

// Two texts together show the values of the first and then those of the second.
pub proof fn shows_more(text: [u8], values: [Text], more_text: [u8], more: [Text]) {
  require shows_in_turn(text, values), shows_in_turn(more_text, more)
  decreases more.size

  claim shows_in_turn(text + more_text, values + more)

  last = more.last() else {
    shows_padded(text, text + more_text, values)
    prove values + more == values
    return
  }

  rest = more[..more.size - 1]
  prove every at in 0..=more_text.size {
    if appears_at(more_text, last, at) and shows_in_turn(more_text[..at], rest) {
      shows_in_turn(text + more_text, values + more)
    }
  } by {
    shows_more(text, values, more_text[..at], rest)
    prove appears_at(text + more_text, last, text.size + at)
  }
}

// Each value can be found in the text.
pub proof fn shows_each(text: [u8], values: [Text]) {
  require shows_in_turn(text, values)
  decreases values.size

  claim every value in values { text.contains(value) }

  last = values.last() else return
  rest = values[..values.size - 1]
  prove every at in 0..=text.size {
    if shows_in_turn(text[..at], rest) {
      every value in rest { text.contains(value) }
    }
  } by {
    shows_each(text[..at], rest)
  }
}

// Parts that are joined by spaces can each be found in the result.
pub proof fn joined_has(parts: [Text], part: Text) {
  require parts.has(part)
  decreases parts.size

  claim parts.join(" ").contains(part)

  joined = parts.join(" ")
  rest = parts[..parts.size - 1]
  if parts[parts.size - 1] == part {
    prove appears_at(joined, part, joined.size - part.size)
  } else {
    joined_has(rest, part)
  }
}
