import ./marks { is_filler }

test "parts are trimmed, and otherwise kept as they were written" {
  name = Name(Person { given: " bell\u{a0}", family: ["", "de la  Cruz "], suffix: "Jr." })
  expect (name.given, name.family, name.suffix) == ("bell", ["de la  Cruz"], "Jr.")

  // The variation selector is invisible, but it chooses how the character is drawn.
  expect Name(Person { family: ["辻\u{e0100}"] }).single() == "辻\u{e0100}"
}

test "a blank or a placeholder isn't a name" {
  filler = each("", " ", "\u{3000}", "\u{200b}", "\u{2800}", ".", "-", "_", " — ", "?", "()", "“”")
  expect Name(Person { given: "Sukarno", family: [filler] }).single() == "Sukarno"
  expect Name(Person { given: filler, family: ["Sukarno"] }).single() == "Sukarno"
  expect Name(Person { title: "Dr.", given: filler, suffix: "Jr." }) fails NoName {}
}

test "a title and a suffix are tidied like a name" {
  name = Name(Person { title: " Dr. ", given: "Ada", middle: "\tJo ", suffix: "\u{a0}Jr.\n" })
  expect (name.title, name.middle, name.suffix) == ("Dr.", "Jo", "Jr.")

  filler = each(" ", ".", "-", "\u{200b}", "\u{0}")
  blank =
    Name(Person { title: filler, given: "Ada", middle: filler, suffix: filler, preferred: filler })
  expect blank == Name(Person { given: "Ada" })
}

test "two names aren't a single one" {
  expect Name(Person { given: "Ada", family: ["King"] }).single() is none
  expect Name(Person { given: "Ada", middle: "Augusta" }).single() is none
  expect Name(Person { family: ["García", "Márquez"] }).single() is none
}

test "a preferred name replaces the given and middle names" {
  paul = Name(Person { given: "James", middle: "Paul", family: ["McCartney"], preferred: "Paul" })
  expect (paul.given, paul.middle) == ("Paul", "")
  expect Name(Person { given: "Cherilyn", preferred: "Cher" }).single() == "Cher"
  expect Name(Person { preferred: "Cher" }).single() == "Cher"
}

test "preferring the given name keeps the middle one" {
  name = Name(Person { given: "Ada", middle: "Augusta", preferred: "Ada" })
  expect (name.given, name.middle) == ("Ada", "Augusta")
}

test "a preferred family name isn't doubled" {
  expect Name(Person { family: ["Sukarno"], preferred: "Sukarno" }).single() == "Sukarno"
  expect Name(Person { given: "Endeavour", family: ["Morse"], preferred: "Morse" }).single()
    == "Morse"
}

test "every part is absent if it has only marks from a keyboard, in either width" {
  // The wide forms of ASCII are in the same order as the narrow ones.
  keys = `!"#$%&'()*+,-./:;<=>?@[\]^_{|}~`.char_list() + ['`']
  wide = keys.filter_map(c => Char.of(u32(Int(c) - 0x21 + 0xff01)))
  for mark in keys + wide + ['ー', 'ｰ'] {
    for part in ["{mark}", "{mark} -{mark}\u{200b}"] {
      blank = Person { title: part, middle: part, family: [part], suffix: part, preferred: part }
      expect Name(Person { ..blank, given: "Ada" }) == Name(Person { given: "Ada" })
      expect Name(Person { ..blank, given: part }) fails NoName {}
    }
  }
}

test "no other letter, number or symbol is a placeholder" {
  for c in List.filled_by(0x110000, code => u32(code)).filter_map(Char.of) {
    is_keyboard_mark = c is '!'..='~' | '！'..='～' and unicode.is_punctuation_or_symbol(c)
    if not (is_filler(c) or is_keyboard_mark or c is 'ー' | 'ｰ') { expect tidy("{c}") == "{c}" }
  }
}
