import ./marks { is_dash, is_filler }

fn key(form: Str) -> Text { reading_key(form, Spelling {}) }

fn every_char() -> List<Char> {
  List.filled_by(0x110000, code => u32(code)).filter_map(Char.of)
}

test "forms that read the same have the same key" {
  (a, b) = each(
    ("Sam", "SAM"),
    ("José", "Jose\u{301}"),
    ("Ann Lee", "Ann\u{a0} Lee"),
    ("Sam", "S\u{200b}a\u{0}m"),
    ("O'Neil", "O’Neil"),
    ("O'Neil", "O‘Neil"),
    ("O'Neil", "OʼNeil"),
    ("Jo-Beth", "Jo‑Beth"),
    ("ケン", "ｹﾝ"),
    ("Ann Lee", "Ann\tLee"),
  )

  expect key(a) == key(b)
}

test "forms that a reader can tell apart don't" {
  (a, b) = each(
    ("José", "Jose"),
    ("Ann Lee", "Annlee"),
    ("Jo Beth", "Jo-Beth"),
    ("Sam", "Sam S."),
    ("D'Ann", "Dann"),
  )
  expect key(a) != key(b)
}

test "a character that's too faint to be a name never tells two forms apart" {
  for c in every_char() {
    if is_filler(c) and not is_dash(c) and not unicode.category(c).label.starts_with("P") {
      expect key("{c}Ann {c}Lee{c}") == key("Ann Lee")
    }
  }
}

fn expect_same_keys(a: Str, b: Str) {
  expect key(a) == key(b)
  expect filing_key(a) == filing_key(b)
}

test "whatever Unicode calls a dash is a hyphen" {
  ranges = unicode.property_ranges("Dash") else panic("it's a property")
  for range in ranges.chunks(2) {
    for code in range[0]..=range[1] {
      dash = Char.of(u32(code)) else panic("it's a character")
      expect_same_keys("Jo{dash}Beth", "Jo-Beth")
      expect is_filler(dash)
    }
  }
}

test "every encoding of a mark that's typed for an apostrophe is one" {
  // Quotation marks, accents and primes, then letters of Hawaiian, Arabic, Nahuatl and Hebrew
  // names.
  typed = "'‘’\u{201b}`\u{b4}\u{2032}\u{2b9}ʼʻ\u{2bd}ʾʿ\u{a78c}\u{5f3}"
  plain_forms = typed.char_list().map(c => unicode.nfkd("{c}"))
  for c in every_char() {
    if plain_forms.has(unicode.nfkd("{c}")) { expect_same_keys("O{c}Neil", "O'Neil") }
  }
}

// The text in small letters and in capitals, by both kinds of spelling.
fn recased(text: Str) -> List<Text> {
  [Spelling {}, Spelling { has_dotted_i: true }].flat_map(
    rules => [rules.upper(text), rules.lower(text)].map(form => copy form)
  )
}

fn turkish_key(form: Str) -> Text { reading_key(form, Spelling { has_dotted_i: true }) }

test "no letter is told from its capital or small form in a Turkish locale" {
  for c in every_char().filter(c => unicode.is_lower(c) or unicode.is_upper(c)) {
    for form in recased("{c}") { expect turkish_key(form) == turkish_key("{c}") }
  }
}

test "nor is a name, whatever accents it has and however they're encoded" (picks: List<u8>) {
  alphabet = "iIıİîÎįßS\u{302}\u{307}\u{328}".char_list()
  name = picks.map(pick => "{alphabet[Int(pick) % alphabet.size]}").join("")
  for form in recased(name) + recased(unicode.nfd(name)) {
    expect turkish_key(form) == turkish_key(name)
    expect neutral_key(form) == neutral_key(name)
  }
}

test "the shortcut for ASCII gives the key that the long way does" {
  ascii = List.filled_by(128, code => Char(u8(code)))
  for a in ascii {
    for name in ascii.flat_map(b => ["{a}{b}", "X{a}{b}y"]) {
      expect neutral_key(name) == with_plain_i(unicode.name_key(with_plain_marks(name)))
    }
  }
}
