import ./marks { is_filler }

fn every_char() -> List<Char> {
  List.filled_by(0x110000, code => u32(code)).filter_map(Char.of)
}

test "forms that read the same have the same key" {
  (a, b) = each(
    ("Sam", "SAM"),
    ("José", "Jose\u{301}"),
    ("Ann Lee", "Ann\u{a0} Lee"),
    ("Sam", "S\u{200b}a\u{0}m"),
    ("O'Neil", "O’Neil"),
    ("O'Neil", "O‘Neil"),
    ("O'Neil", "OʼNeil"),
    ("Jo-Beth", "Jo‑Beth"),
    ("ケン", "ｹﾝ"),
    ("Ann Lee", "Ann\tLee"),
  )

  expect reading_key(a) == reading_key(b)
}

test "forms that a reader can tell apart don't" {
  (a, b) = each(
    ("José", "Jose"),
    ("Ann Lee", "Annlee"),
    ("Jo Beth", "Jo-Beth"),
    ("Sam", "Sam S."),
    ("D'Ann", "Dann"),
  )
  expect reading_key(a) != reading_key(b)
}

test "a character that's too faint to be a name never tells two forms apart" {
  for c in every_char() {
    if is_filler(c) and not unicode.category(c).label.starts_with("P") {
      expect reading_key("{c}Ann {c}Lee{c}") == reading_key("Ann Lee")
    }
  }
}
