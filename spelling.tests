test "each word has an initial, in the case that it was written in" {
  (part, initials) = each(
    ("John Ronald  Reuel", "J. R. R."),
    ("Ann\u{2800}Lee", "A. L."),
    ("J.R.R.", "J. R. R."),
    ("Jean-Paul Marie", "J.-P. M."),
    ("Ki‑moon", "K.‑m."),
    ("J.-P.", "J.-P."),
    ("J.‑P.", "J.‑P."),
    ("Ｊ．Ｒ．", "Ｊ. Ｒ."),
    ("ｼﾞｮﾝ･ﾎﾟｰﾙ", "ｼﾞ. ﾎﾟ."),
    ("ジョン・ポール", "ジ. ポ."),
    ("-Ann--Lee-", "A.-L."),
    ("van Gogh", "v. G."),
    ("O'Neil", "O."),
    ("“Bud” & Lou", "B. L."),
    ("", ""),
  )

  expect Spelling {}.initials(part) == initials
}

test "a locale has its own marks" {
  expect Spelling { initial_separator: "" }.initials("John Ronald") == "J.R."
  expect Spelling { initial_mark: "", initial_separator: "" }.initials("Ann Jo-Beth") == "AJ-B"
}

test "a letter is whole" {
  expect letter("E\u{301}mile") == "E\u{301}"
  expect letter("𠮷田") == "𠮷"
  expect letter("प्रिया") == "प्रि"
  expect letter("ʻIolani") == "I"
  expect letter("👩‍🚀🚀") == "👩‍🚀"
}

test "an initial is never invisible, or just punctuation" {
  expect letter(each("\u{200b}★", "(★)", "-★")) == "★"
  expect letter("\u{3164}Ada") == "A"
  expect Spelling {}.initials("\u{3164} Ada") == "A."
  expect Spelling {}.initials("(★)") == "★"
}

test "a part that says something has an initial that does too" (before: Text, part: Text) {
  text = before.char_list().filter(is_filler).map(c => "{c}").join("") + part
  if text.char_list().all(is_filler) { return }
  expect not letter(text).char_list().all(is_filler)
  expect not Spelling {}.initials(text).char_list().all(is_filler)
}

test "a part that's present always has a letter and initials" (part: Text) {
  expect letter(part).is_empty() == part.is_empty() and part.contains(letter(part))
  expect Spelling {}.initials(part).is_empty() == part.is_empty()
}

test "capitals follow the locale" {
  turkish = Spelling { has_dotted_i: true }
  expect Spelling {}.upper("Weiß") == "WEISS"
  expect Spelling {}.lower("ΝΙΚΟΣ") == "νικος"
  expect Spelling {}.upper("Iris") == "IRIS" and Spelling {}.lower("IRIS") == "iris"
  expect turkish.upper("Çelik Işık") == "ÇELİK IŞIK"
  expect turkish.lower("İPEK I\u{307}PEK IŞIK") == "ipek ipek ışık"
}

test "a mark divides initials in the same way whatever its width" {
  for code in 0xff01..=0xffee {
    mark = Char.of(u32(code)) else panic("it's a character")
    if not is_filler(mark) { continue }
    part = "Ann{mark}Lee"
    expect unicode.nfkc(Spelling {}.initials(part)) == Spelling {}.initials(unicode.nfkc(part))
  }
}

test "a name that's written as its initials has the same ones" (marks: List<u8>) {
  between = " .・-‐‑–゠－".char_list()
  part = marks.map(pick => "Ann{between[Int(pick) % between.size]}").join("") + "Lee"
  initials = Spelling {}.initials(part)
  expect Spelling {}.initials(initials) == initials
}

test "only the first character becomes a capital" {
  (text, expected) = each(
    ("van der Berg", "Van der Berg"),
    ("McDONALD", "McDONALD"),
    ("'t Hooft", "'t Hooft"),
    ("e\u{301}mile", "E\u{301}mile"),
    ("ǆeko", "ǅeko"),
    ("ǄEKO", "ǄEKO"),
    ("ﬁtz", "Fitz"),
    ("ბერიძე", "ბერიძე"),
    ("田中", "田中"),
    ("", ""),
  )

  expect Spelling { has_dotted_i: each(false, true) }.capital(text) == expected
}

test "a first capital follows the locale" {
  expect Spelling {}.capital("ibn Sina") == "Ibn Sina"
  expect Spelling { has_dotted_i: true }.capital("ibn Sina") == "İbn Sina"
  expect Spelling { has_dotted_i: true }.capital("ışık") == "Işık"
}

test "a first capital leaves the rest of any text alone" (text: Text, has_dotted_i: Bool) {
  rules = Spelling { has_dotted_i }
  first = text.first_chars(1)
  expect rules.capital(text) == rules.capital(first) + text[first.size..]
  expect rules.capital(rules.capital(text)) == rules.capital(text)
}
