test "each word has an initial, in the case that it was written in" {
  (part, initials) = each(
    ("John Ronald  Reuel", "J. R. R."),
    ("J.R.R.", "J. R. R."),
    ("Jean-Paul Marie", "J.-P. M."),
    ("Ki‑moon", "K.‑m."),
    ("J.-P.", "J.-P."),
    ("-Ann--Lee-", "A.-L."),
    ("van Gogh", "v. G."),
    ("O'Neil", "O."),
    ("“Bud” & Lou", "B. L."),
    ("", ""),
  )

  expect Spelling {}.initials(part) == initials
}

test "a locale has its own marks" {
  expect Spelling { initial_separator: "" }.initials("John Ronald") == "J.R."
  expect Spelling { initial_mark: "", initial_separator: "" }.initials("Ann Jo-Beth") == "AJ-B"
}

test "a letter is whole" {
  expect letter("E\u{301}mile") == "E\u{301}"
  expect letter("𠮷田") == "𠮷"
  expect letter("प्रिया") == "प्रि"
  expect letter("ʻIolani") == "I"
  expect letter("👩‍🚀🚀") == "👩‍🚀"
}

test "a part that's present always has a letter and initials" (part: Text) {
  expect letter(part).is_empty() == part.is_empty() and part.contains(letter(part))
  expect Spelling {}.initials(part).is_empty() == part.is_empty()
}

test "capitals follow the locale" {
  turkish = Spelling { has_dotted_i: true }
  expect Spelling {}.upper("Weiß") == "WEISS"
  expect Spelling {}.lower("ΝΙΚΟΣ") == "νικος"
  expect turkish.upper("Çelik Işık") == "ÇELİK IŞIK"
  expect turkish.lower("İPEK I\u{307}PEK IŞIK") == "ipek ipek ışık"
}
