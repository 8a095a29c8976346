import ./helpers { filled }

test "brackets and quotes stay while they hold something" {
  (open, close) = each(
    ("(", ")"),
    ("[", "]"),
    ("<", ">"),
    ("（", "）"),
    ("「", "」"),
    ("\"", "\""),
    ("'", "'"),
    ("“", "”"),
    ("„", "“"),
    ("”", "”"),
    ("‘", "’"),
    ("‚", "‘"),
    ("‹", "›"),
    ("›", "‹"),
    ("«", "»"),
    ("»", "«"),
    ("« ", " »"),
  )

  expect filled(`{A} ` + open + `{B} {_}` + close) == "A {open}B{close}"
  expect filled(`{A} ` + open + `{_}, {B}` + close) == "A {open}B{close}"
  expect filled(`{A} ` + open + `{_} {_}` + close + ` {B}`) == "A B"
}

test "an unmatched mark is refused" {
  (pattern, mark) =
    each((`{A`, '{'), (`A}`, '}'), (`({A}`, '('), (`{A})`, ')'), (`({A}]`, ']'), (`“{A}`, '“'))

  expect read_tokens(pattern) fails PatternError { pattern, problem: :unmatched(mark) }
}

test "an apostrophe isn't a quote, and a quote isn't an apostrophe" {
  expect filled(`{A} d'{_} O'{B}`) == "A O'B"
  expect filled(`{A} d'{B} '{_}'`) == "A d'B"
  expect filled(`{A} (d'{B}) '{C}'`) == "A (d'B) 'C'"
  expect filled(`{A} ‘{_} d’{B}’`) == "A ‘d’B’"
  expect filled(`{A} 'née {B} {_}'`) == "A 'née B'"
  expect filled(`{A} ’{B} {_}’`) == "A ’B’"
  expect filled(`{A} van 't {B} '{_}'`) == "A van 't B"
  expect filled(`{A} van ’t {B} ‘{_}’`) == "A van ’t B"
  expect filled(`{A} (van 't {_}) {B}'s`) == "A B's"
  expect filled(`{A} van 't {B} ({_}'s)`) == "A van 't B"
  expect filled(`{A} '„{B}“ {_}'`) == "A '„B“'"
  expect filled(`{A}'s {_} {B}'s`) == "A's B's"
  expect filled(`{A}氏'{B} {_}さん'様`) == "A氏'Bさん'様"
}

table Quote | open: Str  | close: Str {
  bare      | ""         | ""
  straight  | "'"        | "'"
  curly     | "‘"        | "’"
  german    | "‚"        | "‘"
  swedish   | "’"        | "’"
  double    | "\""       | "\""
  wide      | "\u{ff02}" | "\u{ff02}"
  brackets  | "("        | ")"
  angles    | "<"        | ">"
}

table Particle | text: Str {
  nothing      | ""
  straight     | "d'"
  curly        | "O’"
}

data Phrase { quote: Quote, has_word: Bool, fields: [(Particle, Bool); 2] }

test "quotes stay in pairs, and each particle stays with its field" (phrases: List<Phrase>) {
  var pattern = `{A}`, expected = "A"
  for Phrase { quote, has_word, fields } in phrases {
    word = if has_word and quote is not :bare { "alias l'aîné " } else { "" }
    all = fields.map(field => field.0.text + if field.1 { `{B}` } else { `{_}` })
    shown = fields.filter(field => field.1).map(field => "{field.0.text}B")
    pattern.add(" {quote.open}{word}{all.join(" ")}{quote.close}")
    if shown.size > 0 {
      expected.add(" {quote.open}{word}{shown.join(" ")}{quote.close}")
    }
  }

  expect filled(pattern) == expected
}

test "angle brackets nest with each other, and with brackets and quotes" {
  expect filled(`{A} <<{B} {_}>, {_}>`) == "A <<B>>"
  expect filled(`{A} (<{_} {B}> {_})`) == "A (<B>)"
  expect filled(`{A} <'née {B} {_}' {_}>`) == "A <'née B'>"
  expect filled(`{A} <{B} <x> {C} {_}>`) == "A <B <x> C>"
  expect filled(`{A}<<{B} {_}>`) == "A<<B>"
}

test "a < or a > is a plain mark unless the pair is around a field, in the same brackets" {
  pattern = each(
    `{A}<<{_}<{B}`,
    `{A}> {_}> <{B} <{_}`,
    `<1>{A} {_}</1>`,
    `{_}< a b> {A}`,
    `<{A} ({B} {_}>) {C}`,
    `(<{_} {A}) {B} {_}>`,
    `"<{A}" "{B} {_}>"`,
  )

  expect filled(pattern)
    == filled(pattern.replace("<", "≤").replace(">", "≥")).replace("≤", "<").replace("≥", ">")
}

// Returns the tags, such as "<y.y y>", in a pattern whose only letter outside its fields is y.
fn tags_in(pattern: Str) -> List<Text> {
  pattern.split('<').list()[1..].filter_map(after_angle => {
    (inside, after) = after_angle.cut('>')
    name = inside.cut(' ').0
    is_tag = after is not none and name.starts_with("y") and not (name.has(',') or inside.has('{'))
    if is_tag { "<{inside}>" } else { none }
  })
}

// A word that's different for each number, and is in no drawn pattern.
fn word_for(number: Size) -> Text { "T{"a".repeat(number)}g" }

// Writes each pair of angles that has a field in it as parentheses, and the rest as other symbols.
fn without_angles(pattern: Str) -> Text {
  var chars = pattern.char_list()
  for end in 0..chars.size {
    if chars[end] != '>' { continue }
    start = chars[..end].find_last('<') else continue
    has_field = chars[start..end].has('{')
    chars[start] = if has_field { '(' } else { '≤' }
    chars[end] = if has_field { ')' } else { '≥' }
  }

  Text.from_chars(chars).replace("<", "≤").replace(">", "≥")
}

test "paired angle brackets act as parentheses, a tag as a word, and others as any symbol" (
  picks: List<u8>,
) {
  all = ["<", ">", `{A}`, `{_}`, " ", ", ", "y", "."]
  pattern = picks.map(pick => all[Int(pick) % all.size]).join("")
  tags = tags_in(pattern)

  var plain = pattern
  for number, tag in tags { plain = plain.replace(tag, word_for(number)) }

  var expected = filled(without_angles(plain))
  for (mark, angle) in [("(", "<"), ("≤", "<"), (")", ">"), ("≥", ">")] {
    expected = expected.replace(mark, angle)
  }

  for number, tag in tags { expected = expected.replace(word_for(number), tag) }
  expect filled(pattern) == expected
}

test "angle brackets never get a pattern refused, whatever they cross" (picks: List<u8>) {
  // Brackets and quotes are closed as they should be, and the angles fall anywhere among them.
  var pattern = "", closers = List<Str>()
  for pick in picks {
    match Int(pick) % 8 {
      0 => {
        pattern.add("(")
        closers.push(")")
      }
      1 => {
        pattern.add("“")
        closers.push("”")
      }
      2 | 3 => pattern.add(closers.pop() else " ")
      4 => pattern.add("<")
      5 => pattern.add(">")
      else => pattern.add(`{A}`)
    }
  }

  pattern.add(closers.reversed().join("") + `{A}`)
  expect filled(pattern) == pattern.trim().replace(`{A}`, "A")
}
