import ./problem { PatternError }
import ./tokens { read_tokens }

fn unshortened(tokens: [Token]) -> Layout { Layout(tokens, fields_of(tokens).map(_ => false)) }

// Each field is filled with its own text, unless that's "_", which makes it absent.
fn filled(pattern: Str) -> Text {
  tokens = read_tokens(pattern)
  unshortened(tokens)
    .fill(fields_of(tokens).map(field => if field == "_" { "" } else { copy field }))
}

test "a pattern with nothing absent is kept as it is" {
  pattern = each(`{A}, {B} {C}.`, `Dear {A} “{B}” y {C} ({D}, [{E}])!`, `{A}{B}様`, `{A} (guest)`)
  expect filled(pattern) == pattern.replace(`{`, "").replace(`}`, "")
}

test "no separator is left at either end" {
  expect filled(`{_} {A}, {_}`) == "A"
  expect filled(`{_}, {_} {A}・{_}`) == "A"
  expect filled(`{A} y {_}`) == "A"
  expect filled(`{A}_{_}`) == "A"
  expect filled(` {A} `) == "A"
  expect filled(`Dear {_}, {_}!`) == ""
}

test "the strongest separator around an absent field stays" {
  expect filled(`{A} {_} {B}`) == "A B"
  expect filled(`{A}, {_} {B}`) == "A, B"
  expect filled(`{A} {_}, {B}`) == "A, B"
  expect filled(`{A}、{_} {_} {B}`) == "A、B"
  expect filled(`{A} / {_} {B}`) == "A / B"
  expect filled(`{A} {_}-{B}`) == "A B"
  expect filled(`{A}-{_} {B}`) == "A B"
  expect filled(`{A} {_}{B}`) == "A B"
  expect filled(`{A}・{_}・{B}`) == "A・B"
}

test "a hyphen or a dot stays if it's the only separator around an absent field" {
  expect filled(`{A}-{_}{B}`) == "A-B"
  expect filled(`{A}・{_}{B}`) == "A・B"
}

test "of two separators that are as strong, the later stays" {
  expect filled(`{A}; {_}, {B}`) == "A, B"
  expect filled(`{A}-{_}/{B}`) == "A/B"
  expect filled(`{A}/{_}.{B}`) == "A.B"
}

test "every kind of pause beats a space, which beats every kind of joiner" {
  for pause in ",;:!?、，；：！？،؛".chars {
    expect filled("\{A}{pause}\{_} \{B}") == "A{pause}B"
    expect filled("\{A}{pause}\{_}") == "A"
  }

  for joiner in "-–/|·•・･‧＝".chars {
    expect filled("\{A} \{_}{joiner}\{B}") == "A B"
    expect filled("\{A}{joiner}\{_}") == "A"
  }
}

test "a word between fields goes with the one after it" {
  expect filled(`{A} {_} bin {B}`) == "A bin B"
  expect filled(`{A} y {_} {B}`) == "A B"
  expect filled(`{_} bin {B}`) == "B"
}

test "a word goes with its field even beside a stronger or a weaker separator" {
  expect filled(`{A}, née {_} {B}`) == "A, B"
  expect filled(`{A} y {_}-{B}`) == "A B"
  expect filled(`{A} de la {_}{B}`) == "A B"
  expect filled(`{A} alias: {_} {B}`) == "A: B"
  expect filled(`{A}, {_} bin {B}`) == "A, bin B"
  expect filled(`{A}, {_} de la {B}`) == "A, de la B"
  expect filled(`{A}, {_} * {B}`) == "A, B"
}

test "the hyphen before a word goes with the absent field that it touches" {
  expect filled(`{A} {_}-i-{B}`) == "A i-B"
  expect filled(`{A}-{_}-al-{B}`) == "A-al-B"
  expect filled(`{A} {B}-i-{C}`) == "A B-i-C"
}

test "what touches a field goes with it" {
  expect filled(`{A} {_}. {B}`) == "A B"
  expect filled(`{A}. {_}.`) == "A."
  expect filled(`{A}.{_}.{B}`) == "A.B"
  expect filled(`{A}.-{_}. {B}`) == "A. B"
  expect filled(`al-{_}, {A}`) == "A"
  expect filled(`{_} al-{A}`) == "al-A"
  expect filled(`{A} d'{_}`) == "A"
  expect filled(`{_}-san {A}`) == "A"
  expect filled(`{A}-san {_}`) == "A-san"
}

test "words at either end stay" {
  expect filled(`Dear {_} {A} {_},`) == "Dear A,"
  expect filled(`{A} {_}様`) == "A様"
  expect filled(`{A} {_}.-san`) == "A-san"
  expect filled(`{A} {_} 님`) == "A 님"
  expect filled(`{A} {_}(guest)`) == "A(guest)"
}

test "brackets and quotes stay while they hold something" {
  (open, close) = each(
    ("(", ")"),
    ("[", "]"),
    ("<", ">"),
    ("（", "）"),
    ("「", "」"),
    ("\"", "\""),
    ("'", "'"),
    ("“", "”"),
    ("„", "“"),
    ("”", "”"),
    ("‘", "’"),
    ("‚", "‘"),
    ("‹", "›"),
    ("›", "‹"),
    ("«", "»"),
    ("»", "«"),
    ("« ", " »"),
  )

  expect filled(`{A} ` + open + `{B} {_}` + close) == "A {open}B{close}"
  expect filled(`{A} ` + open + `{_}, {B}` + close) == "A {open}B{close}"
  expect filled(`{A} ` + open + `{_} {_}` + close + ` {B}`) == "A B"
}

test "an apostrophe isn't a quote, and a quote isn't an apostrophe" {
  expect filled(`{A} d'{_} O'{B}`) == "A O'B"
  expect filled(`{A} d'{B} '{_}'`) == "A d'B"
  expect filled(`{A} (d'{B}) '{C}'`) == "A (d'B) 'C'"
  expect filled(`{A} ‘{_} d’{B}’`) == "A ‘d’B’"
  expect filled(`{A} 'née {B} {_}'`) == "A 'née B'"
  expect filled(`{A} ’{B} {_}’`) == "A ’B’"
  expect filled(`{A} van 't {B} '{_}'`) == "A van 't B"
  expect filled(`{A} van ’t {B} ‘{_}’`) == "A van ’t B"
  expect filled(`{A} (van 't {_}) {B}'s`) == "A B's"
  expect filled(`{A} van 't {B} ({_}'s)`) == "A van 't B"
  expect filled(`{A} '„{B}“ {_}'`) == "A '„B“'"
  expect filled(`{A}'s {_} {B}'s`) == "A's B's"
  expect filled(`{A}氏'{B} {_}さん'様`) == "A氏'Bさん'様"
}

test "brackets nest, and take their words with them" {
  expect filled(`{A} (née {_})`) == "A"
  expect filled(`{A} (née {_} {B})`) == "A (née B)"
  expect filled(`{A} ({_} “{B}”)`) == "A (“B”)"
  expect filled(`{A} ({_} “{_}”), {B}`) == "A, B"
  expect filled("(".repeat(1000) + `{_}` + ")".repeat(1000) + ` {A}`) == "A"
}

test "brackets with no field in them are never split" {
  expect filled(`{A}(the elder) {_}`) == "A(the elder)"
  expect filled(`{_}(the elder) {A}`) == "A"
}

test "angle brackets nest with each other, and with brackets and quotes" {
  expect filled(`{A} <<{B} {_}>, {_}>`) == "A <<B>>"
  expect filled(`{A} (<{_} {B}> {_})`) == "A (<B>)"
  expect filled(`{A} <'née {B} {_}' {_}>`) == "A <'née B'>"
  expect filled(`{A} <{B} <x> {C} {_}>`) == "A <B <x> C>"
  expect filled(`{A}<<{B} {_}>`) == "A<<B>"
}

test "a < or a > is a plain mark unless the pair is around a field, in the same brackets" {
  pattern = each(
    `{A}<<{_}<{B}`,
    `{A}> {_}> <{B} <{_}`,
    `<1>{A} {_}</1>`,
    `{_}< a b> {A}`,
    `<{A} ({B} {_}>) {C}`,
    `(<{_} {A}) {B} {_}>`,
    `"<{A}" "{B} {_}>"`,
  )

  expect filled(pattern)
    == filled(pattern.replace("<", "≤").replace(">", "≥")).replace("≤", "<").replace("≥", ">")
}

test "a value's own punctuation is kept, and its period isn't doubled" {
  expect filled(`{(A,}, {_} {-B}`) == "(A,, -B"
  expect filled(`{Dr.}. {A} {Jr.}.`) == "Dr. A Jr."
}

test "an unmatched mark is refused" {
  (pattern, mark) =
    each((`{A`, '{'), (`A}`, '}'), (`({A}`, '('), (`{A})`, ')'), (`({A}]`, ']'), (`“{A}`, '“'))

  expect read_tokens(pattern) fails PatternError { pattern, problem: :unmatched(mark) }
}

type Separator = space | comma | dash | hyphen | dot
type Dress = bare | period | brackets | quotes

test "leaving out fields leaves no stray punctuation" (slots: List<(Separator, Dress, Bool)>) {
  var pattern = "", expected = List<Text>()
  for at, (separator, dress, is_present) in slots {
    if at > 0 { pattern.add([" ", ", ", " – ", "-", "・"][Int(separator)]) }
    (open, close) = [("", ""), ("", "."), ("(", ")"), ("“", "”")][Int(dress)]
    pattern.add(if is_present { "{open}\{{at}}{close}" } else { "{open}\{_}{close}" })
    if is_present { expected.push("{open}{at}{close}") }
  }

  // What's left is each present field in its own dress, with one separator between neighbors.
  var text = filled(pattern)
  for separator in [", ", " – ", " ", "-", "・"] { text = text.replace(separator, "|") }
  expect text == expected.join("|")
}

table Link   | mark: Str | rank: Int {
  nothing    | ""        | 0
  hyphen     | "-"       | 1
  dot        | "・"      | 1
  underscore | "_"       | 1
  period     | "."       | 1
  space      | " "       | 2
  comma      | ", "      | 3
  dash       | " – "     | 3
}

test "just the strongest separator stays between two fields" (slots: List<(Link, Bool, Bool)>) {
  var pattern = `{A}`, expected = "A", passed = List<Link>()
  for (link, has_word, is_present) in slots {
    // A word has the separator on both sides, and goes with the field after it. A period is only a
    // separator if it's alone.
    word = if has_word and link is not :period { "y{link.mark}" } else { "" }
    pattern.add(link.mark + word + if is_present { `{B}` } else { `{_}` })
    passed.push(link)
    if is_present {
      expected.add("{passed.sorted_by(each => each.rank)[passed.size - 1].mark}{word}B")
      passed.clear()
    }
  }

  expect filled(pattern) == expected
}

// Each punctuation mark that has COMMA or SEMICOLON in its name in Unicode's data, and the Burmese
// comma, which is named a section sign.
const commas: List<u32> = [
  0x2c, 0x3b, 0x55d, 0x60c, 0x61b, 0x7f8, 0x1363, 0x1364, 0x1802, 0x1808, 0x204f, 0x2e32, 0x2e34,
  0x2e35, 0x2e41, 0x2e49, 0x2e4c, 0x3001, 0xa4fe, 0xa60d, 0xa6f5, 0xa6f6, 0xfe10, 0xfe11, 0xfe14,
  0xfe50, 0xfe51, 0xfe54, 0xff0c, 0xff1b, 0xff64, 0x1144d, 0x1145a, 0x16e97, 0x1da87, 0x1da89,
  0x104a,
]

test "every comma and semicolon acts as the ASCII comma does, in any pattern" (picks: [u8; 10]) {
  all = [",", ", ", `{A}`, `{_}`, `{_}`, " ", "-", "y", ".", `({_})`, `'y {A} {_}'`]
  pattern = picks.map(pick => all[Int(pick) % all.size]).join("")
  expected = filled(pattern) catch _ { "refused" }
  for code in commas {
    comma = Char.of(code) else panic("it's a character")
    shown = filled(pattern.replace(",", "{comma}")) catch _ { "refused" }
    expect shown == expected.replace(",", "{comma}")
  }
}

table Quote | open: Str  | close: Str {
  bare      | ""         | ""
  straight  | "'"        | "'"
  curly     | "‘"        | "’"
  german    | "‚"        | "‘"
  swedish   | "’"        | "’"
  double    | "\""       | "\""
  wide      | "\u{ff02}" | "\u{ff02}"
  brackets  | "("        | ")"
  angles    | "<"        | ">"
}

table Particle | text: Str {
  nothing      | ""
  straight     | "d'"
  curly        | "O’"
}

data Phrase { quote: Quote, has_word: Bool, fields: [(Particle, Bool); 2] }

test "quotes stay in pairs, and each particle stays with its field" (phrases: List<Phrase>) {
  var pattern = `{A}`, expected = "A"
  for Phrase { quote, has_word, fields } in phrases {
    word = if has_word and quote is not :bare { "alias l'aîné " } else { "" }
    all = fields.map(field => field.0.text + if field.1 { `{B}` } else { `{_}` })
    shown = fields.filter(field => field.1).map(field => "{field.0.text}B")
    pattern.add(" {quote.open}{word}{all.join(" ")}{quote.close}")
    if shown.size > 0 {
      expected.add(" {quote.open}{word}{shown.join(" ")}{quote.close}")
    }
  }

  expect filled(pattern) == expected
}

// Returns the tags, such as "<y.y y>", in a pattern whose only letter outside its fields is y.
fn tags_in(pattern: Str) -> List<Text> {
  pattern.split('<').list()[1..].filter_map(after_angle => {
    (inside, after) = after_angle.cut('>')
    name = inside.cut(' ').0
    is_tag = after is not none and name.starts_with("y") and not (name.has(',') or inside.has('{'))
    if is_tag { "<{inside}>" } else { none }
  })
}

// A word that's different for each number, and is in no drawn pattern.
fn word_for(number: Size) -> Text { "T{"a".repeat(number)}g" }

// Writes each pair of angles that has a field in it as parentheses, and the rest as other symbols.
fn without_angles(pattern: Str) -> Text {
  var chars = pattern.char_list()
  for end in 0..chars.size {
    if chars[end] != '>' { continue }
    start = chars[..end].find_last('<') else continue
    has_field = chars[start..end].has('{')
    chars[start] = if has_field { '(' } else { '≤' }
    chars[end] = if has_field { ')' } else { '≥' }
  }

  Text.from_chars(chars).replace("<", "≤").replace(">", "≥")
}

test "paired angle brackets act as parentheses, a tag as a word, and others as any symbol" (
  picks: List<u8>,
) {
  all = ["<", ">", `{A}`, `{_}`, " ", ", ", "y", "."]
  pattern = picks.map(pick => all[Int(pick) % all.size]).join("")
  tags = tags_in(pattern)

  var plain = pattern
  for number, tag in tags { plain = plain.replace(tag, word_for(number)) }

  var expected = filled(without_angles(plain))
  for (mark, angle) in [("(", "<"), ("≤", "<"), (")", ">"), ("≥", ">")] {
    expected = expected.replace(mark, angle)
  }

  for number, tag in tags { expected = expected.replace(word_for(number), tag) }
  expect filled(pattern) == expected
}

test "angle brackets never get a pattern refused, whatever they cross" (picks: List<u8>) {
  // Brackets and quotes are closed as they should be, and the angles fall anywhere among them.
  var pattern = "", closers = List<Str>()
  for pick in picks {
    match Int(pick) % 8 {
      0 => {
        pattern.add("(")
        closers.push(")")
      }
      1 => {
        pattern.add("“")
        closers.push("”")
      }
      2 | 3 => pattern.add(closers.pop() else " ")
      4 => pattern.add("<")
      5 => pattern.add(">")
      else => pattern.add(`{A}`)
    }
  }

  pattern.add(closers.reversed().join("") + `{A}`)
  expect filled(pattern) == pattern.trim().replace(`{A}`, "A")
}

test "a closing tag pairs with the nearest free opening one of its name, in the same brackets" {
  expect filled(`<b>{A} {_}</b>`) == "<b>A</b>"
  expect filled(`<b>{A} <b>{_}</b> {_}</b>`) == "<b>A</b>"
  expect filled(`<b>{A} <b>{_}</b>`) == "<b>A"
  expect filled(`{A} <b>{_} <i>{_}<b/></b>`) == "A"
  expect filled(`{A} <名>{_}</名>`) == "A"
  expect filled(`<b>{_} {A} ({_}</b>)`) == "A"
  expect filled(`"<b>{_} {A}" {_}</b> {B}`) == `"A" B`
  expect filled(`<b>{A} <i>{_}</b> {_}</i> {B}`) == "<b>A</b> B"
}

test "any other tag is shown whole or not at all, and isn't refused" {
  tag = each(`<br>`, `<br />`, `</b>`, `<img alt="a, (b>" src=/c>`, `<a (b>`, `<i>de la</i>`)
  expect filled(`{A}` + tag + ` {_}`) == "A{tag}"
  expect filled(`{_}` + tag + ` {A}`) == "A"
  expect filled(`{A} ` + tag + `{_}`) == "A"
  expect filled(`{A}` + tag + `{_}` + tag + `{B}`) == "A{tag}B"
  expect filled(`{A}<a b="c> {_}`) == `A<a b="c>`
}

test "a separator is still one inside tags, or beside one" {
  expect filled(`{A}<b>,</b> {_}`) == "A"
  expect filled(`{A}<b>,</b> {_} {B}`) == "A<b>,</b> B"
  expect filled(`{A}, {_}<b> </b>{B}`) == "A, B"
  expect filled(`{A}<i>, née</i> {_}`) == "A"
  expect filled(`{A}<br>- {_}`) == "A<br>"
}

test "an apostrophe isn't closed by one that's in a tag, or outside its own pair" {
  expect filled(`{A} van 't <i id='x'>{B}</i>`) == "A van 't <i id='x'>B</i>"
  expect filled(`<i>'t {_}</i> {A}'s`) == "A's"
  expect filled(`<i>{A} 'née <i>{B}</i> {_}'</i>`) == "<i>A 'née <i>B</i>'</i>"
}

test "a tag with a field in an attribute stays whole, along with its closing tag" {
  expect filled(`{A} <a id="{_}">{_}</a>`) == "A"
  expect filled(`<a id="{_}" b=c>{_} {A}</a>`) == `<a id="" b=c>A</a>`
  expect filled(`<a id="{A}, {_}">née {_}</a>`) == `<a id="A"></a>`
  expect filled(`<img id="{_}" b=c alt="{A}"> <img alt="{_}">`) == `<img id="" b=c alt="A">`
  expect filled(`{A} <aka {_} {B}>`) == "A <aka B>"
}

// Pairs of tags, and the brackets that stand for them. The last two have fields in an attribute.
table Element | opening: Str                     | closing: Str | open: Str | close: Str {
  bold        | `<b>`                            | `</b>`       | "("       | ")"
  recased     | `<I>`                            | `</i >`      | "["       | "]"
  quoted      | `<x-y a="b, (c>" d='e/f' g=h j>` | `</x-y>`     | "「"      | "」"
  with_field  | `<a href="/{A}" id=k>`           | `</a>`       | "『"      | "』"
  with_absent | `<u title='of {_}, {_}'>`        | `</u>`       | "（"      | "）"
}

type Step = open(Element) | close | piece(u8) | other_piece(u8)

// Makes a pattern whose tags are all closed. Each pair has at least `inner` in it.
fn nested(steps: [Step], pieces: [Str], inner: Str) -> Text {
  var pattern = "", closings = List<Text>()
  for step in steps {
    match step {
      :open(element) => {
        pattern.add(element.opening)
        closings.push(inner + element.closing)
      }
      :close => pattern.add(closings.pop() else " ")
      :piece(pick) | :other_piece(pick) => pattern.add(pieces[Int(pick) % pieces.size])
    }
  }

  pattern + closings.reversed().join("")
}

fn with_brackets(text: Str) -> Text {
  var plain = copy text
  for element in Element.all {
    shown = element.opening.replace(`{A}`, "A").replace(`of {_}, {_}`, "")
    plain = plain.replace(shown, element.open).replace(element.closing, element.close)
  }

  plain
}

test "a pair of tags around a field acts as brackets do" (drawn: List<Step>) {
  steps = drawn.filter(step => step is not :open(:with_field | :with_absent))
  pieces = [`{A}`, `{_}`, " ", ", ", "-", "y", ".", "< ", ">", `'y {A} {_}' `]
  pattern = nested(steps, pieces, each(`{A}`, `{_}`))
  expect with_brackets(filled(pattern)) == filled(with_brackets(pattern))
}

test "an absent field leaves no piece of a tag, and no half of a pair" (steps: List<Step>) {
  lone = [`<br>`, `<b/>`, `<img alt=":) a/b" />`, `</p>`]
  pattern = nested(steps, [`{A}`, `{_}`, `{_}`, " ", ", ", "-", "é", "."][..] + lone, "")
  var rest = with_brackets(filled(pattern))
  for piece in lone[..] + ["A", " ", ",", "-", "é", "."] { rest = rest.replace(piece, "") }
  for _ in steps {
    for element in Element.all { rest = rest.replace(element.open + element.close, "") }
  }

  expect rest == ""

  complete = pattern.replace(`{_}`, `{A}`) + `{A}`
  expect filled(complete) == complete.trim().replace(`{A}`, "A")
}

test "any text is either refused or can be filled" (pattern: Text) {
  layout = unshortened(read_tokens(pattern)) catch _ { return }
  expect layout.fill(List.filled(layout.field_count, "")) == ""
  expect layout.fill(List.filled(layout.field_count, "\u{e123}")).count("\u{e123}")
    >= layout.field_count
}
