import ./helpers { filled }

test "no separator is left at either end" {
  expect filled(`{_} {A}, {_}`) == "A"
  expect filled(`{_}, {_} {A}・{_}`) == "A"
  expect filled(`{A} y {_}`) == "A"
  expect filled(`{A}_{_}`) == "A"
  expect filled(` {A} `) == "A"
  expect filled(`Dear {_}, {_}!`) == ""
}

test "the strongest separator around an absent field stays" {
  expect filled(`{A} {_} {B}`) == "A B"
  expect filled(`{A}, {_} {B}`) == "A, B"
  expect filled(`{A} {_}, {B}`) == "A, B"
  expect filled(`{A}、{_} {_} {B}`) == "A、B"
  expect filled(`{A} / {_} {B}`) == "A / B"
  expect filled(`{A} {_}-{B}`) == "A B"
  expect filled(`{A}-{_} {B}`) == "A B"
  expect filled(`{A} {_}{B}`) == "A B"
  expect filled(`{A}・{_}・{B}`) == "A・B"
}

test "a hyphen or a dot stays if it's the only separator around an absent field" {
  expect filled(`{A}-{_}{B}`) == "A-B"
  expect filled(`{A}・{_}{B}`) == "A・B"
}

test "of two separators that are as strong, the later stays" {
  expect filled(`{A}; {_}, {B}`) == "A, B"
  expect filled(`{A}-{_}/{B}`) == "A/B"
  expect filled(`{A}/{_}.{B}`) == "A.B"
}

test "every kind of pause beats a space, which beats every kind of joiner" {
  for pause in ",;:!?、，；：！？،؛".chars {
    expect filled("\{A}{pause}\{_} \{B}") == "A{pause}B"
    expect filled("\{A}{pause}\{_}") == "A"
  }

  for joiner in "-–/|·•・･‧＝".chars {
    expect filled("\{A} \{_}{joiner}\{B}") == "A B"
    expect filled("\{A}{joiner}\{_}") == "A"
  }
}

test "a word between fields goes with the one after it" {
  expect filled(`{A} {_} bin {B}`) == "A bin B"
  expect filled(`{A} y {_} {B}`) == "A B"
  expect filled(`{_} bin {B}`) == "B"
}

test "a word goes with its field even beside a stronger or a weaker separator" {
  expect filled(`{A}, née {_} {B}`) == "A, B"
  expect filled(`{A} y {_}-{B}`) == "A B"
  expect filled(`{A} de la {_}{B}`) == "A B"
  expect filled(`{A} alias: {_} {B}`) == "A: B"
  expect filled(`{A}, {_} bin {B}`) == "A, bin B"
  expect filled(`{A}, {_} de la {B}`) == "A, de la B"
  expect filled(`{A}, {_} * {B}`) == "A, B"
}

test "the hyphen before a word goes with the absent field that it touches" {
  expect filled(`{A} {_}-i-{B}`) == "A i-B"
  expect filled(`{A}-{_}-al-{B}`) == "A-al-B"
  expect filled(`{A} {B}-i-{C}`) == "A B-i-C"
}

test "what touches a field goes with it" {
  expect filled(`{A} {_}. {B}`) == "A B"
  expect filled(`{A}. {_}.`) == "A."
  expect filled(`{A}.{_}.{B}`) == "A.B"
  expect filled(`{A}.-{_}. {B}`) == "A. B"
  expect filled(`al-{_}, {A}`) == "A"
  expect filled(`{_} al-{A}`) == "al-A"
  expect filled(`{A} d'{_}`) == "A"
  expect filled(`{_}-san {A}`) == "A"
  expect filled(`{A}-san {_}`) == "A-san"
}

test "words at either end stay" {
  expect filled(`Dear {_} {A} {_},`) == "Dear A,"
  expect filled(`{A} {_}様`) == "A様"
  expect filled(`{A} {_}.-san`) == "A-san"
  expect filled(`{A} {_} 님`) == "A 님"
  expect filled(`{A} {_}(guest)`) == "A(guest)"
}

type Separator = space | comma | dash | hyphen | dot
type Dress = bare | period | brackets | quotes

test "leaving out fields leaves no stray punctuation" (slots: List<(Separator, Dress, Bool)>) {
  var pattern = "", expected = List<Text>()
  for at, (separator, dress, is_present) in slots {
    if at > 0 { pattern.add([" ", ", ", " – ", "-", "・"][Int(separator)]) }
    (open, close) = [("", ""), ("", "."), ("(", ")"), ("“", "”")][Int(dress)]
    pattern.add(if is_present { "{open}\{{at}}{close}" } else { "{open}\{_}{close}" })
    if is_present { expected.push("{open}{at}{close}") }
  }

  // What's left is each present field in its own dress, with one separator between neighbors.
  var text = filled(pattern)
  for separator in [", ", " – ", " ", "-", "・"] { text = text.replace(separator, "|") }
  expect text == expected.join("|")
}

table Link   | mark: Str | rank: Int {
  nothing    | ""        | 0
  hyphen     | "-"       | 1
  dot        | "・"      | 1
  underscore | "_"       | 1
  period     | "."       | 1
  space      | " "       | 2
  comma      | ", "      | 3
  dash       | " – "     | 3
}

test "just the strongest separator stays between two fields" (slots: List<(Link, Bool, Bool)>) {
  var pattern = `{A}`, expected = "A", passed = List<Link>()
  for (link, has_word, is_present) in slots {
    // A word has the separator on both sides, and goes with the field after it. A period is only a
    // separator if it's alone.
    word = if has_word and link is not :period { "y{link.mark}" } else { "" }
    pattern.add(link.mark + word + if is_present { `{B}` } else { `{_}` })
    passed.push(link)
    if is_present {
      expected.add("{passed.sorted_by(each => each.rank)[passed.size - 1].mark}{word}B")
      passed.clear()
    }
  }

  expect filled(pattern) == expected
}

// Each punctuation mark that has COMMA or SEMICOLON in its name in Unicode's data, and the Burmese
// comma, which is named a section sign.
const commas: List<u32> = [
  0x2c, 0x3b, 0x55d, 0x60c, 0x61b, 0x7f8, 0x1363, 0x1364, 0x1802, 0x1808, 0x204f, 0x2e32, 0x2e34,
  0x2e35, 0x2e41, 0x2e49, 0x2e4c, 0x3001, 0xa4fe, 0xa60d, 0xa6f5, 0xa6f6, 0xfe10, 0xfe11, 0xfe14,
  0xfe50, 0xfe51, 0xfe54, 0xff0c, 0xff1b, 0xff64, 0x1144d, 0x1145a, 0x16e97, 0x1da87, 0x1da89,
  0x104a,
]

test "every comma and semicolon acts as the ASCII comma does, in any pattern" (picks: [u8; 10]) {
  all = [",", ", ", `{A}`, `{_}`, `{_}`, " ", "-", "y", ".", `({_})`, `'y {A} {_}'`]
  pattern = picks.map(pick => all[Int(pick) % all.size]).join("")
  expected = filled(pattern) catch _ { "refused" }
  for code in commas {
    comma = Char.of(code) else panic("it's a character")
    shown = filled(pattern.replace(",", "{comma}")) catch _ { "refused" }
    expect shown == expected.replace(",", "{comma}")
  }
}
