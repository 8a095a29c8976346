import ./helpers { filled }

test "a closing tag pairs with the nearest free opening one of its name, in the same brackets" {
  expect filled(`<b>{A} {_}</b>`) == "<b>A</b>"
  expect filled(`<b>{A} <b>{_}</b> {_}</b>`) == "<b>A</b>"
  expect filled(`<b>{A} <b>{_}</b>`) == "<b>A"
  expect filled(`{A} <b>{_} <i>{_}<b/></b>`) == "A"
  expect filled(`{A} <名>{_}</名>`) == "A"
  expect filled(`<b>{_} {A} ({_}</b>)`) == "A"
  expect filled(`"<b>{_} {A}" {_}</b> {B}`) == `"A" B`
  expect filled(`<b>{A} <i>{_}</b> {_}</i> {B}`) == "<b>A</b> B"
}

test "any other tag is shown whole or not at all, and isn't refused" {
  tag = each(`<br>`, `<br />`, `</b>`, `<img alt="a, (b>" src=/c>`, `<a (b>`, `<i>de la</i>`)
  expect filled(`{A}` + tag + ` {_}`) == "A{tag}"
  expect filled(`{_}` + tag + ` {A}`) == "A"
  expect filled(`{A} ` + tag + `{_}`) == "A"
  expect filled(`{A}` + tag + `{_}` + tag + `{B}`) == "A{tag}B"
  expect filled(`{A}<a b="c> {_}`) == `A<a b="c>`
}

test "a separator is still one inside tags, or beside one" {
  expect filled(`{A}<b>,</b> {_}`) == "A"
  expect filled(`{A}<b>,</b> {_} {B}`) == "A<b>,</b> B"
  expect filled(`{A}, {_}<b> </b>{B}`) == "A, B"
  expect filled(`{A}<i>, née</i> {_}`) == "A"
  expect filled(`{A}<br>- {_}`) == "A<br>"
}

test "an apostrophe isn't closed by one that's in a tag, or outside its own pair" {
  expect filled(`{A} van 't <i id='x'>{B}</i>`) == "A van 't <i id='x'>B</i>"
  expect filled(`<i>'t {_}</i> {A}'s`) == "A's"
  expect filled(`<i>{A} 'née <i>{B}</i> {_}'</i>`) == "<i>A 'née <i>B</i>'</i>"
}

test "a tag with a field in an attribute stays whole, along with its closing tag" {
  expect filled(`{A} <a id="{_}">{_}</a>`) == "A"
  expect filled(`<a id="{_}" b=c>{_} {A}</a>`) == `<a id="" b=c>A</a>`
  expect filled(`<a id="{A}, {_}">née {_}</a>`) == `<a id="A"></a>`
  expect filled(`<img id="{_}" b=c alt="{A}"> <img alt="{_}">`) == `<img id="" b=c alt="A">`
  expect filled(`{A} <aka {_} {B}>`) == "A <aka B>"
}

// Pairs of tags, and the brackets that stand for them. The last two have fields in an attribute.
table Element | opening: Str                     | closing: Str | open: Str | close: Str {
  bold        | `<b>`                            | `</b>`       | "("       | ")"
  recased     | `<I>`                            | `</i >`      | "["       | "]"
  quoted      | `<x-y a="b, (c>" d='e/f' g=h j>` | `</x-y>`     | "「"      | "」"
  with_field  | `<a href="/{A}" id=k>`           | `</a>`       | "『"      | "』"
  with_absent | `<u title='of {_}, {_}'>`        | `</u>`       | "（"      | "）"
}

type Step = open(Element) | close | piece(u8) | other_piece(u8)

// Makes a pattern whose tags are all closed. Each pair has at least `inner` in it.
fn nested(steps: [Step], pieces: [Str], inner: Str) -> Text {
  var pattern = "", closings = List<Text>()
  for step in steps {
    match step {
      :open(element) => {
        pattern.add(element.opening)
        closings.push(inner + element.closing)
      }
      :close => pattern.add(closings.pop() else " ")
      :piece(pick) | :other_piece(pick) => pattern.add(pieces[Int(pick) % pieces.size])
    }
  }

  pattern + closings.reversed().join("")
}

fn with_brackets(text: Str) -> Text {
  var plain = copy text
  for element in Element.all {
    shown = element.opening.replace(`{A}`, "A").replace(`of {_}, {_}`, "")
    plain = plain.replace(shown, element.open).replace(element.closing, element.close)
  }

  plain
}

test "a pair of tags around a field acts as brackets do" (drawn: List<Step>) {
  steps = drawn.filter(step => step is not :open(:with_field | :with_absent))
  pieces = [`{A}`, `{_}`, " ", ", ", "-", "y", ".", "< ", ">", `'y {A} {_}' `]
  pattern = nested(steps, pieces, each(`{A}`, `{_}`))
  expect with_brackets(filled(pattern)) == filled(with_brackets(pattern))
}

test "an absent field leaves no piece of a tag, and no half of a pair" (steps: List<Step>) {
  lone = [`<br>`, `<b/>`, `<img alt=":) a/b" />`, `</p>`]
  pattern = nested(steps, [`{A}`, `{_}`, `{_}`, " ", ", ", "-", "é", "."][..] + lone, "")
  var rest = with_brackets(filled(pattern))
  for piece in lone[..] + ["A", " ", ",", "-", "é", "."] { rest = rest.replace(piece, "") }
  for _ in steps {
    for element in Element.all { rest = rest.replace(element.open + element.close, "") }
  }

  expect rest == ""

  complete = pattern.replace(`{_}`, `{A}`) + `{A}`
  expect filled(complete) == complete.trim().replace(`{A}`, "A")
}
