// The punctuation and tags around an absent part, through the public calls.
import names { Locale, Name, Person }
import ./samples { dutch, dutch_with, forms }

fn ada() -> Person { Person { given: "Ada", family: ["King"] } }

test "another script's comma goes with an absent part" {
  comma = each("፣", "､", "՝", "၊", "፤")
  conventions = dutch_with(`{given} {family}` + comma + ` {suffix}`)
  abebe = Person { given: "Abebe", family: ["Bikila"] }
  expect forms(conventions, abebe)[0] == "Abebe Bikila"
  expect forms(conventions, Person { ..abebe, suffix: "PhD" })[0] == "Abebe Bikila{comma} PhD"
}

test "another script's comma beats a space" {
  var conventions = dutch()
  conventions.given_first.sorted = [`{family}､{middle} {given}`]
  expect forms(conventions, Person { given: "Abebe", family: ["Bikila"] })[2] == "Bikila､Abebe"
}

test "a slash is a separator even where it touches a field" {
  expect forms(dutch_with(`{given} /{family}/ {suffix}`), ada())[0] == "Ada /King"
}

test "a mark just before a final word stays with that word" {
  expect forms(dutch_with(`{given} {family} *{suffix}*様`), ada())[0] == "Ada King*様"
}

test "an entity isn't read as one character" {
  expect forms(dutch_with(`{given} {family}&nbsp;{suffix}`), ada())[0] == "Ada King&nbsp"
  expect forms(dutch_with("\{given} \{family}\u{a0}\{suffix}"), ada())[0] == "Ada King"
}

test "a pair of tags stays while it holds something" {
  siti = Person { given: "Siti", middle: "Aminah" }
  italic = dutch_with(`{given} <i>{middle}</i> {family}`)
  expect forms(italic, ada())[0] == "Ada King"
  expect forms(italic, siti)[0] == "Siti <i>Aminah</i>"

  span = dutch_with(`{given} {middle} <span class="family">{family}</span>`)
  expect forms(span, ada())[0] == `Ada <span class="family">King</span>`
  expect forms(span, siti)[0] == "Siti Aminah"
}

test "an absent part doesn't cut a tag that's beside it" {
  (pattern, formal) = each(
    (`<b>{title} {given} {family}, {suffix}</b>`, "<b>Ada King</b>"),
    (`<b>{given}</b> {middle} {family}`, "<b>Ada</b> King"),
    (`{given} <{family} {suffix}>`, "Ada <King>"),
  )

  expect forms(dutch_with(pattern), ada())[0] == formal
}

test "a field in an attribute counts for sorting" {
  var conventions = dutch()
  conventions.given_first.sorted = [`<a id="{given}">{family}</a>`]
  expect forms(conventions, ada())[2] == `<a id="Ada">King</a>`
  expect Locale(conventions).sort_parts(Name(ada())) == ["Ada", "King"]
}
