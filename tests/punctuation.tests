// The punctuation and tags around an absent part, through the public calls.
import names { Person }
import ./samples { dutch, dutch_with, forms }

test "another script's comma goes with an absent part" {
  comma = each("፣", "､", "՝", "၊", "፤")
  conventions = dutch_with(`{given} {family}` + comma + ` {suffix}`)
  abebe = Person { given: "Abebe", family: ["Bikila"] }
  expect forms(conventions, abebe)[0] == "Abebe Bikila"
  expect forms(conventions, Person { ..abebe, suffix: "PhD" })[0] == "Abebe Bikila{comma} PhD"
}

test "another script's comma beats a space" {
  var conventions = dutch()
  conventions.given_first.sorted = [`{family}､{middle} {given}`]
  expect forms(conventions, Person { given: "Abebe", family: ["Bikila"] })[2] == "Bikila､Abebe"
}

test "a pair of tags stays while it holds something" {
  ada = Person { given: "Ada", family: ["King"] }
  siti = Person { given: "Siti", middle: "Aminah" }
  italic = dutch_with(`{given} <i>{middle}</i> {family}`)
  expect forms(italic, ada)[0] == "Ada King"
  expect forms(italic, siti)[0] == "Siti <i>Aminah</i>"

  span = dutch_with(`{given} {middle} <span class="family">{family}</span>`)
  expect forms(span, ada)[0] == `Ada <span class="family">King</span>`
  expect forms(span, siti)[0] == "Siti Aminah"
}

test "an absent part doesn't cut a tag that's beside it" {
  (pattern, formal) = each(
    (`<b>{title} {given} {family}, {suffix}</b>`, "<b>Ada King</b>"),
    (`<b>{given}</b> {middle} {family}`, "<b>Ada</b> King"),
    (`{given} <{family} {suffix}>`, "Ada <King>"),
  )

  expect forms(dutch_with(pattern), Person { given: "Ada", family: ["King"] })[0] == formal
}
