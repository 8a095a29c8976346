// The locales and people that are refused, and what the caller is told.
import names { Conventions, Locale, MissingPatterns, NoName, Order, PatternError }
import ./samples { dutch_with, english, readme }

fn refusal(conventions: Conventions) -> Text {
  _ = Locale(conventions) catch e { return "{e}" }
  "accepted"
}

test "a locale can't override a stated order" {
  var conventions = english()
  conventions.family_first.informal.push(`{given} {last_family}`)
  expect Locale(conventions) fails PatternError {
    pattern: `{given} {last_family}`,
    problem: :wrong_order,
  }

  conventions = english()
  conventions.given_first.formal = [`{given} {family} ({middle})`]
  expect Locale(conventions) fails PatternError { problem: :wrong_order, .. }
}

test "a field in an attribute counts for order" {
  pattern = `<a id="{family}">{given}</a>`
  expect Locale(dutch_with(pattern)) fails PatternError { pattern, problem: :wrong_order }
}

test "a locale needs patterns for both orders" {
  var conventions = english()
  conventions.family_first.sorted = []
  expect Locale(conventions) fails MissingPatterns { order: :family_first, list: "sorted" }
}

test "each empty list is named, in words that say what to mend" {
  (order, list) = (each(Order.all), each("formal", "informal", "sorted", "short"))
  var conventions = english()
  edit patterns = if order is :given_first {
    conventions.given_first
  } else {
    conventions.family_first
  }

  match list {
    "formal" => patterns.formal = []
    "informal" => patterns.informal = []
    "sorted" => patterns.sorted = []
    else => patterns.short = []
  }

  expect refusal(conventions) == "{order.name}.{list} needs at least one pattern"
}

test "a refused pattern is quoted, with the reason" {
  (source, reason) = each(
    (`({given}`, "has an unmatched ("),
    (`{surname}`, `has the unknown field "surname"`),
    (`{given:tiny}`, `has the unknown or conflicting modifier "tiny"`),
    (`{title}`, "has no given, middle or family name"),
    (`{family} {given}`, "shows names in the opposite order to the one that it's listed for"),
  )

  var conventions = english()
  conventions.given_first.short.push(source)
  expect refusal(conventions) == "the pattern \"{source}\" {reason}"
}

test "an unmatched bracket is reported before a fault in a field" {
  pattern = each(`{surname} ({given}`, `{given:tiny} [({family}`)
  expect Locale(dutch_with(pattern)) fails PatternError { pattern, problem: :unmatched('(') }
}

test "a Hebrew abbreviation needs its own mark, since an ASCII one is a quote" {
  typed = "ד\u{5f4}ר \{given} \{family}"
  expect refusal(dutch_with(typed)) == "accepted"

  pattern = typed.replace("\u{5f4}", "\"")
  expect Locale(dutch_with(pattern)) fails PatternError { pattern, problem: :unmatched('"') }
}

test "a pattern of more than 1,000 bytes is refused, with the limit" {
  var conventions = readme()
  conventions.given_first.formal = [`{given}` + "x".repeat(993)]
  expect refusal(conventions) == "accepted"

  source = `{given}` + each("x".repeat(994), "é".repeat(497), " ".repeat(994), "(".repeat(80_000))
  conventions.given_first.formal = [source]
  expect refusal(conventions) == "the pattern \"{source}\" is over the limit of 1,000 bytes"
}

test "a person with no name is told which parts count" {
  expect "{NoName {}}" == "a person needs a given, middle, family or preferred name"
}
