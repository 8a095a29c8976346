// When a preferred name takes the place of a formal or a sorted pattern.
import names { Locale, Name, Person }
import ./samples { dutch, dutch_with, named }

// The pattern's formal form, which has to be its sorted one too.
fn form(pattern: Str, person: Person) -> Text {
  locale = Locale(dutch_with(pattern))
  formal = locale.format(Name(person), :formal)
  expect locale.format(Name(person), :sorted) == formal
  formal
}

fn pablo(preferred: Str) -> Person {
  Person { title: "Sr.", given: "Pablo", family: ["Ruiz", "Picasso"], preferred }
}

test "someone who goes by a family name isn't shown by the other alone" {
  expect form(`{given} {first_family}`, pablo("Picasso")) == "Picasso"
  expect form(`{title} {given} {first_family}`, pablo("Picasso")) == "Picasso"
  expect form(`{given} {first_family}`, pablo("Ruiz Picasso")) == "Ruiz Picasso"
  expect form(`{given:initials} {first_family:upper}`, pablo("picasso")) == "picasso"

  ana = Person { given: "Ana", family: ["Costa", "Silva"], preferred: "Costa" }
  expect form(`{given} {last_family}`, ana) == "Costa"
}

test "they're filed under the name that they go by" {
  var conventions = dutch()
  conventions.given_first.sorted = [`{first_family}, {given}`]
  locale = Locale(conventions)
  picasso = Name(pablo("Picasso"))
  expect locale.format(picasso, :sorted) == "Picasso"
  expect locale.sort_parts(picasso) == ["Picasso"]
  expect locale.sort_order([named("Ana", "Quiroga"), picasso]) == [1, 0]
}

test "a pattern is still used if it shows that name, or has no given one, or the name is split" {
  expect form(`{title} {given} {family}`, pablo("Picasso")) == "Sr. Ruiz Picasso"
  expect form(`{given} {first_family} {later_family:letter}.`, pablo("Picasso")) == "Ruiz P."
  expect form(`{title} {first_family}`, pablo("Picasso")) == "Sr. Ruiz"
  expect form(`{given} {first_family}`, pablo("Pablo Picasso")) == "Pablo Ruiz"
}

test "a family name that someone has twice is needed as often as they prefer it" {
  pattern = each(`{title} {given} {first_family}`, `{title} {given} {last_family}`)
  ana = Person { title: "Sra.", given: "Ana", family: ["García", "García"] }
  expect form(pattern, Person { ..ana, preferred: "García" }) == "Sra. García"
  expect form(pattern, Person { ..ana, preferred: "García García" }) == "García García"
}
