// What people type for a part that they don't have.
import names { Person }
import ./samples { english, forms, readme }

test "a placeholder for a title or a suffix brings no punctuation" {
  filler = each(" ", ".")
  ada = Person { title: filler, given: "Ada", family: ["King"], suffix: filler }
  expect forms(english(), ada) == ["Ada King", "Ada", "King, Ada"]
}

test "a symbol that's typed for a missing family name isn't shown" {
  sukarno = Person { given: "Sukarno", family: [each("~", "～", "+", "ー", "ｰ", "^_^", "<ー>")] }
  expect forms(readme(), sukarno) == ["Sukarno", "Sukarno", "Sukarno"]
}

test "another symbol is a name, and a name keeps the symbols that are in it" {
  expect forms(readme(), Person { given: "Sukarno", family: ["★"] })[2] == "★, Sukarno"
  expect forms(readme(), Person { given: "マリー", family: ["Curie"] })[0] == "マリー Curie"
  expect forms(readme(), Person { given: "Ke$ha", middle: "+★", family: ["一"] })[0] == "Ke$ha + 一"
}
