// Which pattern each person gets, in each style.
import names { Person }
import ./samples { english, forms, japanese }

test "each style has its own patterns" {
  king = Person { given: "Martin", middle: "Luther", family: ["King"], suffix: "Jr." }
  expect forms(english(), king) == ["Martin Luther King, Jr.", "Martin", "King, Martin Luther, Jr."]
  expect forms(english(), Person { ..king, title: "Dr." })[0] == "Dr. King"
  expect forms(english(), Person { given: "Gabriel", family: ["García", "Márquez"] })
    == ["Gabriel García Márquez", "Gabriel", "García Márquez, Gabriel"]
}

test "a stated order overrides the locale's" {
  mao = Person { given: "Zedong", family: ["Mao"], order: :family_first }
  expect forms(english(), mao) == ["Mao Zedong", "Zedong", "Mao Zedong"]

  ada = Person { given: "エイダ", family: ["キング"], order: :given_first }
  expect forms(japanese(), ada) == ["エイダ・キング様", "エイダさん", "キング、エイダ"]
  expect forms(japanese(), Person { given: "健", family: ["田中"] })
    == ["田中 健様", "田中さん", "田中 健"]
}

test "a single name is shown alone" {
  person = each(
    Person { given: "Sukarno" },
    Person { family: ["Sukarno"], order: :family_first },
    Person { title: "Ir.", middle: "Sukarno", suffix: "Sr." },
    Person { given: "Kusno", family: ["."], preferred: "Sukarno" },
  )

  expect forms(each(english(), japanese()), person) == ["Sukarno", "Sukarno", "Sukarno"]
}

test "someone whom no pattern can name gets all their names" {
  expect forms(english(), Person { family: ["García", "Márquez"] })[1] == "García Márquez"
  expect forms(japanese(), Person { given: "Siti", middle: "Aminah" })[1] == "Siti Aminah"
}
