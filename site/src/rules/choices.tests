import ./helpers { drawn }

const beds: List<Home> = [:bed(0), :bed(1), :compost]

fn followed(choices: [Choice]) -> List<Home> {
  var plan: List<Home> = [:bed(0), :bed(1)]
  follow(edit plan, choices, [drawn("1*"), drawn("2*")], [beds, beds])
  plan
}

test "a choice finds its piece by its crown" {
  expect followed([Choice { piece: drawn("2*"), home: :compost }]) == [:bed(0), :compost]
}

test "a choice is passed over if its piece has gone, or can't have that home" {
  expect followed([Choice { piece: drawn("3*"), home: :compost }]) == [:bed(0), :bed(1)]
  expect followed([Choice { piece: drawn("2*"), home: :bed(2) }]) == [:bed(0), :bed(1)]
}

test "the choices that still stand keep their order, and the compost has room for them all" {
  (a, b, c) = (drawn("1*"), drawn("2*"), drawn("3*"))
  choices = [
    Choice { piece: a, home: :bed(0) },
    Choice { piece: b, home: :bed(0) },
    Choice { piece: c, home: :compost },
    Choice { piece: b, home: :compost },
  ]

  // The first stays over, though the one that overruled it is over too.
  expect still_standing(choices) == choices[2..]
  expect still_standing([]).is_empty()
}
