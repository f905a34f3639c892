import ./helpers { drawn }

const beds: List<Home> = [:bed(0), :bed(1), :compost]

fn followed(choices: [Choice]) -> List<Home> {
  var plan: List<Home> = [:bed(0), :bed(1)]
  follow(edit plan, choices, [drawn("1*"), drawn("2*")], [beds, beds])
  plan
}

test "a choice finds its piece by its crown" {
  expect followed([Choice { piece: drawn("2*"), home: :compost }]) == [:bed(0), :compost]
}

test "a choice is passed over if its piece has gone, or can't have that home" {
  expect followed([Choice { piece: drawn("3*"), home: :compost }]) == [:bed(0), :bed(1)]
  expect followed([Choice { piece: drawn("2*"), home: :bed(2) }]) == [:bed(0), :bed(1)]
}
