import ./helpers { appraised_quarters, drawn, game_with, quartered, settled, slab }
import ./homes { homes_for }
import ./replanting { replanted }
import ./suggestion { suggest_homes }

const beds: List<Home> = [:bed(0), :bed(1), :compost]

fn followed(picks: [Pick]) -> List<Home> {
  var plan: List<Home> = [:bed(0), :bed(1)]
  follow(edit plan, picks, [drawn("1*"), drawn("2*")], [beds, beds])
  plan
}

test "a pick finds its piece by its crown" {
  expect followed([Pick { piece: drawn("2*"), home: :compost }]) == [:bed(0), :compost]
}

test "a pick is passed over if its piece has gone, or can't have that home" {
  expect followed([Pick { piece: drawn("3*"), home: :compost }]) == [:bed(0), :bed(1)]
  expect followed([Pick { piece: drawn("2*"), home: :bed(2) }]) == [:bed(0), :bed(1)]
}

test "the picks that still stand keep their order, and the compost has room for them all" {
  (a, b, c) = (drawn("1*"), drawn("2*"), drawn("3*"))
  picks = [
    Pick { piece: a, home: :bed(0) },
    Pick { piece: b, home: :bed(0) },
    Pick { piece: c, home: :compost },
    Pick { piece: b, home: :compost },
  ]

  // The first stays over, though the one that overruled it is over too.
  expect still_standing(picks) == picks[2..]
  expect still_standing([]).is_empty()
}

type Quarter = Int where 0 <= it < 4

test "however the pieces are redirected, the plan is accepted" (moves: List<(Quarter, u8)>) {
  var game = game_with(slab)
  game.beds[2] = settled(slab)
  options = appraised_quarters(game).map(piece => homes_for(game, 1, piece))
  var plan = suggest_homes(game, 1, appraised_quarters(game))
  for (piece, option) in moves {
    home = options[piece][Int(option) % options[piece].size]
    redirect(edit plan, piece, home, options)
    expect plan[piece] == home
  }

  _ = replanted(game, 1, quartered(game), plan)
}
