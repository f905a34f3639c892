import random
import ./blade { Stroke }
import ./division { Division, Piece }
import ./helpers { appraised_quarters, game_with, settled, slab }
import ./lattice { Point }

test "the suggested plan keeps you one piece before it pleases everyone" {
  var game = game_with(slab)
  plan = suggest_homes(game, 1, appraised_quarters(game))
  expect plan[0] == :bed(1) and plan[1] == :compost
  expect plan.count(home => home is :neighbor(_)) == 2

  game.beds[0] = settled(slab)
  expect suggest_homes(game, 1, appraised_quarters(game)).count(home => home is :neighbor(_)) == 3
}

test "the suggested plan fills your beds with the best pieces first" {
  game = Game { ..game_with(slab), wanting_plants: [] }
  expect suggest_homes(game, 1, appraised_quarters(game)) == [:bed(1), :compost, :bed(0), :bed(2)]
}

fn suggested(game: Game, division: Division) -> List<(Piece, Home)> {
  plan = suggest_homes(game, 1, division.pieces.map(piece => Appraisal.of(piece.crown)))
  List.filled_by(plan.size, i => (division.pieces[i], plan[i]))
}

test "sweeping changes no other piece's shape, place, order or suggested home" {
  set_time_limit(2m)
  var rng = random.new(1), crumbs = 0
  for seed in 0..20 {
    game = Game(seed)
    var swept = Division(game.beds[1].crown), unswept = Division(game.beds[1].crown)
    for _ in 0..4 {
      through = Point { x: rng.between(-150, 150), y: rng.between(-150, 150) }
      reach = Point { x: rng.between(-900, 900), y: rng.between(-900, 900) }
      stroke = Stroke { from: through.minus(reach), to: through.plus(reach) }
      swept = swept.after(stroke) else continue
      swept.sweep()
      swept.spread_out()
      unswept = unswept.after(stroke) else panic("it parts the same pieces")
      unswept.spread_out()
      expect suggested(game, swept)
        == suggested(game, unswept).filter(it => it.0.crown.grams() > 100)
    }

    crumbs += swept.crumbs.size
  }

  expect crumbs >= 10
}
