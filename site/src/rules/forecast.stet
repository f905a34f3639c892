// What's in store for a plant that's left whole.
import ./game { Game }
import ./plant { Plant }

pub const springs_ahead = 3

// The plant in each of the next three springs. The list stops short if it dies.
pub fn look_ahead(plant: Plant, game: Game) -> List<Plant> {
  claim result.size <= 3
  claim identical(result.get(0), plant.in_spring(game.year + 1, game.seed))
  claim identical(result.get(1), result.get(0)?.in_spring(game.year + 2, game.seed))
  claim identical(result.get(2), result.get(1)?.in_spring(game.year + 3, game.seed))

  var springs = List<Plant>()
  for years in 1..=springs_ahead {
    next = (springs.last() else plant).in_spring(game.year + years, game.seed) else break
    springs.push(next)
  }

  springs
}
