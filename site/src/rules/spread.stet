// How far Gran's clump has got.
import ./game { Game }
import ./village { Neighbor }

pub data Spread {
  // The garden with rhubarb that's farthest from the cottage.
  farthest: Neighbor?,
  // The weight of every living crown, yours included.
  grams: Int,
  // The most divisions between any living plant and Gran's clump.
  generations: Int,
}

pub fn Spread.of(game: Game) -> Spread {
  plants = game.beds.values() + game.gardens.map((_, garden) => garden.plant)
  Spread {
    farthest: game.gardens.keys().max_by(neighbor => neighbor.meters_from_cottage()),
    grams: plants.sum(plant => plant.crown.grams()),
    generations: plants.map(plant => Int(plant.generation)).max() else 0,
  }
}
