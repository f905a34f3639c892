// The places where a piece of a divided crown can go.
import ./game { Bed, Game, bed_count }
import ./plant { Plant }
import ./village { Neighbor }
import ./wishes { Appraisal }

pub type Home = bed(Bed) | neighbor(Neighbor) | compost

pub spec fn plant_at(game: Game, home: Home) -> Plant? {
  match home {
    :bed(bed) => game.beds.get(bed)
    :neighbor(neighbor) => game.gardens.get(neighbor)?.plant
    :compost => none
  }
}

pub fn is_wanted(game: Game, neighbor: Neighbor, piece: Appraisal) -> Bool {
  game.wanting_plants.has(neighbor) and neighbor.wish.is_met_by(piece)
}

// The lifted crown's own bed comes first.
pub fn free_beds(game: Game, lifted: Bed) -> List<Home> {
  var beds: List<Home> = [:bed(lifted)]
  for bed in 0..bed_count {
    if not game.beds.has(bed) { beds.push(:bed(bed)) }
  }

  beds
}

// Everywhere that this piece could go.
pub fn homes_for(game: Game, lifted: Bed, piece: Appraisal) -> List<Home> {
  if not piece.sprouts { return [:compost] }
  takers = game.wanting_plants.filter(neighbor => is_wanted(game, neighbor, piece))
  takers.map(neighbor => Home.neighbor(neighbor)) + free_beds(game, lifted) + [:compost]
}

// The lifted crown is still among the game's beds, so it doesn't count.
pub fn leaves_you_a_plant(game: Game, plan: [Home]) -> Bool {
  game.beds.size > 1 or plan.any(home => home is :bed(_))
}
