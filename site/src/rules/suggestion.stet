// The homes that the pieces have until the player picks others.
import ./game { Bed, Game }
import ./homes { Home, free_beds, leaves_you_a_plant }
import ./village { Neighbor }
import ./wishes { Appraisal }

// A good first plan. It leaves you a plant if it can, then pleases as many neighbors as it can, and
// then keeps the best of what's left.
pub fn suggest_homes(game: Game, lifted: Bed, pieces: [Appraisal]) -> List<Home> {
  var plans = [List.filled(pieces.size, Home.compost)].list()
  for neighbor in game.wanting_plants {
    plans += plans.flat_map(plan => ways_to_please(neighbor, plan, pieces))
  }

  for edit plan in plans { fill_beds(edit plan, free_beds(game, lifted), pieces) }
  plans.max_by(plan => merit(game, plan, pieces)) else panic("composting everything is a plan")
}

fn ways_to_please(neighbor: Neighbor, plan: [Home], pieces: [Appraisal]) -> List<List<Home>> {
  var ways = List<List<Home>>()
  for i, piece in pieces {
    if plan[i] is :compost and neighbor.wish.is_met_by(piece) {
      var way: List<Home> = plan
      way[i] = :neighbor(neighbor)
      ways.push(way)
    }
  }

  ways
}

fn fill_beds(edit plan: List<Home>, beds: [Home], pieces: [Appraisal]) {
  var spare =
    List.filled_by(plan.size, i => i).filter(i => plan[i] is :compost and pieces[i].sprouts)
  spare.sort_by(i => -pieces[i].promise())
  for rank in 0..min(beds.size, spare.size) { plan[spare[rank]] = beds[rank] }
}

fn merit(game: Game, plan: [Home], pieces: [Appraisal]) -> (Bool, Int, Int) {
  var promise = 0
  for i, home in plan {
    if home is :bed(_) { promise += pieces[i].promise() }
  }

  (leaves_you_a_plant(game, plan), plan.count(home => home is :neighbor(_)), promise)
}
