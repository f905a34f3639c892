// The whole of a game: your beds, the village's gardens, and who is asking for what.
import json { Json }
import random
import ./plant { Plant }
import ./village { Neighbor }

pub const first_year = 1987
pub const bed_count = 3

pub type Bed = Int where 0 <= it < bed_count

// `giver` is none if the plant came from you.
pub data Garden { plant: Plant, giver: Neighbor?, since: Int }

pub type Event = inherited | divided(pieces: Int, buds_lost: Int) | gave(to: Neighbor)

pub data Entry { year: Int, event: Event }

pub data Game {
  seed: Int,
  year: Int = first_year,
  beds: Map<Bed, Plant>,
  gardens: Map<Neighbor, Garden> = Map(),
  wanting_plants: List<Neighbor> = [],
  diary: List<Entry> = [],
}

pub Game is Json

pub fn Game.new(seed: Int) -> Game {
  var rng = random.new(seed)
  var game = Game { seed, beds: Map(), wanting_plants: [:okafor, :wren, :lindqvist] }
  game.beds[1] = Plant.heirloom(edit rng)
  game.note(:inherited)
  game
}

pub fn Game.note(edit self, event: Event) { @diary.push(Entry { year: @year, event }) }

// A piece that was planted this spring has to be left to settle.
pub fn Game.can_lift(self, bed: Bed) -> Bool { @beds.get(bed) is some(plant) and plant.age > 0 }

pub fn Game.give(edit self, plant: Plant, to: Neighbor, giver: Neighbor? = none) {
  @gardens[to] = Garden { plant, giver, since: @year }
  @wanting_plants.retain(neighbor => neighbor != to)
  @note(:gave(to))
}
