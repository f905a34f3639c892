// The whole of a game: your beds, the village's gardens, and who is asking for what.
import json { Json }
import random
import ./plant { Plant }
import ./thriving { Marks, springs_until_show }
import ./village { Neighbor, smith }

pub const first_year = 1987
pub const bed_count = 3
pub const stalks_per_pie = 12

pub type Bed = Int where 0 <= it < bed_count

// Gran's clump starts here, and a piece that a neighbor brings back is planted here.
pub const middle_bed: Bed = 1

// `giver` is none if the plant came from you.
pub data Garden { plant: Plant, giver: Neighbor?, since: Int }

// Dividing starts a plant's age again, so only a whole one is as old as its stay.
pub fn Garden.has_your_whole_gift(self, year: Int) -> Bool {
  @giver is none and @since + @plant.age == year
}

// Its owner won't divide it until it has been judged.
pub fn Garden.awaits_show(self, year: Int) -> Bool {
  @has_your_whole_gift(year) and @plant.age < springs_until_show
}

pub type Event =
  | inherited
  | divided(pieces: Int, buds_lost: Int)
  | gave(to: Neighbor)
  | passed_on(from: Neighbor, to: Neighbor)
  | gave_back(from: Neighbor)
  | baked(who: Neighbor)
  | died_at_home(bed: Bed)
  | died_away(owner: Neighbor)
  | won_rosette(who: Neighbor)
  | missed_rosette(who: Neighbor, marks: Marks)

pub data Entry { year: Int, event: Event }

pub data Game {
  seed: Int,
  year: Int = first_year,
  beds: Map<Bed, Plant>,
  gardens: Map<Neighbor, Garden> = Map(),
  wanting_plants: List<Neighbor> = [],
  wanting_pies: List<Neighbor> = [],
  // Those who've had a pie, and will pass a plant on when theirs is large enough.
  keen: List<Neighbor> = [],
  // The winner of each rosette that has ever been won.
  rosettes: List<Neighbor> = [],
  // Each entry is a rosette whose winner has yet to pass a plant on for it.
  proud: List<Neighbor> = [],
  // Last summer's stalks, which don't keep past the next picking.
  stalks: Size = 0,
  has_ground_spade: Bool = false,
  // The year when the last bare garden got its plant.
  finished_in: Int? = none,
  diary: List<Entry> = [],
}

pub Game is Json

pub fn Game.new(seed: Int) -> Game {
  var rng = random.new(seed)
  var game = Game {
    seed,
    beds: Map(),
    wanting_plants: [:okafor, :wren, :lindqvist],
    wanting_pies: [:okafor],
    stalks: stalks_per_pie,
  }

  game.beds[middle_bed] = Plant.heirloom(edit rng)
  game.note(:inherited)
  game
}

pub fn Game.note(edit self, event: Event) { @diary.push(Entry { year: @year, event }) }

// A piece that was planted this spring has to be left to settle.
pub fn Game.can_lift(self, bed: Bed) -> Bool { @beds.get(bed) is some(plant) and plant.age > 0 }

spec fn Game.has_no_bare_garden(self) -> Bool {
  every neighbor: Neighbor { @gardens.has(neighbor) }
}

// A game that's won stays won. One with a bare garden is won just when none is left, and in that
// year.
pub spec fn Game.keeps_score_since(self, before: Game) -> Bool {
  if before.finished_in is not none { return @finished_in == before.finished_in }
  before.has_no_bare_garden()
    or @finished_in == if @has_no_bare_garden() { some(@year) } else { none }
}

pub fn Game.give(edit self, plant: Plant, to: Neighbor, giver: Neighbor? = none) {
  // A gift never takes the place of a plant that's growing.
  proved require not @gardens.has(to)
  claim identical(@gardens.get(to), some(Garden { plant, giver, since: @year }))
  claim every other: Neighbor {
    other == to or identical(@gardens.get(other), (old @gardens).get(other))
  }

  // The game is won by the gift that leaves no garden bare, and stays won.
  claim if (old @finished_in) is none and @has_no_bare_garden() {
    @finished_in == @year
  } else {
    @finished_in == old @finished_in
  }

  @gardens[to] = Garden { plant, giver, since: @year }
  @wanting_plants.retain(neighbor => neighbor != to)
  @note(if giver is some(from) { :passed_on(from, to) } else { :gave(to) })
  if @finished_in is none and @bare_gardens().is_empty() { @finished_in = @year }
}

pub fn Game.rosettes_of(self, neighbor: Neighbor) -> Int { @rosettes.count(it => it == neighbor) }

// There's one for each pie and each rosette that they haven't yet repaid.
pub fn Game.plants_owed_by(self, neighbor: Neighbor) -> Int {
  @keen.count(it => it == neighbor) + @proud.count(it => it == neighbor)
}

// A pie is repaid first, since its eater asks for no other until then.
pub fn Game.cross_off_plant(edit self, neighbor: Neighbor) {
  proved require @plants_owed_by(neighbor) > 0
  claim every it: Neighbor {
    @plants_owed_by(it) == (old self).plants_owed_by(it) - Int(it == neighbor)
  }

  claim identical(self, Game { ..old self, keen: @keen, proud: @proud })

  edit debts = if @keen.has(neighbor) { @keen } else { @proud }
  _ = debts.remove(debts.find(neighbor) else panic("they owe a plant"))
}

pub fn Game.cuts_allowed(self) -> Int {
  if @has_ground_spade { 4 } else { 3 }
}

pub fn Game.bare_gardens(self) -> List<Neighbor> {
  claim every neighbor: Neighbor { result.has(neighbor) == not @gardens.has(neighbor) }

  Neighbor.all.filter(neighbor => not @gardens.has(neighbor))
}

pub fn Game.has_died_out(self) -> Bool { @beds.is_empty() and @gardens.is_empty() }

// Replaces a game that's lost with a new one, and leaves any other alone.
pub fn Game.begin_again(edit self, seed: Int) {
  claim if (old @beds).size + (old @gardens).size > 0 { identical(self, old self) }

  if @has_died_out() { self = Game(seed) }
}

pub fn Game.expected_stalks(self) -> Size { @beds.values().sum(plant => plant.stalks()) }

pub fn Game.would_grind_spade(self, neighbor: Neighbor) -> Bool {
  neighbor == smith and not @has_ground_spade
}

// Returns false if they haven't asked for a pie, or there are too few stalks.
pub fn Game.bake_for(edit self, neighbor: Neighbor) -> Bool {
  claim result == (old @wanting_pies.has(neighbor) and old @stalks >= stalks_per_pie)
  claim if result {
    @stalks == old @stalks - stalks_per_pie and not @wanting_pies.has(neighbor)
  }

  claim every other in old @wanting_pies { other == neighbor or @wanting_pies.has(other) }

  claim if not result { identical(self, old self) }
  claim identical(@beds, old @beds) and identical(@gardens, old @gardens)
  claim @year == old @year and @finished_in == old @finished_in
  claim @seed == old @seed and identical(@rosettes, old @rosettes)

  // A pie earns one plant from its eater, unless it earns a ground spade.
  claim every it: Neighbor {
    is_earned = result and it == neighbor and @has_ground_spade == old @has_ground_spade
    @plants_owed_by(it) == (old self).plants_owed_by(it) + Int(is_earned)
  }

  if not @wanting_pies.has(neighbor) or @stalks < stalks_per_pie { return false }
  @stalks -= stalks_per_pie
  @wanting_pies.retain(other => other != neighbor)
  if @would_grind_spade(neighbor) { @has_ground_spade = true } else { @keen.push(neighbor) }

  @note(:baked(neighbor))
  true
}
