// A crown that's alive in the ground.
import json { Json }
import random { Rng }
import splitmix
import ./crown { Crown }
import ./growth { grew_from, grown, grown_with, is_crowded }
import ./sketch { Sketch, reads_back }
import ./sprouting { can_sprout, equal_crowns_sprout_alike, fed_buds, is_viable }

pub type Plant {
  pub readonly crown: Crown,
  // The years since it was planted.
  pub readonly age: Size,
  // The number of divisions between it and Gran's clump.
  pub readonly generation: Size,
}
  // Nothing grows in any garden without a living bud and enough connected healthy root.
  claim is_viable(@crown)

// Plants a piece just as it was cut. This is none if it won't sprout.
pub fn Plant.from_piece(piece: Crown, generation: Size) -> Plant? {
  claim (result is not none) == is_viable(piece)
  claim if result is some(plant) {
    identical(plant.crown, piece) and plant.age == 0 and plant.generation == generation
  }

  if not can_sprout(piece) { return none }
  Plant { crown: piece, age: 0, generation }
}

// What's in a plant's place a year later: the same plant, a year older, or nothing if a year's
// growth has left it unable to sprout.
pub spec fn is_a_year_on(next: Plant?, before: Plant) -> Bool {
  match next {
    some(plant) => grew_from(plant.crown, before.crown)
      and plant.age == before.age + 1
      and plant.generation == before.generation
    none => any luck: Rng { not is_viable(grown_with(before.crown, luck)) }
  }
}

// This is none if age and rot have left it unable to sprout again.
pub fn Plant.next_year(self, edit rng: Rng) -> Plant? {
  claim is_a_year_on(result, self)
  claim (result is not none) == is_viable(grown_with(@crown, old rng))

  crown = grown(@crown, edit rng)
  if not can_sprout(crown) { return none }
  Plant { crown, age: @age + 1, generation: @generation }
}

// What it has become by `spring`, a year from now, in the game with this seed. Nothing else has a
// say, so this can be known beforehand.
pub fn Plant.in_spring(self, spring: Int, seed: Int) -> Plant? {
  claim is_a_year_on(result, self)

  var rng = random.stream(luck_of(@crown, seed), spring)
  @next_year(edit rng)
}

// A number that differs from crown to crown. It's made from what's saved, so a reload keeps it.
fn luck_of(crown: Crown, seed: Int) -> u64 {
  sketch = Sketch.of(crown)
  var luck = splitmix.mix(u64.wrap(seed))
  for byte in "{sketch.left} {sketch.top} {sketch.rows.join("/")}".bytes {
    luck = splitmix.mix(luck ^ byte)
  }

  luck
}

pub fn Plant.is_crowded(self) -> Bool { is_crowded(@crown) }

// The stalks that it will give this summer. A plant is left unpicked in its first year.
pub fn Plant.stalks(self) -> Size {
  if @age == 0 { return 0 }
  fed_buds(@crown).size * if @is_crowded() { 1 } else { 2 }
}

// Gran's clump, which has gone too long without dividing but still has plenty of life in it.
pub fn Plant.heirloom(edit rng: Rng) -> Plant {
  loop {
    plant = left_for_years(7, edit rng) else continue
    has_character = 100 <= plant.crown.rot_grams() <= 500 and fed_buds(plant.crown).size >= 7
    if plant.is_crowded() and has_character { return plant }
  }
}

fn left_for_years(years: Int, edit rng: Rng) -> Plant? {
  rows = ["  3 3 3 3 3", " 3 3 3 3 3 3", "3 3*3 3 3 3 3", " 3 3 3 3 3*3", "  3 3 3 3 3", "   3 3 3"]
  var plant = try Plant.from_piece(try Sketch { rows: rows.map(row => Text(row)) }.crown(), 0)
  for _ in 0..years { plant = try plant.next_year(edit rng) }
  plant
}

pub data SavedPlant { sketch: Sketch, age: Size, generation: Size }
pub SavedPlant is Json

pub Plant is StandIn {
  fn stand_in(self) -> SavedPlant {
    SavedPlant { sketch: Sketch.of(@crown), age: @age, generation: @generation }
  }

  fn from_stand_in(take saved: SavedPlant) -> Plant? {
    plant = try Plant.from_piece(try saved.sketch.crown(), saved.generation)
    Plant { ..plant, age: saved.age }
  }
}

// A plant that's saved has the same crown, age and generation when it's loaded.
pub proof fn saved_plant_reads_back(plant: Plant) {
  claim if plant.stand_in() returns saved {
    if Plant.from_stand_in(saved) returns again { again == plant }
  }

  if plant.stand_in() returns saved {
    reads_back(saved.sketch, plant.crown)
    if saved.sketch.crown() returns some(crown) { equal_crowns_sprout_alike(plant.crown, crown) }
  }
}

pub proof fn saved_text_reads_back(saved: SavedPlant) {
  claim json.try_decode<SavedPlant>(json.encode(saved)) == saved
}
