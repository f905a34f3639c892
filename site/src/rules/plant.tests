import json
import random
import ./helpers { drawn }
import ./lattice { patch_around }

fn planted(picture: Str) -> Plant {
  Plant.from_piece(drawn(picture), 1) else panic("it's too weak")
}

fn Plant.a_year_on(self, seed: Int = 1) -> Plant {
  var rng = random.new(seed)
  @next_year(edit rng) else panic("it died")
}

test "a piece grows only from the root that feeds a bud" {
  plant = planted("1*" + "1 ".repeat(30) + "= ".repeat(10) + "1 ".repeat(35)).a_year_on()
  expect plant.crown.grams() == 760 + 3 * 160
  expect plant.crown.cells.all((spot, _) => spot.row == 0 or spot.column < 70)
}

test "old root turns to wood, and a plant with no other root dies" {
  var rng = random.new(1)
  expect planted("5*" + "5 ".repeat(470)).next_year(edit rng) is none
}

test "a plant gives no stalks in its first year, two a bud after that, and one if crowded" {
  young = planted("1*1 1 1 1*1 1 1 1x" + "1 ".repeat(40))
  expect young.stalks() == 0
  expect Plant { ..young, age: 1 }.stalks() == 4
  expect Plant { ..planted("1*1 1 1 1*" + "1 ".repeat(295)), age: 1 }.stalks() == 2
}

test "a starved bud gives no stalks" {
  expect Plant { ..planted("1*1 # 1*" + "1 ".repeat(40)), age: 1 }.stalks() == 2
}

test "Gran's clump is one crowded lump, whatever the seed" {
  var rng = random.new(each(0..12))
  plant = Plant.heirloom(edit rng)
  spots = plant.crown.cells.keys()
  expect plant.is_crowded() and patch_around(spots[0], Set.of(spots)).size == spots.size
}

test "a clump that's never divided dies in the end" {
  var rng = random.new(each(0..4))
  var plant: Plant? = Plant.heirloom(edit rng)
  for _ in 0..15 { plant = plant?.next_year(edit rng) }
  expect plant is none
}

test "a saved plant reads back, unless it couldn't be alive" {
  plant = planted("1*" + "1 ".repeat(30)).a_year_on()
  expect json.try_decode<Plant>(json.encode(plant)) == plant
  expect json.try_decode<Plant>(json.encode(plant).replace("*", "x")) is none
}
