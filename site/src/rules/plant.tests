import json
import random
import ./helpers { Change, block_with, doomed, drawn, slab }
import ./lattice { patch_around }

fn planted(picture: Str) -> Plant {
  Plant.from_piece(drawn(picture), 1) else panic("it's too weak")
}

fn Plant.a_year_on(self, seed: Int = 1) -> Plant {
  var rng = random.new(seed)
  @next_year(edit rng) else panic("it died")
}

test "a piece grows only from the root that feeds a bud" {
  plant = planted("1*" + "1 ".repeat(30) + "= ".repeat(10) + "1 ".repeat(35)).a_year_on()
  expect plant.crown.grams() == 760 + 3 * 160
  expect plant.crown.cells.all((spot, _) => spot.row == 0 or spot.column < 70)
}

test "old root turns to wood, and a plant with no other root dies" {
  var rng = random.new(1)
  expect planted(doomed).next_year(edit rng) is none
}

test "a plant gives no stalks in its first year, two a bud after that, and one if crowded" {
  young = planted("1*1 1 1 1*1 1 1 1x" + "1 ".repeat(40))
  expect young.stalks() == 0
  expect Plant { ..young, age: 1 }.stalks() == 4
  expect Plant { ..planted("1*1 1 1 1*" + "1 ".repeat(295)), age: 1 }.stalks() == 2
}

test "a starved bud gives no stalks" {
  expect Plant { ..planted("1*1 # 1*" + "1 ".repeat(40)), age: 1 }.stalks() == 2
}

test "Gran's clump is one crowded lump, whatever the seed" {
  var rng = random.new(each(0..12))
  plant = Plant.heirloom(edit rng)
  spots = plant.crown.cells.keys()
  expect plant.is_crowded() and patch_around(spots[0], Set.of(spots)).size == spots.size
}

test "a clump that's never divided dies in the end" {
  var rng = random.new(each(0..4))
  var plant: Plant? = Plant.heirloom(edit rng)
  for _ in 0..15 { plant = plant?.next_year(edit rng) }
  expect plant is none
}

test "a saved plant reads back, unless it couldn't be alive" {
  plant = planted("1*" + "1 ".repeat(30)).a_year_on()
  expect json.try_decode<Plant>(json.encode(plant)) == plant
  expect json.try_decode<Plant>(json.encode(plant).replace("*", "x")) is none
}

// The same crown, with its cells and buds stored in some other order.
fn shuffled(crown: Crown, edit rng: Rng) -> Crown {
  var again = Crown(), spots = crown.cells.keys()
  rng.shuffle(edit spots)
  for spot in spots {
    again.set_cell(spot, crown.cells[spot])
    again.set_bud(spot, crown.buds.get(spot) else continue)
  }

  again
}

test "growth doesn't go by the order that cells are stored in" (changes: List<Change>, seed: u8) {
  bud = Change { across: 4, down: 4, tissue: :root(1), bud: :living }
  plant = Plant.from_piece(block_with(changes + [bud]), 1) else return
  var rng = random.new(seed)
  twin = Plant.from_piece(shuffled(plant.crown, edit rng), 1) else panic("it's the same crown")
  expect twin.in_spring(1988, seed) == plant.in_spring(1988, seed)
}

test "luck differs by game, by year and by plant, and rot starts as often as ever in each" {
  way = each("game", "year", "plant")
  clean = slab.replace("#", "1")
  var rotten = 0
  for n in 0..100 {
    // Each of these plants is the same shape, and lies a little farther along the honeycomb.
    shift = if way == "plant" { "  ".repeat(n) } else { "" }
    plant = planted(clean.lines().map(row => shift + row).join("\n"))
    next = plant.in_spring(
      if way == "year" { 1988 + n } else { 1988 },
      if way == "game" { n } else { 1 },
    )
    rotten += Int(next?.crown.rot_grams() != 0)
  }

  expect 25 <= rotten <= 55
}

test "plants that differ in one cell or one bud have different luck" {
  pictures = [
    Text(slab),
    slab.replace("=", "1"),
    slab.replace("x", " "),
    slab + " 1",
    "\n\n" + slab,
  ]
  expect Set.of(pictures.map(picture => luck_of(drawn(picture), 1))).size == 5
}
