import json
import ./blade { Stroke }
import ./division { Division }
import ./forecast { outlook_for }
import ./game { Event }
import ./helpers { after_years, doomed, game_with, settled, slab }
import ./homes { leaves_you_a_plant }
import ./lattice { Point }
import ./replanting { replanted }
import ./suggestion { suggest_homes }
import ./wishes { Appraisal }

fn news(game: Game) -> List<Event> {
  game.diary.filter(entry => entry.year == game.year).map(entry => entry.event)
}

test "the summer's picking replaces last year's stalks" {
  game = after_years(game_with(slab), 1)
  expect game.year == 1988 and game.stalks == 8
}

test "the stalks come from all of your beds, and from nobody else's" {
  var game = game_with(slab)
  game.beds[0] = settled("1*" + "1 ".repeat(40))
  game.give(settled(slab), :wren)
  expect after_years(game, 1).stalks == 10
}

test "each year has luck of its own" {
  game = game_with(slab)
  expect after_years(Game { ..game, year: 1990 }, 1).beds != after_years(game, 1).beds
}

test "a plant grows the same wherever it is, and whatever else is growing or baked" {
  alone = after_years(game_with(slab), 1).beds[1]
  var busy = Game(1)
  busy.beds[2] = settled(slab)
  busy.give(settled("1*" + "1 ".repeat(40)), :okafor)
  busy.give(settled(slab), :sal)
  expect busy.bake_for(:okafor)
  next = after_years(busy, 1)
  expect next.beds[2] == alone and next.gardens[:sal].plant == alone
}

test "more neighbors ask as others are served" {
  var game = game_with(slab)
  game.give(settled(slab), :wren)
  expect after_years(game, 1).wanting_plants == [:okafor, :lindqvist, :pym]
}

test "a neighbor passes a plant to the nearest bare garden once for each pie" {
  var game = game_with(slab)
  game.give(settled(slab), :okafor)
  expect after_years(game, 5).gardens.size == 1

  expect game.bake_for(:okafor)
  later = after_years(game, 5)
  expect later.gardens.keys() == [:okafor, :bram] and later.keen.is_empty()
  expect later.gardens[:bram].giver == Neighbor.okafor
}

test "the smith asks for his pie in the fourth spring" {
  expect after_years(game_with(slab), 2).wanting_pies == [:okafor]
  expect after_years(game_with(slab), 3).wanting_pies == [:okafor, :bram]
}

test "the smith asks once, and not after he has ground your spade" {
  game = Game { ..game_with(slab), year: 1995, wanting_pies: [] }
  expect after_years(game, 2).wanting_pies == [:bram]
  expect after_years(Game { ..game, has_ground_spade: true }, 1).wanting_pies.is_empty()
}

test "no more than two ask for a pie at once" {
  var game = game_with(slab)
  for neighbor in [Neighbor.pym, :wren, :sal] { game.give(settled(slab), neighbor) }
  expect after_years(game, 4).wanting_pies.size == 2
}

test "a neighbor with a plant asks for a pie, unless they owe a plant for the last" {
  var game = Game { ..game_with(slab), wanting_pies: [], keen: [:pym] }
  for neighbor in [Neighbor.pym, :wren] { game.give(settled("1*" + "1 ".repeat(40)), neighbor) }
  expect after_years(game, 2).wanting_pies == [:wren]
}

test "if you lose your last plant, a neighbor brings a piece back" {
  var game = Game { ..Game(1), beds: Map() }
  expect game.has_died_out()
  game.give(settled(slab), :wren)
  expect not game.has_died_out()
  later = after_years(game, 1)
  expect later.beds[1].generation == 1 and later.diary.any(it => it.event == :gave_back(:wren))
}

test "a plant that dies leaves its bed or garden bare, and its owner asks again" {
  var game = game_with(slab)
  game.beds[2] = settled(doomed)
  game.give(settled(doomed), :wren)
  game.give(settled(slab), :okafor)
  next = after_years(game, 1)
  expect next.beds.keys() == [1] and next.gardens.keys() == [:okafor]
  expect next.wanting_plants == [:lindqvist, :wren, :pym]
  expect news(next) == [:died_at_home(2), :died_away(:wren)]
}

test "a neighbor's gift to the last bare garden wins the game" {
  var game = Game { ..game_with(slab), keen: [:okafor] }
  for neighbor in Neighbor.all.filter(it => it != :gwen) { game.give(settled(slab), neighbor) }
  expect after_years(game, 1).finished_in == 1988
}

test "a dead plant doesn't count toward the fifteen" {
  var game = Game { ..game_with(slab), keen: [:okafor] }
  for neighbor in Neighbor.all.filter(it => it != :gwen) {
    game.give(settled(if neighbor == :hale { doomed } else { slab }), neighbor)
  }

  next = after_years(game, 1)
  expect next.bare_gardens() == [:gwen] and next.finished_in is none
}

test "a frail plant dies in just the years when its own growth kills it" {
  // It's too large to put on root, and there's rot beside its only bud.
  frail = settled("# 1*" + "1 ".repeat(470))
  var deaths = 0
  for seed in 0..60 {
    expected = frail.in_spring(first_year + 1, seed)
    deaths += Int(expected is none)
    var at_home = Game { seed, beds: Map() }, next_door = Game { seed, beds: Map() }
    at_home.beds[0] = frail
    next_door.give(frail, :wren)
    expect after_years(at_home, 1).beds.get(0) == expected
    expect after_years(next_door, 1).gardens.has(:wren) == (expected is not none)
  }

  expect 0 < deaths < 60
}

test "a plant next door is divided in the spring that it becomes crowded" {
  var game = game_with(slab)
  game.give(settled(slab), :wren, giver: :pym)
  expect after_years(game, 1).gardens[:wren].plant.generation == 0
  garden = after_years(game, 2).gardens[:wren]
  expect garden.plant.generation == 1 and garden.giver == Neighbor.pym and garden.since == 1987
}

test "two neighbors with the same nearest bare garden don't both plant it" {
  var game = Game { ..game_with(slab), keen: [:okafor, :novak] }
  for neighbor in [Neighbor.okafor, :novak, :sal] { game.give(settled(slab), neighbor) }
  next = after_years(game, 1)
  expect news(next) == [:passed_on(:okafor, :bram), :passed_on(:novak, :tanaka)]
}

test "the diary keeps its latest 120 entries" {
  var game = game_with(slab)
  for pieces in 0..130 { game.note(:divided(pieces, 0)) }
  diary = after_years(game, 1).diary
  expect diary.size == 120 and diary[0].event == :divided(10, 0)
}

test "a reloaded game has the same future" {
  game = after_years(game_with(slab), 2)
  reloaded = json.decode<Game>(json.encode(game))
  expect after_years(reloaded, 2) == after_years(game, 2)
}

// Tries a few sets of cuts at random, and keeps the one that pleases the most neighbors.
fn divide_by_luck(game: Game, bed: Bed, edit rng: Rng) -> Game {
  var best = copy game, best_score = (0, 0)
  for _ in 0..6 {
    var division = Division(game.beds[bed].crown)
    for _ in 0..game.cuts_allowed() {
      through =
        division.whole.middle().plus(Point { x: rng.between(-70, 70), y: rng.between(-70, 70) })
      reach = Point { x: rng.between(-900, 900), y: rng.between(-900, 900) }
      division =
        division.after(Stroke { from: through.minus(reach), to: through.plus(reach) }) else continue
    }

    plan = suggest_homes(game, bed, division.pieces.map(piece => Appraisal.of(piece.crown)))
    if division.cuts == 0 or not leaves_you_a_plant(game, plan) { continue }
    next = replanted(game, bed, division, plan) catch _ { panic("the suggested plan was refused") }
    if (next.gardens.size, next.beds.size) > best_score {
      (best_score, best) = ((next.gardens.size, next.beds.size), next)
    }
  }

  best
}

fn played_by_luck(seed: Int) -> Game {
  var game = Game(seed), rng = random.new(seed)
  while game.finished_in is none and game.year < first_year + 60 {
    for bed in game.beds.keys() {
      if game.beds[bed].is_crowded() { game = divide_by_luck(game, bed, edit rng) }
    }

    for neighbor in copy game.wanting_pies { _ = game.bake_for(neighbor) }
    pass_year(edit game)
    expect json.try_decode<Game>(json.encode(game)) == game
    expect game.wanting_plants.all(neighbor => not game.gardens.has(neighbor))
  }

  game
}

test "even a careless gardener can fill the village" {
  set_time_limit(2m)
  expect played_by_luck(each(1, 2)).finished_in is not none
}

test "in a whole game, gifts win just as foretold, and only pies and rosettes earn plants" {
  set_time_limit(2m)
  seed = each(3, 4)
  var game = Game(seed), rng = random.new(seed)
  var foretold = List<(Int, Neighbor)>(), owed = Map<Neighbor, Int>(), passed_on = 0
  for _ in 0..16 {
    for bed in game.beds.keys() {
      if game.beds[bed].is_crowded() { game = divide_by_luck(game, bed, edit rng) }
    }

    for event in news(game) {
      if event is :gave(to) and outlook_for(game.gardens[to].plant, game) is :thrives {
        foretold.push((game.year + 2, to))
      }
    }

    for neighbor in copy game.wanting_pies {
      is_for_spade = game.would_grind_spade(neighbor)
      if game.bake_for(neighbor) and not is_for_spade { owed.get_or_insert(neighbor, 0) += 1 }
    }

    game = json.decode<Game>(json.encode(game))
    pass_year(edit game)
    for neighbor in Neighbor.all {
      wins = news(game).count(event => event == :won_rosette(neighbor))
      gifts = news(game).count(event => event is :passed_on(from, _) and from == neighbor)
      owed.get_or_insert(neighbor, 0) += wins - gifts
      passed_on += gifts
      expect wins == Int(foretold.has((game.year, neighbor))) and gifts <= 1
      expect owed[neighbor] >= 0 and game.plants_owed_by(neighbor) == owed[neighbor]
    }
  }

  expect game.rosettes.size > 0 and passed_on > 0
}
