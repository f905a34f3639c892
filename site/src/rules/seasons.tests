import json
import ./blade { Stroke }
import ./division { Division }
import ./game { Event }
import ./helpers { game_with, settled, slab }
import ./lattice { Point }
import ./wishes { Appraisal }
import ./replanting { leaves_you_a_plant, replanted, suggest_homes }

fn after_years(take game: Game, years: Int) -> Game {
  for _ in 0..years { pass_year(edit game) }
  game
}

fn news(game: Game) -> List<Event> {
  game.diary.filter(entry => entry.year == game.year).map(entry => entry.event)
}

test "the summer's picking replaces last year's stalks" {
  game = after_years(game_with(slab), 1)
  expect game.year == 1988 and game.stalks == 8
}

test "more neighbors ask as others are served" {
  var game = game_with(slab)
  game.give(settled(slab), :wren)
  expect after_years(game, 1).wanting_plants == [:okafor, :lindqvist, :pym]
}

test "a neighbor passes a plant to the nearest bare garden once for each pie" {
  var game = game_with(slab)
  game.give(settled(slab), :okafor)
  expect after_years(game, 5).gardens.size == 1

  expect game.bake_for(:okafor)
  later = after_years(game, 5)
  expect later.gardens.keys() == [:okafor, :bram] and later.keen.is_empty()
  expect later.gardens[:bram].giver == Neighbor.okafor
}

test "the smith asks for his pie in the fourth spring" {
  expect after_years(game_with(slab), 2).wanting_pies == [:okafor]
  expect after_years(game_with(slab), 3).wanting_pies == [:okafor, :bram]
}

test "a neighbor with a plant asks for a pie, unless they owe a plant for the last" {
  var game = Game { ..game_with(slab), wanting_pies: [], keen: [:pym] }
  for neighbor in [Neighbor.pym, :wren] { game.give(settled("1*" + "1 ".repeat(40)), neighbor) }
  expect after_years(game, 2).wanting_pies == [:wren]
}

test "if you lose your last plant, a neighbor brings a piece back" {
  var game = Game { ..Game(1), beds: Map() }
  expect game.has_died_out()
  game.give(settled(slab), :wren)
  later = after_years(game, 1)
  expect later.beds[1].generation == 1 and later.diary.any(it => it.event == :gave_back(:wren))
}

// This is too large to put on root, and all of it turns to wood next year.
const doomed = "5*" + "5 ".repeat(470)

test "a plant that dies leaves its bed or garden bare, and its owner asks again" {
  var game = game_with(slab)
  game.beds[2] = settled(doomed)
  game.give(settled(doomed), :wren)
  game.give(settled(slab), :okafor)
  next = after_years(game, 1)
  expect next.beds.keys() == [1] and next.gardens.keys() == [:okafor]
  expect next.wanting_plants == [:lindqvist, :wren, :pym]
  expect news(next) == [:died_at_home(2), :died_away(:wren)]
}

test "a dead plant doesn't count toward the fifteen" {
  var game = Game { ..game_with(slab), keen: [:okafor] }
  for neighbor in Neighbor.all.filter(it => it != :gwen) {
    game.give(settled(if neighbor == :hale { doomed } else { slab }), neighbor)
  }

  next = after_years(game, 1)
  expect next.bare_gardens() == [:gwen] and next.finished_in is none
}

test "a reloaded game has the same future" {
  game = after_years(game_with(slab), 2)
  reloaded = json.decode<Game>(json.encode(game))
  expect after_years(reloaded, 2) == after_years(game, 2)
}

// Tries a few sets of cuts at random, and keeps the one that pleases the most neighbors.
fn divide_by_luck(game: Game, bed: Bed, edit rng: Rng) -> Game {
  var best = copy game, best_score = (0, 0)
  for _ in 0..6 {
    var division = Division(game.beds[bed].crown)
    for _ in 0..game.cuts_allowed() {
      through =
        division.whole.middle().plus(Point { x: rng.between(-70, 70), y: rng.between(-70, 70) })
      reach = Point { x: rng.between(-900, 900), y: rng.between(-900, 900) }
      division =
        division.after(Stroke { from: through.minus(reach), to: through.plus(reach) }) else continue
    }

    plan = suggest_homes(game, bed, division.pieces.map(piece => Appraisal.of(piece.crown)))
    if division.cuts == 0 or not leaves_you_a_plant(game, plan) { continue }
    next = replanted(game, bed, division, plan) catch _ { panic("the suggested plan was refused") }
    if (next.gardens.size, next.beds.size) > best_score {
      (best_score, best) = ((next.gardens.size, next.beds.size), next)
    }
  }

  best
}

fn played_by_luck(seed: Int) -> Game {
  var game = Game(seed), rng = random.new(seed)
  while game.finished_in is none and game.year < first_year + 60 {
    for bed in game.beds.keys() {
      if game.beds[bed].is_crowded() { game = divide_by_luck(game, bed, edit rng) }
    }

    for neighbor in copy game.wanting_pies { _ = game.bake_for(neighbor) }
    pass_year(edit game)
    expect game.wanting_plants.all(neighbor => not game.gardens.has(neighbor))
  }

  game
}

test "even a careless gardener can fill the village" {
  set_time_limit(2m)
  expect played_by_luck(each(1, 2)).finished_in is not none
}
