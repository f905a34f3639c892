import json
import ./forecast { look_ahead, outlook_for }
import ./game { Event }
import ./helpers { four_buds, game_with, settled, slab }
import ./seasons { pass_year }

const before_the_show: [u8] = embed "saves/before_the_show.json"

fn after_years(take game: Game, years: Int) -> Game {
  for _ in 0..years { pass_year(edit game) }
  game
}

fn verdicts(game: Game) -> List<(Int, Event)> {
  game.diary
    .filter(entry => entry.event is :won_rosette(_) | :missed_rosette(_, _))
    .map(entry => (entry.year, entry.event))
}

// You keep a plant, and have just given this piece away.
fn with_gift(picture: Str, to: Neighbor) -> Game {
  var game = game_with(slab)
  game.give(settled(picture, age: 0), to)
  game
}

test "a gift needs four fed buds and at most 100 g of rot, and is judged just once" {
  (buds, rest, verdict) = each(
    (4, "# ".repeat(10), Event.won_rosette(:wren)),
    (4, "# ".repeat(11), Event.missed_rosette(:wren, Marks { buds: 4, rot_grams: 110 })),
    (3, Text("= 1*"), Event.missed_rosette(:wren, Marks { buds: 3, rot_grams: 0 })),
  )

  var game = game_with(slab)
  game.give(settled("1*".repeat(buds) + "1 ".repeat(30) + rest, age: 2), :wren)
  game.year = 1989
  hold_show(edit game)
  later = after_years(game, 3)
  expect verdicts(game) == [(1989, verdict)] and verdicts(later) == verdicts(game)
  expect later.rosettes_of(:wren) == Int(verdict is :won_rosette(_))
}

test "a gift wins in its second spring just if that was its outlook" {
  var wins = 0
  for seed in 0..24 {
    picture = [four_buds(500), four_buds(2300), Text(slab), "1*" + "1 ".repeat(40)][seed % 4]
    game = Game { ..with_gift(picture, :sal), seed }
    expected = match outlook_for(game.gardens[:sal].plant, game) {
      :thrives => Event.won_rosette(:sal)
      :falls_short(marks) => Event.missed_rosette(:sal, marks)
      :dies(_) => panic("these are all young")
    }

    later = after_years(game, 4)
    expect verdicts(later) == [(1989, expected)]
    expect later.rosettes.size == Int(expected is :won_rosette(_))
    wins += later.rosettes.size
  }

  expect 0 < wins < 24
}

test "a gift is left whole until it's judged, though it's crowded and your beds are bare" {
  game = Game { ..with_gift(four_buds(2300), :okafor), beds: Map() }
  next = after_years(game, 1)
  expect next.gardens[:okafor].plant == look_ahead(game.gardens[:okafor].plant, game)[0]
  expect next.gardens[:okafor].plant.crown.grams() == 3100 and next.beds.is_empty()
  judged = after_years(next, 1)
  expect judged.diary.filter(it => it.year == 1989).map(it => it.event)
    == [:won_rosette(:okafor), :gave_back(:okafor)]
}

test "your own plants and pieces that were passed on are neither judged nor left whole" {
  var game = game_with(slab)
  game.beds[0] = settled(four_buds(500), age: 0)
  game.give(settled(four_buds(500), age: 0), :wren, giver: :pym)
  game.give(settled(four_buds(2300), age: 0), :sal, giver: :pym)
  expect after_years(game, 1).gardens[:sal].plant.generation == 1
  expect verdicts(after_years(game, 4)).is_empty()
}

test "a gift that dies first isn't judged" {
  (age, death) = each((5, 1991), (4, 1992))
  var game = Game { ..game_with(slab), year: 1990 }
  game.give(settled("{age}*" + "{age} ".repeat(470), age: 0), :wren)
  later = after_years(game, 3)
  expect later.diary.any(it => it.year == death and it.event == :died_away(:wren))
  expect verdicts(later).is_empty() and later.rosettes.is_empty()
}

test "a rosette outlasts its plant, and a new gift can win another" {
  var game = after_years(with_gift(four_buds(300), :wren), 2)
  game.gardens[:wren].plant = settled("5*" + "5 ".repeat(470))
  pass_year(edit game)
  expect not game.gardens.has(:wren) and game.rosettes == [:wren]
  game.give(settled(four_buds(500), age: 0), :wren)
  expect after_years(game, 2).rosettes == [:wren, :wren]
}

test "in a save from before the show, only the gifts that aren't yet two years old are judged" {
  game = json.decode<Game>(before_the_show.utf8_lossy())
  expect game.year == 1990 and game.rosettes.is_empty()
  expect game.gardens.map((owner, it) => (owner, it.since, it.plant.crown.grams()))
    == [(:okafor, 1987, 2720), (:wren, 1987, 2370), (:lindqvist, 1989, 1040), (:pym, 1989, 1260)]
  judged = verdicts(after_years(game, 4)).filter_map(((year, event)) => match event {
    :won_rosette(who) | :missed_rosette(who, _) => some((year, who))
    else => none
  })

  expect judged == [(1991, :lindqvist), (1991, :pym)]
}

test "a gift that an older game divided in its first year isn't judged" {
  var game = with_gift(four_buds(500), :wren)
  game.year += 1
  expect verdicts(after_years(game, 3)).is_empty()
}
