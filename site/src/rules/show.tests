import json
import ./forecast { look_ahead, outlook_for }
import ./game { Event }
import ./helpers { after_years, doomed, four_buds, game_with, overgrown, settled, slab }
import ./seasons { pass_year }

const before_the_show: [u8] = embed "saves/before_the_show.json"

fn verdicts(game: Game) -> List<(Int, Event)> {
  game.diary
    .filter(entry => entry.event is :won_rosette(_) | :missed_rosette(_, _))
    .map(entry => (entry.year, entry.event))
}

// You keep a plant, and have just given this piece away.
fn with_gift(picture: Str, to: Neighbor) -> Game {
  var game = game_with(slab)
  game.give(settled(picture, age: 0), to)
  game
}

test "a gift needs four fed buds and at most 100 g of rot, and is judged just once" {
  (buds, rest, verdict) = each(
    (4, "# ".repeat(10), Event.won_rosette(:wren)),
    (4, "# ".repeat(11), Event.missed_rosette(:wren, Marks { buds: 4, rot_grams: 110 })),
    (3, Text("= 1*"), Event.missed_rosette(:wren, Marks { buds: 3, rot_grams: 0 })),
  )

  var game = game_with(slab)
  game.give(settled("1*".repeat(buds) + "1 ".repeat(30) + rest, age: 2), :wren)
  game.year = 1989
  hold_show(edit game)
  later = after_years(game, 3)
  expect verdicts(game) == [(1989, verdict)] and verdicts(later) == verdicts(game)
  expect later.rosettes_of(:wren) == Int(verdict is :won_rosette(_))
}

test "a gift wins in its second spring just if that was its outlook" {
  var wins = 0
  for seed in 0..24 {
    picture = [four_buds(500), four_buds(2300), Text(slab), "1*" + "1 ".repeat(40)][seed % 4]
    game = Game { ..with_gift(picture, :sal), seed }
    expected = match outlook_for(game.gardens[:sal].plant, game) {
      :thrives => Event.won_rosette(:sal)
      :falls_short(marks) => Event.missed_rosette(:sal, marks)
      :dies(_) => panic("these are all young")
    }

    later = after_years(game, 4)
    expect verdicts(later) == [(1989, expected)]
    expect later.rosettes.size == Int(expected is :won_rosette(_))
    wins += later.rosettes.size
  }

  expect 0 < wins < 24
}

test "a gift is left whole until it's judged, though it's crowded and your beds are bare" {
  game = Game { ..with_gift(four_buds(2300), :okafor), beds: Map() }
  next = after_years(game, 1)
  expect next.gardens[:okafor].plant == look_ahead(game.gardens[:okafor].plant, game)[0]
  expect next.gardens[:okafor].plant.crown.grams() == 3100 and next.beds.is_empty()
  judged = after_years(next, 1)
  expect judged.diary.filter(it => it.year == 1989).map(it => it.event)
    == [:won_rosette(:okafor), :gave_back(:okafor)]
}

test "your own plants and pieces that were passed on are neither judged nor left whole" {
  var game = game_with(slab)
  game.beds[0] = settled(four_buds(500), age: 0)
  game.give(settled(four_buds(500), age: 0), :wren, giver: :pym)
  game.give(settled(four_buds(2300), age: 0), :sal, giver: :pym)
  expect after_years(game, 1).gardens[:sal].plant.generation == 1
  expect verdicts(after_years(game, 4)).is_empty()
}

test "a gift that dies first isn't judged" {
  (age, death) = each((5, 1991), (4, 1992))
  var game = Game { ..game_with(slab), year: 1990 }
  game.give(settled(overgrown(age), age: 0), :wren)
  later = after_years(game, 3)
  expect later.diary.any(it => it.year == death and it.event == :died_away(:wren))
  expect verdicts(later).is_empty() and later.rosettes.is_empty()
}

test "a rosette outlasts its plant, and a new gift can win another" {
  var game = after_years(with_gift(four_buds(300), :wren), 2)
  game.gardens[:wren].plant = settled(doomed)
  pass_year(edit game)
  expect not game.gardens.has(:wren) and game.rosettes == [:wren]
  game.give(settled(four_buds(500), age: 0), :wren)
  expect after_years(game, 2).rosettes == [:wren, :wren]
}

test "in a save from before the show, only the gifts that aren't yet two years old are judged" {
  game = json.decode<Game>(before_the_show.utf8_lossy())
  expect game.year == 1990 and game.rosettes.is_empty()
  expect game.gardens.map((owner, it) => (owner, it.since, it.plant.crown.grams()))
    == [(:okafor, 1987, 2720), (:wren, 1987, 2370), (:lindqvist, 1989, 1040), (:pym, 1989, 1260)]
  judged = verdicts(after_years(game, 4)).filter_map(((year, event)) => match event {
    :won_rosette(who) | :missed_rosette(who, _) => some((year, who))
    else => none
  })

  expect judged == [(1991, :lindqvist), (1991, :pym)]
}

test "a gift that an older game divided in its first year isn't judged" {
  var game = with_gift(four_buds(500), :wren)
  game.year += 1
  expect verdicts(after_years(game, 3)).is_empty()
}

fn years_of_passing_on(game: Game) -> List<Int> {
  game.diary.filter(entry => entry.event is :passed_on(_, _)).map(entry => entry.year)
}

test "a winner with 2,100 g passes a piece on that spring, and that piece isn't judged" {
  game = with_gift(four_buds(500), :wren)
  expect look_ahead(game.gardens[:wren].plant, game)[1].crown.grams() == 2100
  judged = after_years(game, 2)
  expect judged.diary.filter(it => it.year == 1989).map(it => it.event)
    == [:won_rosette(:wren), :passed_on(:wren, :amos)]
  later = after_years(judged, 6)
  expect verdicts(later) == [(1989, :won_rosette(:wren))] and years_of_passing_on(later) == [1989]
}

test "a winner with 1,900 g passes a piece on in the first spring that it weighs 2,000 g" {
  judged = after_years(with_gift("1*1 1 1 ".repeat(4) + "1 ".repeat(14), :wren), 2)
  expect judged.rosettes == [:wren] and judged.gardens[:wren].plant.crown.grams() == 1900
  expect years_of_passing_on(after_years(judged, 5)) == [1990]
}

test "a gift that misses earns no plant" {
  later = after_years(with_gift(four_buds(500).replace("1 1 1 1 1 ", "1 # 1 1 1 "), :wren), 8)
  expect verdicts(later) is [(1989, :missed_rosette(:wren, _))] and later.gardens.size == 1
}

test "a pie and a rosette earn two plants, in different springs, and no third" {
  var game = with_gift(four_buds(2300), :okafor)
  expect game.bake_for(:okafor)
  next = after_years(game, 1)
  expect next.gardens[:okafor].plant.crown.grams() == 3100 and next.gardens.size == 1
  judged = after_years(next, 1)
  expect judged.rosettes == [:okafor] and judged.plants_owed_by(:okafor) == 1
  kept = look_ahead(judged.gardens[:okafor].plant, judged)
  wait = kept.find_where(it => it.crown.grams() >= 2000) else panic("it's slow to grow")
  later = after_years(judged, 10)
  expect years_of_passing_on(later) == [1989, 1990 + wait] and later.rosettes == [:okafor]
}

test "a piece for your bare beds doesn't repay a rosette" {
  judged = after_years(Game { ..with_gift(four_buds(500), :wren), beds: Map() }, 2)
  expect judged.beds.size == 1 and judged.plants_owed_by(:wren) == 1
}

test "two rosettes are repaid one at a time" {
  var game = Game { ..game_with(slab), proud: [:wren, :wren] }
  game.give(settled(slab), :wren)
  expect after_years(game, 1).proud == [:wren]
}

test "owing a plant for a rosette doesn't stop a neighbor from asking for a pie" {
  var game = Game { ..game_with(slab), wanting_pies: [], proud: [:wren] }
  game.give(settled("1*" + "1 ".repeat(40)), :wren)
  expect after_years(game, 1).wanting_pies == [:wren]
}
