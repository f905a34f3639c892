import ./helpers { drawn }

fn met_by(picture: Str) -> List<Wish> {
  Wish.all.filter(wish => wish.is_met_by(Appraisal.of(drawn(picture))))
}

test "a piece is appraised by what's in it" {
  expect Appraisal.of(drawn("1*1x1*" + "1 ".repeat(30) + "# = = 1*1")) == Appraisal {
    sprouts: true,
    grams: 380,
    root_grams: 330,
    rot_grams: 10,
    wood_grams: 20,
    living_buds: 3,
    fed_buds: 2,
  }
}

test "nobody wants a piece that won't sprout" { expect met_by("1 ".repeat(35)).is_empty() }

test "a limit on weight includes its own figure" {
  expect met_by("1*" + "1 ".repeat(39)) == [:anything, :potted, :clean, :young, :neat]
  expect met_by("1*" + "1 ".repeat(48) + "=") == [:anything, :potted, :clean]
  expect met_by("1*" + "1 ".repeat(49) + "#") == [:anything]
  expect met_by("1*" + "1 ".repeat(98) + "#") == [:anything, :hefty, :lone_bud]
}

test "a bud counts toward a wish only if it has root enough" {
  expect met_by("1*" + "1 ".repeat(60) + "= 1*1*") == [:anything, :clean]
  expect met_by("1*1*1*" + "1 ".repeat(116) + "=")
    == [:anything, :clean, :pair, :hefty, :clean_pair, :big_pair, :showpiece]
}

test "Old Mr Finch takes 700 g, and counts a starved bud as a second one" {
  expect met_by("1*" + "1 ".repeat(69)).has(:lone_bud)
  expect not met_by("1*" + "1 ".repeat(68)).has(:lone_bud)
  expect not met_by("1*" + "1 ".repeat(69) + "= 1*").has(:lone_bud)
}
