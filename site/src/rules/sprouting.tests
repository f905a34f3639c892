import ./helpers { Change, block_with, drawn }

test "a living bud needs exactly 300 g of root" {
  expect can_sprout(drawn("1*" + "1 ".repeat(29)))
  expect not can_sprout(drawn("1*" + "1 ".repeat(28)))
  expect best_root_grams(drawn("1*" + "1 ".repeat(28))) == 290
}

test "no amount of root sprouts without a living bud" {
  expect not can_sprout(drawn("1 ".repeat(80)))
  expect not can_sprout(drawn("1x" + "1 ".repeat(80)))
  expect not can_sprout(Crown())
}

test "root beyond rot, wood or a gap doesn't count" {
  barrier = each("# ", "= ", "  ")
  crown = drawn("1*" + "1 ".repeat(19) + barrier + "1 ".repeat(40))
  expect not can_sprout(crown) and best_root_grams(crown) == 200
}

test "root that goes round the rot does count" {
  expect can_sprout(drawn("1*1 1 # " + "1 ".repeat(25) + "\n     1 1"))
}

test "a bud on rot isn't fed by the root beside it" {
  expect not can_sprout(drawn("#*" + "1 ".repeat(40)))
}

test "only the buds with enough root are fed" {
  crown = drawn("1*1 # 1*1*1x" + "1 ".repeat(27))
  expect fed_buds(crown).map(bud => bud.column) == [6, 8]
}

test "the root that's shown agrees with the verdict" (changes: List<Change>) {
  crown = block_with(changes)
  expect can_sprout(crown) == (best_root_grams(crown) >= 300)
}
