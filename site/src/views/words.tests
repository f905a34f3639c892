import ../rules/thriving { Marks }

test "a miss is blamed on the buds, the rot or both, with the figures" {
  (buds, rot_grams, reason) = each(
    (4, 110, "too much rot\u{a0}(110\u{a0}g)"),
    (3, 100, "only 3 buds"),
    (1, 1200, "only 1 bud and too much rot\u{a0}(1,200\u{a0}g)"),
  )

  expect event_words(:missed_rosette(:wren, Marks { buds, rot_grams }))
    == "Your gift to Wren missed a rosette at the show, with {reason}."
}

test "a division is told by its lettered pieces, and then by the buds that it cost" {
  (pieces, lost, words) = each(
    (2, 0, "You cut a crown into 2 pieces, and spared every living bud."),
    (5, 1, "You cut a crown into 5 pieces, and lost 1 bud."),
    (1, 0, "You trimmed a crown, and spared every living bud."),
    (1, 2, "You trimmed a crown, and lost 2 buds."),
    (0, 0, "You cut a crown into crumbs, and spared every living bud."),
  )

  expect event_words(:divided(pieces, lost)) == words
}
