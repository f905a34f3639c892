import ../rules/thriving { Marks }

test "a miss is blamed on the buds, the rot or both, with the figures" {
  (buds, rot_grams, reason) = each(
    (4, 110, "too much rot\u{a0}(110\u{a0}g)"),
    (3, 100, "only 3 buds"),
    (1, 1200, "only 1 bud and too much rot\u{a0}(1,200\u{a0}g)"),
  )

  expect event_words(:missed_rosette(:wren, Marks { buds, rot_grams }))
    == "Your gift to Wren missed a rosette at the show, with {reason}."
}
