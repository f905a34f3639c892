import ./helpers { drawn }

test "thriving takes four buds that aren't starved, and at most 100 g of rot" {
  for (buds, rest, marks, thrives) in [
    (4, "# ".repeat(10), Marks { buds: 4, rot_grams: 100 }, true),
    (4, "# ".repeat(11), Marks { buds: 4, rot_grams: 110 }, false),
    (3, "= 1*", Marks { buds: 3, rot_grams: 0 }, false),
    (3, "1x", Marks { buds: 3, rot_grams: 0 }, false),
    (5, "= ".repeat(90), Marks { buds: 5, rot_grams: 0 }, true),
  ] {
    expect Marks.of(drawn("1*".repeat(buds) + "1 ".repeat(30) + rest)) == marks
    expect marks.thrives() == thrives
  }
}
