# Reviews

## 2027-01-09, of commit 5903008

I read the rules, state and views, and played the page in Chromium by mouse, keys and touch, in
windows from 390 to 1920 wide. I tried the ticket's seven cases, changing picks and undoing, double
clicks, a held Enter, a second tab, reloads, full storage, an unreadable save, a gift dated in the
future, and four cuts. A scratch test played 150 random games of 40 years, with 5,483 divisions. In
those, no suggested plan was refused or changed by sweeping, no pieces overlapped on the mat, a reload
never changed the next year, and every game was won.

Each input below starts with Gran's clump lifted in the first game. Points are in the mat's units.

### Bugs

**1. A pick that you've taken back still acts after the next cut, and can compost a neighbor's gift.**

- Input: cut from (20, -200) to (20, 250), and from (-220, 30) to (260, 40). Pick Mrs Okafor for B,
  your right bed for D, and then Dr Lindqvist for B again. Cut from (-150, 200) to (200, -100), which
  leaves B alone, as C, and cuts D up.
- Right: E, of 650 g, goes to Mrs Okafor. README.md says that each cut brings a fresh suggestion,
  except for the homes that you picked for pieces that it left alone. The only such pick is C to
  Dr Lindqvist, which is what's suggested anyway. With no picks, or without the first, she gets E.
- Seen: E goes to "Compost", and Mrs Okafor, who takes any piece, gets nothing. "Plant the pieces"
  asks no question, and the diary has only Dr Lindqvist planting a piece. That can't be undone.
- A pick that another piece has overruled comes back too. After the same two cuts, pick Mrs Okafor for
  C and then for A, which puts every row back as it was. After the third cut, the 890 g piece that
  you took back from her has left your left bed and goes to her.

**2. In a short window the mat jumps while you aim, so the cut isn't where you drew it.**

- Input: in a 1093 by 500 window, about what a 1366 by 768 laptop has at 125%, cut from (20, -200) to
  (20, 250). Scroll to the bottom, which is where "Lift" leaves the page at this size. Press at
  (-220, 30), move straight to (260, 40), and let go without moving again.
- Right: the crown stays under the pointer, and the cut is the one that was shown, as README.md says
  of aiming. That's A 990 g, B 1,190 g, C 890 g and D 1,250 g, and Dr Lindqvist gets B.
- Seen: those rows are shown, but the mat drops 52 pixels as they appear. Letting go gives 510 g,
  1,670 g, 780 g and 1,360 g, and nothing for Dr Lindqvist. In a slow drag the mat jumps partway
  along, and the rows follow the shifted line. It jumps 7 pixels at 1280 by 545, and not at 1280 by 560.

### For the owner to decide

- **Should "Undo cut" also undo picks made since that cut?** The ticket says that it puts everything
  back, and README.md says that a pick holds until a later one overrules it. Cut from (-240, 10) to
  (80, 320), and pick your left bed for A. Cut from (140, -90) to (60, 320), pick your left bed for C,
  and undo. A, of 3,810 g, now goes to Mrs Okafor, and not to the bed that it had before the cut.
- **A toast can cover "Plant the pieces",** which the ticket wants in view. At 1280 by 800, bake the
  pie, and make case 6's cuts within five seconds. The toast hides the button's label, and stays for
  as long as the pointer rests there.
- **A living bud can be swept up with no sign of it,** as README.md allows. Cut from (-120, 205) to
  (-20, 245). The only row drops from 9 buds to 8, but the tally says "9 kept, 0 destroyed", and the
  diary says "spared every living bud". A crumb has no row to show where the ninth went.

## 2027-01-09, a second review, of commit b0b30f6

The code is the same as in the review above, so its two bugs are still open. I looked where it didn't:
later years as the page shows them, tablets and small phones, the map, and the browser's own settings.

A script played 80 random games in Chromium, by mouse and touch, with 1,017 divisions and 1,684 years.
It checked the page against figures that it worked out from the save. Every cut matched its preview,
every piece went where its row said, and no piece was pushed off the mat. All 499 verdicts at the show
and 1,577 springs of "Look ahead" came out as foretold. Nothing went wrong with two tabs dividing
different beds, Back after another tab's move, blocked storage, two fingers, the arrow keys on a
piece's home, a double click with two pies on offer, dark mode, or 150 fresh starts.

Each input below starts in the first game. Points are in the mat's units. Touch and high contrast
were emulated by Chromium.

### Bugs

**3. On a tablet the mat shakes while you aim, and the cut isn't the one that was shown.** This has
the same effect as bug 2, but in a tall window, where the list is below the mat.

- Input: on an 820 by 1100 touch screen, lift Gran's clump. Cut from (-70, 210) to (110, 130), and
  from (-180, 280) to (220, 150). Scroll to the bottom, so that the rows and the lower pieces are both
  in view. Press at (10, 230), move straight to (130, 150), and let go without moving again.
- Right: the crown stays under the finger, and the cut is the one that was shown, as README.md says of
  aiming. That's A 3,410 g with 7 buds, which the line doesn't touch, B 150 g and C 650 g.
- Seen: those rows are shown, but the mat drops 47 pixels as they appear. Letting go cuts A too, and
  gives five pieces: 3,260 g with 6 buds, 140 g, 150 g, 120 g and 610 g.
- In a slow drag from (10, 230) to (250, 70), the mat jumps down and back up on alternate moves, for
  most of the way. It does that at 768 by 954 and 744 by 1060 too. With a mouse at 860 by 950, it
  drops 35 pixels and also makes a different cut.
- It's rare. Of 747 random lines at 820 by 1100, one moved the mat that far, and two moved it 4 pixels.

**4. On a 320 px phone, "Undo cut" is cut off.** This is only cosmetic, since the button still shows.

- Input: on a 320 by 640 touch screen, lift Gran's clump.
- Right: the screen fits, as the test "both screens fit a phone" asks at this width.
- Seen: the button runs 13 pixels past the edge of the sacking and reads "Undo cu", and the page is
  324 pixels wide. It fits with a mouse at 320, and with touch at 344.

### For the owner to decide

- **Should a spring with more than three pieces of news announce them all?** Only the last three
  appear, and deaths and rosettes come first. Bake the pie, make case 6's cuts, pick Mrs Okafor for D,
  plant, and go on to 1989. Dr Lindqvist's rosette is never announced, though Mrs Okafor's miss is.
  The diary has all four.
- **Should the spade show in a light high-contrast theme?** With forced colors the mat turns white, and
  so the keyboard's cursor and the line can't be seen outside the crown. Lift the clump, and press Left
  18 times, Enter, and Up 8 times. Nothing appears on the mat. The legend loses its colors too.
- **Should a zoomed map follow the keyboard?** Press "Zoom in" once, and tab through the houses. The
  map stays put, and the focused house has its middle out of view for 12 of the 15.
