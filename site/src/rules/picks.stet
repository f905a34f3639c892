// The homes that the player has picked by hand, which overrule the suggested plan.
import ./crown { Crown }
import ./homes { Home }

// A piece is known by its crown, since each cut changes the letters.
pub data Pick { piece: Crown, home: Home }

// A pick for the same piece as the last one replaces it, as if that had never been made. So a piece
// that the last one pushed out gets its home back, even if there's been a cut since. It also lets
// the arrow keys pick each option that they pass, without moving other pieces for good.
pub fn add_pick(edit picks: List<Pick>, pick: Pick) {
  claim identical(picks.last(), some(pick))
  claim every at, earlier in old picks {
    earlier.piece == pick.piece or identical(picks.get(at), some(earlier))
  }

  if picks.last()?.piece == pick.piece { _ = picks.pop() }
  picks.push(pick)
}

// The compost has room for any number.
fn Pick.overrules(self, earlier: Pick) -> Bool {
  @piece == earlier.piece or (@home == earlier.home and @home is not :compost)
}

// The picks that a cut carries forward. One that's over stays over, whatever has become of the
// pick that overruled it.
pub fn still_standing(picks: [Pick]) -> List<Pick> {
  claim are_those_standing(result, picks)

  var standing = List<Pick>()
  for at, pick in picks {
    invariant are_those_standing(standing, picks[..at])

    standing.retain(earlier => not pick.overrules(earlier))
    standing.push(pick)
  }

  standing
}

// No later pick is about the same piece, or gives its home to another.
spec fn stands(picks: [Pick], at: Int) -> Bool {
  every later in at + 1..picks.size {
    picks[later].piece != picks[at].piece
      and (picks[later].home != picks[at].home or picks[at].home is :compost)
  }
}

spec fn are_those_standing(kept: [Pick], picks: [Pick]) -> Bool {
  (every at, pick in picks {
    not stands(picks, at) or any it in kept { identical(it, pick) }
  })
    and every it in kept {
      any at, pick in picks { stands(picks, at) and identical(it, pick) }
    }
}

// Which piece this is about. It's none if that piece has been cut up, or can't have that home now.
fn Pick.place_in(self, pieces: [Crown], options: [List<Home>]) -> Size? {
  place = try pieces.find(@piece)
  if options[place].has(@home) { place } else { none }
}

// Changes a suggested plan by each pick in turn.
pub fn follow(edit plan: List<Home>, picks: [Pick], pieces: [Crown], options: [List<Home>]) {
  claim are_followed(picks, plan, pieces, options)

  for at, pick in picks {
    invariant are_followed(picks[..at], plan, pieces, options)

    redirect(edit plan, pick.place_in(pieces, options) else continue, pick.home, options)
  }
}

// Each piece goes where it was sent, unless a later pick is about that piece or takes that home.
spec fn are_followed(picks: [Pick], plan: [Home], pieces: [Crown], options: [List<Home>]) -> Bool {
  every at, pick in picks {
    if pick.place_in(pieces, options) is some(place) {
      plan.get(place) == pick.home or any later in at + 1..picks.size {
        picks[later].place_in(pieces, options) is some(other)
          and (other == place or (picks[later].home == pick.home and pick.home is not :compost))
      }
    }
  }
}

// Sends one piece somewhere else. A piece that was going there takes its old home if that suits,
// or else the first of its options that's free.
pub fn redirect(edit plan: List<Home>, piece: Size, home: Home, options: [List<Home>]) {
  claim plan.size == old plan.size and plan[piece] == home

  // No other piece is moved, unless its home was wanted.
  claim every i, was in old plan {
    i == piece or plan[i] == was or (was == home and home is not :compost)
  }

  // No piece is thrown away to make room, while there's anywhere else that it could go.
  claim every i, was in old plan {
    if i != piece and was is not :compost and plan[i] is :compost {
      every other in options[i] { plan.has(other) }
    }
  }

  vacated = replace(edit plan[piece], :compost)
  rival = if home is :compost { none } else { plan.find(home) }
  plan[piece] = home
  ousted = rival else return
  free = options[ousted].filter(it => it is not :compost and not plan.has(it))
  plan[ousted] = if free.has(vacated) { vacated } else { free.first() else :compost }
}
