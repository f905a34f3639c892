// The homes that the player has picked by hand, which overrule the suggested plan.
import ./crown { Crown }
import ./replanting { Home, redirect }

// A piece is known by its crown, since each cut changes the letters.
pub data Choice { piece: Crown, home: Home }

// A second thought about the same piece replaces the first. The arrow keys pick each option that
// they pass, and those mustn't push other pieces out of their homes for good.
pub fn choose(edit choices: List<Choice>, choice: Choice) {
  claim identical(choices.last(), some(choice))
  claim every at, earlier in old choices {
    earlier.piece == choice.piece or identical(choices.get(at), some(earlier))
  }

  if choices.last()?.piece == choice.piece { _ = choices.pop() }
  choices.push(choice)
}

// The compost has room for any number.
fn Choice.overrules(self, earlier: Choice) -> Bool {
  @piece == earlier.piece or (@home == earlier.home and @home is not :compost)
}

// The choices that a cut carries forward. One that's over stays over, whatever has become of the
// choice that overruled it.
pub fn still_standing(choices: [Choice]) -> List<Choice> {
  claim are_those_standing(result, choices)

  var standing = List<Choice>()
  for at, choice in choices {
    invariant are_those_standing(standing, choices[..at])

    standing.retain(earlier => not choice.overrules(earlier))
    standing.push(choice)
  }

  standing
}

// No later choice is about the same piece, or gives its home to another.
spec fn stands(choices: [Choice], at: Int) -> Bool {
  every later in at + 1..choices.size {
    choices[later].piece != choices[at].piece
      and (choices[later].home != choices[at].home or choices[at].home is :compost)
  }
}

spec fn are_those_standing(kept: [Choice], choices: [Choice]) -> Bool {
  (every at, choice in choices {
    not stands(choices, at) or any it in kept { identical(it, choice) }
  })
    and every it in kept {
      any at, choice in choices { stands(choices, at) and identical(it, choice) }
    }
}

// Which piece this is about. It's none if that piece has been cut up, or can't have that home now.
fn Choice.place_in(self, pieces: [Crown], options: [List<Home>]) -> Size? {
  place = try pieces.find(@piece)
  if options[place].has(@home) { place } else { none }
}

pub fn follow(edit plan: List<Home>, choices: [Choice], pieces: [Crown], options: [List<Home>]) {
  claim are_followed(choices, plan, pieces, options)

  for at, choice in choices {
    invariant are_followed(choices[..at], plan, pieces, options)

    redirect(edit plan, choice.place_in(pieces, options) else continue, choice.home, options)
  }
}

// Each piece goes where it was sent, unless a later choice is about that piece or takes that home.
spec fn are_followed(
  choices: [Choice],
  plan: [Home],
  pieces: [Crown],
  options: [List<Home>],
) -> Bool {
  every at, choice in choices {
    if choice.place_in(pieces, options) is some(place) {
      plan.get(place) == choice.home or any later in at + 1..choices.size {
        choices[later].place_in(pieces, options) is some(other)
          and (other == place
            or (choices[later].home == choice.home and choice.home is not :compost))
      }
    }
  }
}
