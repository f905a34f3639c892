// What each piece has in it, and how the pieces add up.
import ../rules/division { Division, Piece }
import ../rules/homes { Home }
import ../rules/thriving { buds_to_thrive, most_rot_to_thrive }
import ../state/cutting { Bench }
import ../state/play
import ./look_ahead { LookAhead }
import ./words { Contents, home_name, outlook_words, piece_letter, weight, why_it_wont_sprout }

pub view PieceList(bench: Bench) {
  <section aria-labelledby="pieces-title">
    <h2 id="pieces-title">
      if bench.division.cuts == 0 { "The crown" } else { "The pieces" }
    </h2>
    <ul class="piece-list">
      for i, piece in bench.appraisals key i {
        <li class.sprouts={piece.sprouts}>
          <b class="letter">{piece_letter(i)}</b>
          <div>
            <strong>{weight(piece.grams)}</strong>" "<small><Contents piece={piece}/></small>
          </div>
          if not piece.sprouts {
            <span class="verdict">{why_it_wont_sprout(piece)}</span>
          } else if bench.division.cuts > 0 {
            <HomePicker piece={i} home={bench.plan[i]} options={bench.options[i]}/>
            <Future name="piece {piece_letter(i)}" piece={bench.division.pieces[i]}/>
          }
        </li>
      }
    </ul>
    <Sweepings division={bench.division}/>
    if bench.division.cuts > 0 {
      <ShareBar bench={bench}/>
      <Tally division={bench.division}/>
      <ThrivingNote/>
    }
  </section>
}

view HomePicker(piece: Size, home: Home, options: [Home]) {
  <select
    aria-label="Home for piece {piece_letter(piece)}"
    class.is-gift={home is :neighbor(_)}
    value={home_name(home)}
    on.change={
      if options.first_where(it => home_name(it) == value) is some(picked) {
        cutting.pick_home(piece, picked)
      }
    }
  >
    for i, option in options key i {
      <option value={home_name(option)}>{home_name(option)}</option>
    }
  </select>
}

view Future(name: Str, piece: Piece) {
  var is_looking = false

  <div class="future">
    if cutting.prospects.first_where(it => it.plant.crown == piece.crown) is some(prospect) {
      <span
        class="outlook"
        class.thrives={prospect.outlook is :thrives}
        class.dies={prospect.outlook is :dies(_)}
      >
        {outlook_words(prospect.outlook, play.game.year)}
      </span>
      <button class="small" aria-label="Look ahead at {name}" on.click={@is_looking = true}>
        "Look ahead"
      </button>
      if @is_looking {
        <LookAhead
          name={name}
          plant={prospect.plant}
          faces={piece.faces}
          on.close={@is_looking = false}
        />
      }
    } else {
      <span class="muted">"Finish the cut to see how it will do."</span>
    }
  </div>
}

fn grams_of(pieces: [Piece]) -> Int { pieces.sum(piece => piece.crown.grams()) }

view Sweepings(division: Division) {
  (crumbs, buds) = (division.crumbs, division.living_buds_swept())

  if crumbs.is_empty() { return }

  with_buds = if buds == 0 { "" } else { ", with {buds.with_noun("living bud", "living buds")}" }

  <p class="swept">
    "Swept up: {crumbs.size.with_noun("crumb", "crumbs")}, {weight(grams_of(crumbs))}{with_buds}."
  </p>
}

// Each piece's share of the crown's weight, and then the crumbs'.
view ShareBar(bench: Bench) {
  crumbs = bench.division.crumbs

  <div class="shares" aria-hidden="true">
    for i, piece in bench.appraisals key i {
      <span class.sprouts={piece.sprouts} style.flex-grow="{piece.grams}"></span>
    }
    if not crumbs.is_empty() { <span style.flex-grow="{grams_of(crumbs)}"></span> }
  </div>
}

// This accounts for the whole crown, so it counts the crumbs too.
view Tally(division: Division) {
  parts = division.pieces + division.crumbs

  <p class="tally">
    "Together they weigh {weight(grams_of(parts))}, of the {weight(division.whole.grams())} you lifted. "
    <span>{bud_tally(division)}</span>
  </p>
}

fn bud_tally(division: Division) -> Text {
  swept = division.living_buds_swept()
  "Living buds: {division.living_buds_kept()} kept, "
    + (if swept == 0 { "" } else { "{swept} swept up, " })
    + "{division.living_buds_destroyed()} destroyed."
}

view ThrivingNote() {
  <p class="standard">
    "To thrive, a piece needs {buds_to_thrive} buds and at most "
    <span class="unbroken">"{weight(most_rot_to_thrive)} of rot"</span>" two springs from now."
  </p>
}
