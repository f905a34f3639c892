// What each piece has in it, and how the pieces add up.
import ../rules/replanting { Home }
import ../state/cutting { Bench }
import ./words { contents, home_name, piece_letter, weight, why_it_wont_sprout }

pub view PieceList(bench: Bench) {
  <section aria-labelledby="pieces-title">
    <h2 id="pieces-title">
      if bench.division.cuts == 0 { "The crown" } else { "The pieces" }
    </h2>
    <ul class="piece-list">
      for i, piece in bench.appraisals key i {
        <li class.sprouts={piece.sprouts}>
          <b class="letter">{piece_letter(i)}</b>
          <div><strong>{weight(piece.grams)}</strong>" "<small>{contents(piece)}</small></div>
          if not piece.sprouts {
            <span class="verdict">{why_it_wont_sprout(piece)}</span>
          } else if bench.division.cuts > 0 {
            <HomeChoice piece={i} home={bench.plan[i]} options={bench.options[i]}/>
          }
        </li>
      }
    </ul>
    if bench.division.cuts > 0 { <Tally bench={bench}/> }
  </section>
}

view HomeChoice(piece: Size, home: Home, options: [Home]) {
  <select
    aria-label="Home for piece {piece_letter(piece)}"
    class.is-gift={home is :neighbor(_)}
    value={home_name(home)}
    on.change={
      if options.first_where(it => home_name(it) == value) is some(chosen) {
        cutting.send_piece(piece, chosen)
      }
    }
  >
    for i, option in options key i {
      <option value={home_name(option)}>{home_name(option)}</option>
    }
  </select>
}

view Tally(bench: Bench) {
  division = bench.division
  kept = division.pieces.sum(piece => piece.crown.living_buds())
  lost = division.living_buds_lost()

  <div class="shares" aria-hidden="true">
    for i, piece in bench.appraisals key i {
      <span class.sprouts={piece.sprouts} style.flex-grow="{piece.grams}"></span>
    }
  </div>
  <p class="tally">
    "Together they weigh {weight(bench.appraisals.sum(piece => piece.grams))}, of the {weight(division.whole.grams())} you lifted. "
    <span>"Living buds: {kept} kept, {lost} destroyed."</span>
  </p>
}
