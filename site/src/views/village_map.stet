// The village, with a line from each garden that has rhubarb back to the one that it came from.
import icons { Icon }
import extra/zoomable { Zoomable }
import ../art/scenery { House, Scenery }
import ../rules/game { Game }
import ../rules/lattice { Point }
import ../rules/spread { Spread }
import ../rules/village { Neighbor, cottage }
import ../state/play
import ./visit { Visit }
import ./words { rosette_words }

pub view VillageMap() {
  var visiting: Neighbor? = none

  game = play.game

  <section aria-label="The village">
    <div class="map">
      <Zoomable label="Map of the village" most={3.0}>
        <svg class="village" viewBox="0 0 800 620">
          <Scenery/>
          for neighbor, garden in game.gardens {
            from = garden.giver?.place() else cottage
            <path
              class="descent"
              class.passed-on={garden.giver is not none}
              pathLength="1"
              d={arc(from, neighbor.place())}
            />
          }
          <circle class="home" cx={cottage.x} cy={cottage.y} r="54"/>
          <House at={cottage} name="Gran's cottage" has_rhubarb={not game.beds.is_empty()}/>
          for neighbor in Neighbor.all {
            <Address neighbor={neighbor} on.visit={@visiting = neighbor}/>
          }
        </svg>
      </Zoomable>
    </div>
    <p class="spread">{spread_words(game)}</p>
    <p class="key">
      <span>"From you"</span>
      <span class="passed-on">"From a neighbor"</span>
      "Pick a house to visit it."
    </p>
    if @visiting is some(neighbor) { <Visit neighbor={neighbor} on.close={@visiting = none}/> }
  </section>
}

view Address(neighbor: Neighbor, on.visit) {
  game = play.game
  rosettes = game.rosettes_of(neighbor)

  <g
    class="address"
    role="button"
    tabindex="0"
    aria-label="Visit {neighbor.title}"
    aria-description={if rosettes > 0 { some(rosette_words(rosettes)) } else { none }}
    on.click={on.visit()}
    on.keydown.enter.prevent={on.visit()}
    on.keydown.space.prevent={on.visit()}
  >
    <rect class="reach" x={neighbor.x - 50} y={neighbor.y - 42} width="100" height="86" rx="14"/>
    <House at={neighbor.place()} name={neighbor.title} has_rhubarb={game.gardens.has(neighbor)}/>
    if game.wanting_plants.has(neighbor) {
      <g class="bubble for-plant" transform="translate({neighbor.x + 22} {neighbor.y - 22})">
        <circle r="15"/><Icon name={icons.sprout} x="-10" y="-10" width="20" height="20"/>
      </g>
    }
    if game.wanting_pies.has(neighbor) {
      <g class="bubble for-pie" transform="translate({neighbor.x - 36} {neighbor.y - 36})">
        <circle r="15"/><Icon name={icons.cooking_pot} x="-10" y="-10" width="20" height="20"/>
      </g>
    }
    if rosettes > 0 {
      <g class="bubble rosette" transform="translate({neighbor.x - 46} {neighbor.y + 4})">
        <circle r="15"/><Icon name={icons.award} x="-11" y="-11" width="22" height="22"/>
        if rosettes > 1 { <text x="-13" y="-9">"{rosettes}"</text> }
      </g>
    }
  </g>
}

// A bowed line from one garden's plot to another's.
fn arc(giver: Point, taker: Point) -> Text {
  plot = Point { x: 22, y: 10 }
  (from, to) = (giver.plus(plot), taker.plus(plot))
  way = to.minus(from)
  "M{from.x} {from.y}q{way.x / 2 + way.y / 6} {way.y / 2 - way.x / 6} {way.x} {way.y}"
}

fn spread_words(game: Game) -> Text {
  if game.has_died_out() { return "Gran's rhubarb no longer grows anywhere." }
  spread = Spread.of(game)
  farthest = spread.farthest else return "So far, Gran's rhubarb grows only at her cottage."
  kilograms = (F64(spread.grams) / 1000.0).to_fixed(1)
  "It has spread {farthest.meters_from_cottage().with_commas()} m from the cottage, and there's {kilograms} kg of it in the ground."
}
