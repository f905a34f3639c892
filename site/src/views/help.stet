// The rules, in a gardener's words.
import widgets/dialog
import ../rules/crown { oldest_root }
import ../rules/game { stalks_per_pie }
import ../rules/growth { crowded_grams }
import ../rules/sprouting { grams_to_sprout }
import ./words { weight }

pub view Help(on.close) {
  <dialog.Dialog aria-label="Gran's notes" on.close={on.close()}>
    <h2 tabindex="-1" autofocus>"Gran's notes"</h2>
    <dl>
      <dt>"Cutting"</dt>
      <dd>
        "Lift a crown and drag lines across it. The spade goes right through each piece that a line touches, and destroys any bud in its way. "
        "By keyboard, the arrows aim, Shift aims finely, and Enter starts and ends a line."
      </dd>
      <dt>"Sprouting"</dt>
      <dd>
        "A piece needs a living bud that's joined to "
        <span class="unbroken">"{weight(grams_to_sprout)} of healthy root"</span>". "
        "Root on the far side of wood or rot is no use to it. A bud with too little is starved, and gives no stalks."
      </dd>
      <dt>"Growing"</dt>
      <dd>
        "New root swells near the buds. After {oldest_root + 1} years it turns to wood, and any rot that you leave will spread. "
        "At {weight(crowded_grams)} a crown is crowded, and one that's never divided dies."
      </dd>
      <dt>"Pies"</dt>
      <dd>
        "A bud gives two stalks a summer, or one if it's crowded, or none in the year it's planted. "
        "A pie takes {stalks_per_pie}, and stalks keep only until the next picking. "
        "A neighbor who's had a pie will pass a plant to the nearest bare garden, however fussy its owner."
      </dd>
    </dl>
    <button class="primary" on.click={on.close()}>"Back to the garden"</button>
  </dialog.Dialog>
}
