// The rules, in a gardener's words.
import widgets/dialog
import ../rules/crown { oldest_root }
import ../rules/division { heaviest_crumb }
import ../rules/game { stalks_per_pie }
import ../rules/growth { crowded_grams }
import ../rules/sprouting { grams_to_sprout }
import ../rules/tending { grams_to_share }
import ../rules/thriving { buds_to_thrive, most_rot_to_thrive }
import ./words { weight }

pub view Help(on.close) {
  <dialog.Dialog aria-label="Gran's notes" on.close={on.close()}>
    <h2 tabindex="-1" autofocus>"Gran's notes"</h2>
    <dl>
      <dt>"Cutting"</dt>
      <dd>
        "Lift a crown and drag lines across it. The spade goes right through each piece that a line touches, and destroys any bud in its way. "
        "By keyboard, the arrows aim, Shift aims finely, and Enter starts and ends a line."
      </dd>
      <dt>"Crumbs"</dt>
      <dd>
        "Anything of "<span class="unbroken">"{weight(heaviest_crumb)} or less"</span>
        " that your cut leaves is a crumb, which gets no letter and is swept onto the compost. "
        "A line that takes off only a crumb still costs a cut, and what's left can be planted."
      </dd>
      <dt>"Sprouting"</dt>
      <dd>
        "A piece needs a living bud that's joined to "
        <span class="unbroken">"{weight(grams_to_sprout)} of healthy root"</span>". "
        "Root on the far side of wood or rot is no use to it. A bud with too little is starved, and gives no stalks."
      </dd>
      <dt>"Growing"</dt>
      <dd>
        "New root swells near the buds. After {oldest_root + 1} years it turns to wood, and any rot that you leave will spread. "
        "At {weight(crowded_grams)} a crown is crowded, and one that's never divided dies."
      </dd>
      <dt>"Looking ahead"</dt>
      <dd>
        "“Look ahead” shows the next three springs of a piece or a plant, or when it will die. "
        "If it's left whole it will grow just so, wherever it's planted and whatever else you do. Looking changes nothing."
      </dd>
      <dt>"Thriving"</dt>
      <dd>
        "A piece thrives if, two springs after it's planted, it has at least {buds_to_thrive} living buds that aren't starved, and at most "
        <span class="unbroken">"{weight(most_rot_to_thrive)} of rot"</span>
        ". Once you've made a cut, each piece's row says whether it will."
      </dd>
      <dt>"Pies"</dt>
      <dd>
        "A bud gives two stalks a summer, or one if it's crowded, or none in the year it's planted. "
        "A pie takes {stalks_per_pie}, and stalks keep only until the next picking. "
        "A neighbor who's had a pie will pass a plant to the nearest bare garden, however fussy its owner."
      </dd>
      <dt>"The village show"</dt>
      <dd>
        "Each piece that you give is left whole for two springs, and then judged once. Your own plants, and pieces that neighbors pass on, aren't judged. "
        "A gift that thrives wins a rosette for good, and its winner passes a plant on, as for a pie, once theirs weighs {weight(grams_to_share)}. "
        "Someone with a pie and a rosette owes two, and gives at most one a spring."
      </dd>
    </dl>
    <button class="primary" on.click={on.close()}>"Back to the garden"</button>
  </dialog.Dialog>
}
