// What a gardener sees in a piece, and what each kind of neighbor hopes for.
import ./crown { Crown }
import ./sprouting { best_root_grams, can_sprout, fed_buds, grams_to_sprout, is_viable }

pub data Appraisal {
  sprouts: Bool,
  grams: Int,
  // The most healthy root that's joined to any one living bud.
  root_grams: Int,
  rot_grams: Int,
  wood_grams: Int,
  living_buds: Int,
  // The living buds that have enough root to grow. Only these count toward a wish.
  fed_buds: Int,
}

pub fn Appraisal.of(crown: Crown) -> Appraisal {
  claim result.sprouts == is_viable(crown)

  Appraisal {
    sprouts: can_sprout(crown),
    grams: crown.grams(),
    root_grams: best_root_grams(crown),
    rot_grams: crown.rot_grams(),
    wood_grams: crown.wood_grams(),
    living_buds: crown.living_buds(),
    fed_buds: fed_buds(crown).size,
  }
}

pub fn Appraisal.starved_buds(self) -> Int { @living_buds - @fed_buds }

// A rough measure of how well a piece will do, for choosing which to keep.
pub fn Appraisal.promise(self) -> Int { @root_grams + 150 * @fed_buds - 4 * @rot_grams }

pub type Wish =
  | anything
  | potted
  | clean
  | pair
  | hefty
  | young
  | clean_pair
  | lone_bud
  | neat
  | big_pair
  | showpiece

pub type Need =
  | buds(at_least: Int)
  | one_bud
  | heavier(grams: Int)
  | lighter(grams: Int)
  | no_rot
  | no_wood

pub fn Wish.needs(self) -> List<Need> {
  match self {
    :anything => []
    :potted => [:lighter(500)]
    :clean => [:no_rot]
    :pair => [:buds(2)]
    :hefty => [:heavier(1000)]
    :young => [:no_rot, :no_wood]
    :clean_pair => [:buds(2), :no_rot]
    :lone_bud => [:one_bud, :heavier(700)]
    :neat => [:lighter(400), :no_rot]
    :big_pair => [:buds(2), :heavier(1200)]
    :showpiece => [:buds(3), :no_rot]
  }
}

pub fn Need.is_met_by(self, piece: Appraisal) -> Bool {
  match self {
    :buds(at_least) => piece.fed_buds >= at_least
    :one_bud => piece.living_buds == 1
    :heavier(grams) => piece.grams >= grams
    :lighter(grams) => piece.grams <= grams
    :no_rot => piece.rot_grams == 0
    :no_wood => piece.wood_grams == 0
  }
}

pub fn Wish.is_met_by(self, piece: Appraisal) -> Bool {
  piece.sprouts and @needs().all(need => need.is_met_by(piece))
}
