// How the page puts things.
import ../rules/game { Bed }
import ../rules/sprouting { grams_to_sprout }
import ../rules/wishes { Appraisal }

pub fn weight(grams: Int) -> Text { "{grams.with_commas()} g" }

pub fn bed_name(bed: Bed) -> Str { ["left bed", "middle bed", "right bed"][bed] }

pub fn piece_letter(index: Size) -> Text {
  letter = "{Char(u8(65 + index % 26))}"
  if index < 26 { letter } else { "{letter}{index / 26 + 1}" }
}

pub fn contents(piece: Appraisal) -> Text {
  starved = piece.living_buds - piece.fed_buds
  var parts = List<Text>()
  if piece.fed_buds > 0 or starved == 0 { parts.push(piece.fed_buds.with_noun("bud", "buds")) }
  if starved > 0 { parts.push(starved.with_noun("starved bud", "starved buds")) }
  if piece.wood_grams > 0 { parts.push("{weight(piece.wood_grams)} wood") }
  if piece.rot_grams > 0 { parts.push("{weight(piece.rot_grams)} rot") }
  parts.join(" · ")
}

pub fn why_it_wont_sprout(piece: Appraisal) -> Text {
  if piece.living_buds == 0 { return "No living bud" }
  "Needs {weight(grams_to_sprout - piece.root_grams)} more root"
}
