// How the page puts things.
import ../rules/forecast { Outlook }
import ../rules/game { Bed, Event }
import ../rules/homes { Home }
import ../rules/sprouting { grams_to_sprout }
import ../rules/thriving { Marks, springs_until_show }
import ../rules/wishes { Appraisal, Need, Wish }

pub fn weight(grams: Int) -> Text { "{grams.with_commas()} g" }

// Keeps these words on one line where there can be no markup, as in a toast.
pub fn unbroken(words: Str) -> Text { words.replace(" ", "\u{a0}") }

pub fn bed_name(bed: Bed) -> Str { ["left bed", "middle bed", "right bed"][bed] }

pub fn piece_letter(index: Size) -> Text {
  letter = "{Char(u8(65 + index % 26))}"
  if index < 26 { letter } else { "{letter}{index / 26 + 1}" }
}

pub view Contents(piece: Appraisal) {
  starved = piece.starved_buds()

  if piece.fed_buds > 0 or starved == 0 { {piece.fed_buds.with_noun("bud", "buds")} }
  if piece.fed_buds > 0 and starved > 0 { " · " }
  if starved > 0 { {starved.with_noun("starved bud", "starved buds")} }
  if piece.wood_grams > 0 {
    " · "<span class="unbroken">"{weight(piece.wood_grams)} wood"</span>
  }
  if piece.rot_grams > 0 {
    " · "<span class="unbroken">"{weight(piece.rot_grams)} rot"</span>
  }
}

pub fn why_it_wont_sprout(piece: Appraisal) -> Text {
  if piece.living_buds == 0 { return "No living bud" }
  "Needs {weight(grams_to_sprout - piece.root_grams)} more root"
}

pub fn outlook_words(outlook: Outlook, year: Int) -> Text {
  match outlook {
    :thrives => "Will thrive"
    :falls_short(marks) => "Falls short in {year + springs_until_show}: {shortfall_words(marks)}"
    :dies(spring) => "Dies in {spring}"
  }
}

pub fn shortfall_words(marks: Marks) -> Text {
  var faults = List<Text>()
  if marks.lacks_buds() { faults.push("only {marks.buds.with_noun("bud", "buds")}") }
  if marks.is_too_rotten() {
    faults.push("too much " + unbroken("rot ({weight(marks.rot_grams)})"))
  }

  faults.join(" and ")
}

pub fn rosette_words(count: Int) -> Text { count.with_noun("rosette", "rosettes") }

fn need_words(need: Need) -> Text {
  match need {
    :buds(at_least) => "{at_least}+ buds"
    :one_bud => "just 1 living bud"
    :heavier(grams) => "{weight(grams)} or more"
    :lighter(grams) => "{weight(grams)} or less"
    :no_rot => "no rot"
    :no_wood => "no wood"
  }
}

pub fn wish_words(wish: Wish) -> Text {
  if wish.needs().is_empty() { return "Any piece that will sprout" }
  capitalized(wish.needs().map(need_words).join(", "))
}

fn capitalized(words: Str) -> Text { words[..1].upper_ascii() + words[1..] }

pub fn home_name(home: Home) -> Text {
  match home {
    :bed(bed) => "Your {bed_name(bed)}"
    :neighbor(neighbor) => neighbor.title
    :compost => "Compost"
  }
}

pub fn event_words(event: Event) -> Text {
  match event {
    :inherited => "Gran left you her cottage, her spade and her rhubarb."
    :divided(pieces, 0) => "{division_words(pieces)}, and spared every living bud."
    :divided(pieces, lost) => "{division_words(pieces)}, and lost {lost.with_noun("bud", "buds")}."
    :gave(to) => "{to.title} planted a piece."
    :passed_on(from, to) => "{from.title} passed a piece on to {to.title}."
    :gave_back(from) => "{from.title} saw your bare beds, and brought a piece back."
    :baked(who) => "You baked {who.title} a pie."
    :died_at_home(bed) => "The crown in your {bed_name(bed)} died of age and rot."
    :died_away(owner) => "{owner.title} lost their plant to age and rot."
    :won_rosette(who) => "Your gift to {who.title} won a rosette at the show."
    :missed_rosette(who, marks) =>
      "Your gift to {who.title} missed a rosette at the show, with {shortfall_words(marks)}."
  }
}

// Crumbs aren't counted among the pieces.
fn division_words(pieces: Int) -> Text {
  match pieces {
    0 => "You cut a crown into crumbs"
    1 => "You trimmed a crown"
    else => "You cut a crown into {pieces} pieces"
  }
}
