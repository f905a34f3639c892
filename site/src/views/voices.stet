// What the neighbors say.
import ../rules/village { Neighbor }

pub table plea(neighbor: Neighbor) -> Str {
  :okafor    => "Your gran always promised me a bit."
  :wren      => "I've only a pot on the steps."
  :lindqvist => "I see enough infections at work."
  :pym       => "A bud for each class to watch."
  :bram      => "Something with a bit of heft."
  :amos      => "A fresh start, if you would."
  :sal       => "Crumble's going on the pub menu."
  :finch     => "One eye, plenty behind it. The old way."
  :priya     => "Small and tidy, like a parcel."
  :novak     => "There are nine of us at the mill."
  :hale      => "I intend to win the show."
  :ines      => "It has to fit in the boat."
  :moss      => "Nothing old near my hives, please."
  :tanaka    => "For the bed on platform one."
  :gwen      => "It's windy up here. Send your best."
}

pub table occasion(neighbor: Neighbor) -> Str {
  :okafor    => "I do miss your gran's pie."
  :wren      => "My oven's broken, and Mum's coming."
  :lindqvist => "I prescribe myself a pie."
  :pym       => "We need a prize for sports day."
  :bram      => "Forging is hungry work."
  :amos      => "The bishop is coming to tea."
  :sal       => "The darts team won, for once."
  :finch     => "I'll be ninety on Tuesday."
  :priya     => "It's been all bills this week."
  :novak     => "I'll bring the flour if you'll bake."
  :hale      => "Purely to study the opposition."
  :ines      => "We're rowing up to the weir for lunch."
  :moss      => "I want to try one with honey."
  :tanaka    => "The 4:12 is late, and so is my tea."
  :gwen      => "The shearers need feeding."
}
