// Why an action can't be done, and what the player is told.
import ./quarrels { Quarrel }

// A refused action changes nothing and takes no time.
pub type Refusal =
  | no_roof
  | not_home
  | already_asleep
  | too_late
  | no_candle_here
  | no_spare_candle
  | no_lent_candle
  | no_candle_in_pocket
  | needs_no_candle
  | no_plank_here
  | no_spare_plank
  | no_laid_plank
  | spare_has_no_side
  | no_plank_that_way
  | no_plank_on_shoulder
  | shoulder_full
  | no_alley
  | which_way
  | no_feud
  | no_feud_about(Quarrel)
  | other_feud(not_about: Quarrel)
  | truth_unknown
  | nobody_to_promise
  | gone_indoors
  | nothing_to_own_up_to
  | not_asked
  | already_kept
  | never_called

pub table excuse(refusal: Refusal) -> Text {
  :no_roof              => "There's no roof that way, only a long way down."
  :not_home             => "It has to come from Milo. GO HOME first, or TALK to whoever is here."
  :already_asleep       => "He's asleep. Don't you dare."
  :too_late             => "There's nobody left on the roofs to call to."
  :no_candle_here       => "There's no candle here."
  :no_spare_candle      => "There's no spare candle here."
  :no_lent_candle       => "You haven't lent a candle here."
  :no_candle_in_pocket  => "You have no candle. You could find another, or TAKE back one that you lent."
  :needs_no_candle      => "Nobody here needs a candle."
  :no_plank_here        => "There's no plank here that you could shift."
  :no_spare_plank       => "There's no spare plank here."
  :no_laid_plank        => "You haven't laid a plank here."
  :spare_has_no_side    => "The spare plank isn't over there, but at your feet. Just TAKE PLANK."
  :no_plank_that_way    => "You haven't laid a plank on that side."
  :no_plank_on_shoulder => "You'd have to find a plank first."
  :shoulder_full        => "One plank is all that you can carry."
  :no_alley             => "There's no alley there that needs a plank."
  :which_way            => "Which side? Add a direction, as in LAY PLANK NORTH or TAKE PLANK EAST."
  :no_feud              => "There's no feud here with both sides up to hear you."
  :no_feud_about(topic) => "There's no feud about the {topic.name} here with both sides up to hear you."
  :other_feud(topic)    => "Their feud isn't about the {topic.name}. TALK, and you'll hear what it's about."
  :truth_unknown        => "Good will won't do it. TALK, find out who saw what happened, and TALK to them."
  :nobody_to_promise    => "Nobody changes a word at home. GO to a neighbor who does."
  :gone_indoors         => "The lights are on here, so there's nobody on the roof to promise."
  :nothing_to_own_up_to => "They've had nothing to own up to yet. ASK once they've changed a message, and then they'll promise."
  :not_asked            => "They won't promise until they've owned up to a change. ASK first."
  :already_kept         => "They're already keeping that word."
  :never_called         => "Nobody has called that word tonight."
}
