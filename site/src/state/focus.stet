// While Poured shows, the focus goes back to it after each use of the guide, so that Enter finishes
// a pour. At other times, `autofocus` gives it to each main button as that appears.
import ./stove

pub const poured = "poured"
pub const pause = "pause"

pub type Used = poured_or_pattern | sound_or_stop

// While paused it goes to Resume, unless the cook has just reached for Poured.
pub fn give_back(used: Used) {
  if not stove.offers_poured { return }
  Window.focus(if stove.is_paused and used == :sound_or_stop { pause } else { poured })
}
