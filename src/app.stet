// The state of the interface, and what the analyst can do to it. This module knows nothing about
// the screen.
import ./value { Group }

pub type App { pub readonly samples: List<Group>, pub readonly shown_sample: Size = 0 }

pub fn App.new(take samples: List<Group>) -> App { App { samples } }

// Steps through the samples, and goes around at either end.
pub fn App.step_sample(edit self, step: Int) {
  @shown_sample = (@shown_sample + step).floor_mod(@samples.size)
}
