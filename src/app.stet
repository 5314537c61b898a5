// The state of the interface, and what the analyst can do to it. This module knows nothing about
// the screen.
import ./draft { Draft }
import ./outline { Row }
import ./value { Group }

pub type App {
  pub readonly draft: Frozen<Draft>,  // It's shared, because each event copies the App.
  pub readonly rows: List<Row>,
  pub readonly selected_row: Size = 0,
  pub readonly shown_sample: Size = 0,
}

pub fn App.new(take samples: List<Group>) -> App {
  start = Draft.new(samples)
  App { rows: outline.rows(start.fields, start.converted()), draft: Frozen.of(start) }
}

// This is none only if the layout has no fields.
pub fn App.row(self) -> read Row? { @rows.get(@selected_row) }

pub fn App.select_row(edit self, row: Size) { @selected_row = row }

// Steps through the samples, and goes around at either end.
pub fn App.step_sample(edit self, step: Int) {
  @shown_sample = (@shown_sample + step).floor_mod(@draft.samples.size)
}
