// What the screen shows, and what each key does.
import extra/term_ui as ui
import ./app { App }
import ./value { Value }

pub fn show(edit app: App) {
  ui.panel("Sample {app.shown_sample + 1} of {app.samples.size}", height: :fill, () => {
    ui.text(Value.group(app.samples[app.shown_sample]).json())
  })

  if ui.is_pressed(:char('n'), help: "next sample") { app.step_sample(1) }
  if ui.is_pressed(:char('p'), help: "previous") { app.step_sample(-1) }
  if ui.is_pressed(:char('q'), help: "quit") { ui.quit() }
  ui.key_help()
}
