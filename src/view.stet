// What the screen shows, and what each key does.
import extra/term_ui as ui
import extra/tui { Run, Style }
import ./app { App }
import ./listing { Line }
import ./outline { Row }

const muted = Style { dim: true }
const selected = Style { color: :cyan, bold: true }

pub fn show(edit app: App) {
  ui.row(height: :fill, () => {
    outline_panel(edit app)
    sample_panel(app)
  })

  if ui.is_pressed(:char('n'), help: "next sample") { app.step_sample(1) }
  if ui.is_pressed(:char('p'), help: "previous") { app.step_sample(-1) }
  if ui.is_pressed(:char('q'), help: "quit") { ui.quit() }
  ui.key_help()
}

fn outline_panel(edit app: App) {
  ui.panel("Layout", width: :fill, () => {
    row = ui.list("outline", app.rows.size, app.selected_row, at => outline_row(app.rows[at]))
    app.select_row(row)
  })
}

fn outline_row(row: Row) {
  mark = if row.is_optional() { "?" } else { "" }
  title = "{"  ".repeat(row.within.size)}{row.label}{mark}".pad_end(18)
  ui.styled_text(
    [Run { text: title }, Run { text: " {row.summary()}", style: muted }],
    wraps: false,
  )
}

fn sample_panel(app: App) {
  ui.panel("Sample {app.shown_sample + 1} of {app.draft.samples.size}", width: :fill, () => {
    lines = listing.lines(app.draft.samples[app.shown_sample], app.draft.fields)
    names = app.row()?.names() else []
    ui.scroll_list("sample", lines.size, takes_focus: false, at => {
      sample_line(lines[at], lines[at].names == names)
    })
  })
}

fn sample_line(line: Line, is_selected: Bool) {
  style = if is_selected { selected } else { Style { dim: line.content is :missing } }
  content = match line.content {
    :missing => Run { text: " missing", style: Style { dim: true, italic: true } }
    :heading => Run { text: "" }
    :value(json) => Run { text: " {json}", style: Style { bold: is_selected } }
  }

  ui.styled_text([Run { text: "{line.title}:", style }, content], wraps: false)
}
