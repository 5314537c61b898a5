// The panels that show the samples.
import extra/term_ui as ui
import extra/tui { Run, Style }
import ./app { App }
import ./layout { Field }
import ./listing { Line }
import ./styles
import ./value { Group }

pub fn show(app: App) {
  number = "Sample {app.shown_sample + 1} of {app.draft.samples.size}"
  if app.draft.outcomes[app.shown_sample].converted() is some(sample) {
    message_panel("{number}, converted", sample, app.draft.fields, app.row()?.names())
  } else {
    message_panel(
      "{number}, held back as it was",
      app.draft.samples[app.shown_sample],
      app.draft.original_fields,
      none,
    )
  }
}

// `selection` has the names that lead to the field to highlight.
fn message_panel(title: Str, sample: Group, fields: [Field], selection: List<Text>?) {
  lines = listing.lines(sample, fields)
  ui.panel(title, width: :fill, height: :fill, () => {
    ui.scroll_list("sample", lines.size, takes_focus: false, at => {
      message_line(lines[at], lines[at].names == selection)
    })
  })
}

fn message_line(line: Line, is_selected: Bool) {
  style = if is_selected { styles.selected } else { Style { dim: line.content is :missing } }
  content = match line.content {
    :missing => Run { text: " missing", style: Style { dim: true, italic: true } }
    :heading => Run { text: "" }
    :value(json) => Run { text: " {json}", style: Style { bold: is_selected } }
  }

  ui.styled_text([Run { text: "{line.title}:", style }, content], wraps: false)
}
