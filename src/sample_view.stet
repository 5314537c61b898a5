// The panels that show the samples.
import extra/term_ui as ui
import extra/tui { Run, Style }
import ./app { App }
import ./excerpt
import ./explain
import ./layout { Field }
import ./listing { Line }
import ./round_trip { Outcome }
import ./styles
import ./value { Group }

// A panel needs about this many columns to show a sample.
const panel_columns = 38
const page_lines = 8

// The columns that a sample takes in the strip, apart from its number.
const strip_padding = 2

// The most rows that "There and back" takes, and how many of those are its border and the strip.
const outcome_rows = 13
const outcome_frame_rows = 3

const offer_of_more = "There's more. Press e to read it all."

pub fn show(app: App) {
  ui.with_size((columns, rows) => {
    has_room = columns >= 2 * panel_columns
    converted = app.draft.outcomes[app.shown_sample].converted()
    title = "Sample {app.shown_sample + 1} of {app.draft.samples.size}"
    ui.row(height: :fill, () => {
      if has_room or app.shows_original or converted is none {
        sample = app.draft.samples[app.shown_sample]
        message_panel(
          "original",
          "{title}, original",
          sample,
          app.draft.original_fields,
          app.row()?.origin,
        )
      }

      if converted is some(sample) and (has_room or not app.shows_original) {
        message_panel(
          "converted",
          "{title}, converted",
          sample,
          app.draft.fields,
          app.row()?.names(),
        )
      }
    })

    outcome_panel(app, columns, rows)
  })
}

// A page is never more than the panel shows, so no line is skipped.
pub fn scroll_pages(pages: Int) {
  for name in ["original", "converted"] {
    (first, end) = ui.visible_items(name)
    ui.scroll_by(name, pages * min(page_lines, end - first))
  }
}

// `selection` has the names that lead to the field to highlight.
fn message_panel(name: Str, title: Str, sample: Group, fields: [Field], selection: List<Text>?) {
  lines = listing.lines(sample, fields)
  ui.panel(title, width: :fill, height: :fill, () => {
    ui.scroll_list(name, lines.size, takes_focus: false, at => {
      message_line(lines[at], lines[at].names == selection)
    })

    if lines.find_where(line => line.names == selection) is some(at) { follow(name, title, at) }
  })
}

// Brings the selected field into view when it changes, and otherwise leaves the scrolling alone.
fn follow(name: Str, title: Str, line: Size) {
  if not ui.after("follow {title} {line}", 0s) { return }
  (first, end) = ui.visible_items(name)
  if line < first or line >= end - 2 { ui.scroll_to(name, max(line - 2, 0)) }
}

fn message_line(line: Line, is_selected: Bool) {
  style = if is_selected { styles.selected } else { Style { dim: line.content is :missing } }
  content = match line.content {
    :missing => Run { text: " missing", style: Style { dim: true, italic: true } }
    :heading => Run { text: "" }
    :value(json) => Run { text: " {json}", style: Style { bold: is_selected } }
  }

  ui.styled_text([Run { text: "{line.title}:", style }, content], wraps: false)
}

fn outcome_panel(app: App, columns: Size, rows: Size) {
  account = app.account()
  summary_style = style_of(app.draft.outcomes[app.shown_sample])
  width = max(columns - 2, 0)
  room = max(min(rows, outcome_rows) - outcome_frame_rows, 0)
  whole_lines = account.lines()
  lines = whole_lines.map(line => excerpt.start_of(line, width, room))
  ui.panel("There and back", height: :at_most(outcome_rows), () => {
    ui.styled_text(strip(app, width), wraps: false)
    if excerpt.fits(lines, width, room) {
      ui.text(account.summary, style: summary_style)
      for detail in account.details { ui.text(detail) }
      return
    }

    excerpt_rows = max(room - excerpt.height(offer_of_more, width), 0)
    for at, share in excerpt.share_rows(lines, account.essential_lines(), width, excerpt_rows) {
      if share == 0 { continue }
      style = if at == 0 { summary_style } else { Style {} }
      ui.column(height: :fixed(share), () => ui.text(lines[at], style))
    }

    ui.text(offer_of_more, style: styles.key)
  })
}

// Returns a mark for each sample, on the page of them that has the shown one.
fn strip(app: App, columns: Size) -> List<Run> {
  count = app.draft.samples.size
  page_size = max(columns / ("{count}".size + strip_padding), 1)
  first = app.shown_sample / page_size * page_size
  var runs = List<Run>()
  for at in first..min(first + page_size, count) {
    outcome = app.draft.outcomes[at]
    style = Style { ..style_of(outcome), reverse: at == app.shown_sample }
    runs.push(Run { text: "{explain.mark(outcome)}{at + 1}", style })
    runs.push(Run { text: " " })
  }

  runs
}

fn style_of(outcome: Outcome) -> Style {
  match outcome {
    :exact(_) => styles.good
    :lossy(_, _) => styles.lossy
    :held_back(_) => styles.bad
  }
}
