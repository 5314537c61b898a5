// The panel that shows the outline.
import extra/term_ui as ui
import extra/tui { Run }
import ./app { App }
import ./outline { Row }
import ./styles

// The outline widens to fit its rows, with this margin for its border and a scroll bar.
const min_outline_columns = 40
const outline_margin = 3

pub fn width(rows: [Row], screen_columns: Size) -> Size {
  most = screen_columns / 2
  if most <= min_outline_columns { return min_outline_columns }
  widest = rows.map(row => tui.display_width("{title_of(row)} {row.summary()}")).max() else 0
  (widest + outline_margin).clamp(min_outline_columns, most)
}

pub fn show(edit app: App) {
  ui.panel("Layout", height: :fill, () => {
    row = ui.list("outline", app.rows.size, app.selected_row, at => {
      ui.with_size(height: :fixed(1), (columns, _) => outline_row(app.rows[at], columns))
    })

    app.select_row(row)
  })
}

fn title_of(row: Row) -> Text { (row.indented_name() + row.marks()).pad_end(18) }

// A row that's too wide loses its summary first, and then the end of its name, but not its marks.
fn outline_row(row: Row, columns: Size) {
  name = row.indented_name()
  marks = row.marks()
  room = max(columns - marks.size, 0)

  // If the name only just fits, the summary's ellipsis would take the place of the last mark.
  if tui.display_width(name) >= room { return ui.label(tui.truncate(name, room) + marks) }
  ui.styled_text(
    [Run { text: title_of(row) }, Run { text: " {row.summary()}", style: styles.muted }],
    wraps: false,
  )
}
