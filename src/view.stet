// What the screen shows, and what each key does.
import unicode
import extra/term_ui as ui
import extra/tui { Event, Key, Run, Style }
import ./app { App, Naming }
import ./forecasts
import ./offers { Kind, Offer }
import ./outline_view
import ./output
import ./sample_view
import ./styles

// Few fields have more kinds of move than this, so the panel seldom changes its height.
const min_offer_rows = 6
const border_rows = 2

const help: Str = embed "help.txt"

// The dialog of groups widens to fit their titles, with this margin for its border and a forecast.
const min_choice_columns = 50
const choice_margin = 22

pub table key_for(kind: Kind) -> (Key, Str) {
  :lift       => (:left, "←")
  :collect    => (:char('c'), "c")
  :sink       => (:right, "→")
  :deal       => (:char('d'), "d")
  :bundle     => (:char('b'), "b")
  :flatten    => (:char('f'), "f")
  :repetition => (:char('l'), "l")
  :delete     => (:char('x'), "x")
}

// `folder` is where the mapping and the converted samples are written.
pub fn show(edit app: App, folder: Path) {
  ui.intercept_keys(event => {
    app.notice.clear()
    if event is not :key(:char('K' | 'J'), _) { app.end_slide() }
    take_interrupt(edit app, event) or (app.mode is :outline and take_from_list(edit app, event))
  })

  header(app)
  ui.with_size((columns, _) => ui.row(height: :fill, () => {
    ui.column(width: :fixed(outline_view.width(app.rows, columns)), () => {
      outline_view.show(edit app)
      offers_panel(app)
    })

    sample_view.show(app)
  }))

  footer(app)

  match copy app.mode {
    :outline => outline_keys(edit app, folder)
    :choosing(kind) => choice_dialog(edit app, kind)
    :naming(naming) => name_dialog(edit app, naming)
    :reading(title, lines) => page_dialog(edit app, title, lines.value)
    :confirming_quit => quit_dialog(edit app, folder)
  }
}

// Ctrl-C ends the program unless it's taken, and a shortcut wouldn't get it while a dialog is open.
// Returns whether this was a Ctrl-C that has to ask first. That includes one at the question, which
// may have been typed before the question was drawn.
fn take_interrupt(edit app: App, event: Event) -> Bool {
  must_ask = event is :key(:char('c'), :ctrl) and app.has_unwritten_moves()
  if must_ask { app.mode = :confirming_quit }
  must_ask
}

// Handles the keys that the outline's list would otherwise take, and returns whether this was one.
fn take_from_list(edit app: App, event: Event) -> Bool {
  match event {
    :key(:tab, :plain) => app.show_next_harmed()
    :key(:page_up, :plain) => sample_view.scroll_pages(-1)
    :key(:page_down, :plain) => sample_view.scroll_pages(1)
    else => return false
  }

  true
}

fn outline_keys(edit app: App, folder: Path) {
  for kind in Kind.all {
    if ui.is_pressed(key_for(kind).0) { app.request(kind) }
  }

  if ui.is_pressed(:char('?'), help: "help") {
    app.mode = :reading("Help", Frozen.of(help.lines().map(line => Text(line))))
  }

  if ui.is_pressed(:char('e')) {
    title = "Sample {app.shown_sample + 1}, there and back (↑ ↓ PgUp PgDn scroll)"
    app.mode = :reading(title, Frozen.of(app.account().lines()))
  }

  if ui.is_pressed(:char('g'), help: "group") { app.ask_name(:new_group) }
  if ui.is_pressed(:char('r'), help: "rename") { app.ask_name(:field) }
  if ui.is_pressed(:char('K')) { app.reorder(-1) }
  if ui.is_pressed(:char('J')) { app.reorder(1) }
  if ui.is_pressed(:char('u'), help: "undo") { app.undo() }
  if ui.is_pressed(:char('y')) { app.redo() }
  if ui.is_pressed(:char('n'), help: "sample") { app.step_sample(1) }
  if ui.is_pressed(:char('p')) { app.step_sample(-1) }
  if ui.is_pressed(:char('v')) { app.shows_original = not app.shows_original }
  if ui.is_pressed(:char('m'), help: "mapping") { app.show_mapping() }
  if ui.is_pressed(:char('w'), help: "write") { _ = write(edit app, folder) }
  if ui.is_pressed(:char('q'), help: "quit") {
    if app.has_unwritten_moves() { app.mode = :confirming_quit } else { ui.quit() }
  }
}

// Returns whether all of the files were written.
fn write(edit app: App, folder: Path) -> Bool {
  output.write(folder, app.draft.value, app.possibly_saved) catch e {
    app.mark_write_failed()
    app.notice = "Not written: {e}"
    return false
  }

  app.mark_written()
  app.notice = "Written to {folder.display()}. {app.draft.verdict()}."
  true
}

fn header(app: App) {
  (mark, style) = if app.draft.is_lossless() { ("✓", styles.good) } else { ("✗", styles.bad) }
  ui.row(gap: 1, () => {
    ui.label(" {mark} {app.draft.verdict()}", style: Style { ..style, bold: true }, width: :fill)
    ui.label("{app.draft.moves.size.with_noun("move", "moves")} ", style: styles.muted)
  })
}

fn footer(app: App) {
  if app.notice.is_empty() { return ui.key_help() }
  ui.text(app.notice, style: Style { bold: true })
}

// Shows what each key would do to the samples, before it's pressed.
fn offers_panel(app: App) {
  current = app.draft.value
  warning = forecasts.held_back_warning(current)
  kinds = Kind.all.count(kind => app.offers.any(offer => offer.kind == kind))
  height = max(kinds, min_offer_rows) + border_rows + if warning is none { 0 } else { 1 }
  ui.panel("If you move {app.row()?.label else "a field"}", height: :fixed(height), () => {
    if warning is some(text) { ui.label(text, style: styles.lossy) }
    for kind in Kind.all {
      key = key_for(kind).1
      match app.offers_of(kind) {
        [] => {}
        [only] => offer_row(key, only.title, forecasts.label(current, only))
        several => offer_row(key, "{kind.verb} into…", forecasts.label_of_several(current, several))
      }
    }
  })
}

fn offer_row(key: Str, title: Str, result: Run) {
  ui.row(gap: 1, () => {
    ui.label(key, style: styles.key)
    ui.label(title, width: :fill)
    ui.label(result.text, style: result.style)
  })
}

fn choice_dialog(edit app: App, kind: Kind) {
  choices = app.offers_of(kind)
  labels = choices.map(choice => forecasts.label(app.draft.value, choice))
  warning = forecasts.held_back_warning(app.draft.value)
  ui.dialog("choice", "Into which group?", width: :fixed(choice_width(choices)), () => {
    if warning is some(text) { ui.label(text, style: styles.lossy) }
    app.choice = ui.list(
      "groups",
      choices.size,
      app.choice,
      height: :fixed(min(choices.size, 12)),
      at => { offer_row("", choices[at].title, labels[at]) },
    )
    if ui.is_pressed(:enter, help: "move") or ui.is_pressed(key_for(kind).0) {
      app.accept(choices[app.choice])
    }

    if ui.is_pressed(:escape, help: "cancel") { app.mode = :outline }
    ui.key_help()
  })
}

// The outline needs `tui.display_width`, since it cuts names at an exact column. This measure is
// the same, except that it leaves out the ? that's drawn for a control character. So changing to
// that one would widen the dialog for a name that has any.
fn choice_width(choices: [Offer]) -> Size {
  widest = choices.map(choice => unicode.display_width(choice.title)).max() else 0
  max(widest + choice_margin, min_choice_columns)
}

fn name_dialog(edit app: App, naming: Naming) {
  path = app.row()?.path else ""
  title = match naming {
    :field => "A new name for {path}"
    :new_group => "A name for the new group around {path}"
    :bundles => "A name for the new list of bundles by {path}"
  }

  ui.dialog("name", title, () => {
    if ui.text_input("name", edit app.typed_name) { app.accept_name(naming) }
    if not app.notice.is_empty() { ui.text(app.notice, style: styles.bad) }
    if ui.is_pressed(:escape, help: "cancel") { app.mode = :outline }
    ui.key_help()
  })
}

fn page_dialog(edit app: App, title: Str, lines: [Text]) {
  ui.dialog("page", title, width: :percent(100), height: :percent(100), () => {
    ui.scroll_list("lines", lines.size, at => ui.text(lines[at]))
    if ui.is_pressed(:escape, help: "back") or ui.is_pressed(:char('q')) { app.mode = :outline }
    ui.key_help()
  })
}

fn quit_dialog(edit app: App, folder: Path) {
  ui.dialog("quit", "Your latest moves aren't written", width: :fixed(60), () => {
    if ui.is_pressed(:char('w'), help: "write and quit") and write(edit app, folder) { ui.quit() }
    if ui.is_pressed(:char('d'), help: "discard them") { ui.quit() }
    if ui.is_pressed(:escape, help: "go back") { app.mode = :outline }
    if not app.notice.is_empty() { ui.text(app.notice, style: styles.bad) }
    ui.key_help()
  })
}
