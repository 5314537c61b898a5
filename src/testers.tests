// Runs the view with no terminal, for the tests that press keys and read the screen.
import extra/term_ui as ui
import extra/tui
import ./app { App }
import ./draft { Draft }
import ./keys { down, escape }
import ./samples
import ./screens { page_rows, unspaced }
import ./startup
import ./value { Group }
import ./view
import ./written

pub data Tester { app: App, session: ui.Session, folder: Path = written.folder }

// A fresh start, whatever the folder has.
pub fn Tester.new(
  take start: List<Group> = samples.built_in(),
  size: (Int, Int) = (80, 24),
) -> Tester {
  Tester { app: App.new(Draft.new(start)), session: ui.Session.new(size) }
}

// A run that starts as main does, with the moves that the folder has.
pub fn Tester.carrying_on(take start: List<Group>) -> Tester {
  Tester { app: startup.app_for(start, written.folder), session: ui.Session.new((80, 24)) }
}

// Returns the text on the screen after these keys are typed.
pub fn Tester.press(edit self, keys: Str) -> ignorable Text {
  @session.send_keys(keys)
  _ = @render()
  @session.advance(1s)
  @render()
}

pub fn Tester.frame(edit self) -> tui.Frame {
  @session.render((edit provider) => with ui.View = edit provider { view.show(edit @app, @folder) })
}

pub fn Tester.render(edit self) -> Text { @frame().text() }

pub fn Tester.selected_path(self) -> Text { @app.row()?.path else "" }

pub fn screen_after(keys: Str) -> Text {
  var tester = Tester()
  tester.press(keys)
}

// Scrolls the open page to its end, a row at a time, and returns all that it showed, unspaced.
pub fn Tester.read_page(edit self) -> Text {
  var rows = page_rows(@render())
  var text = rows.join("")
  loop {
    @session.send_keys(down)
    next = page_rows(@render())
    if next == rows { return text }
    text.add(next[next.size - 1])
    rows = next
  }
}

// The only sample has this account under e and m, and in both mapping files.
pub fn Tester.expect_account(edit self, lines: [Str]) {
  whole = unspaced(lines.join(""))
  @press("e")
  expect @read_page() == whole
  @press(escape)
  @press("m")
  expect @read_page().ends_with("Sample1.{whole}")
  @press(escape)
  @press("w")
  expect written.text("mapping.txt").ends_with("Sample 1. {lines.join("\n    ")}\n")
  expect written.decoded_mapping().harmed_samples
      .map(harm => ([harm.reason] + harm.details).join("\n"))
    == [lines.join("\n")]
}

// Returns each forecast on the screen that's green.
pub fn Tester.green_forecasts(edit self) -> List<Text> {
  @frame()
    .runs()
    .flat_map(row => row.filter(run => run.style.color == :green).map(run => run.text))
    .filter(text => ["lossless", "harm", "safe"].any(word => text.contains(word)))
}
