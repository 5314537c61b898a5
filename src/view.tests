// A Session runs the view with no terminal.
import ./samples

// Returns the text on the screen after these keys are typed.
fn screen_after(keys: Str) -> Text {
  var app = App.new(samples.built_in()), session = ui.Session.new((80, 24))
  session.send_keys(keys)
  frame = session.render((edit provider) => with ui.View = edit provider { show(edit app) })
  frame.text()
}

test "n and p step through the samples, and go around" {
  expect screen_after("n").contains("Kolm Kringlit")
  expect screen_after("p").contains("Sample 8 of 8")
}

test "the outline marks what's optional and what repeats, beside the sample" {
  screen = screen_after("nn")
  expect screen.contains("branches[]?        7/8 list []")
  expect screen.contains("vat_number: missing") and screen.contains("branches: []")
}
