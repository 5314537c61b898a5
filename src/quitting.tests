// No key ends the program with moves unwritten, unless the analyst says so. Quitting after a failed
// write is in output.tests, and the exit statuses are in main.tests.
import io
import system { FakeDisk }
import extra/tui { Event, Key, Mods }
import ./keys { ctrl_c, escape, right }
import ./samples
import ./testers { Tester }
import ./written

with Fs, Disk, FileInfo, FileControl = FakeDisk.new()

// `offered` picks one of the events that the screen listens for, so it reaches every dialog.
type Input = offered(u8) | stroke(Key, Mods)

// Nothing but the discard key may end the program, unless the folder has the moves.
fn Tester.expect_moves_are_kept(edit self, event: Event) {
  is_discard = @render().contains("aren't written") and event is :key(:char('d'), :plain)
  @session.send_event(event)
  _ = @render()
  expect not @session.has_quit() or is_discard or written.saved_moves() == @app.draft.moves
}

test "quitting asks first if there are moves that aren't written" {
  var tester = Tester()
  expect tester.press("l" + each("q", ctrl_c)).contains("aren't written")
    and not tester.session.has_quit()
  tester.press(escape)
  expect tester.press("w").contains("Written to reshaped. Lossless on 8 samples.")
  tester.press("q")
  expect tester.session.has_quit()
}

test "Ctrl-C drops a half-typed name and asks, and going back keeps undo and redo" {
  var tester = Tester()
  expect tester.press("lxu" + "rabc" + ctrl_c).contains("aren't written")
  screen = tester.press(escape)
  expect screen.contains("│name[] ") and screen.contains(" 1 move") and not screen.contains("abc")
  expect tester.press("y").contains(" 2 moves") and tester.press("uu").contains(" 0 moves")
}

test "no key but d at the question ends the program with moves that the folder lacks" (
  inputs: List<Input>,
  last_mods: Mods,
) {
  var tester = Tester()
  tester.press("l")
  interrupt = Input.stroke(:char('c'), :ctrl)
  for input in inputs.first_items(12) + [:stroke(:char('c'), last_mods), interrupt, interrupt] {
    events = tester.session.active_events()
    tester.expect_moves_are_kept(match input {
      :offered(choice) => events[choice % events.size]
      :stroke(key, mods) => :key(key, mods)
    })

    if tester.session.has_quit() { return }
  }
}

test "whatever is open, no letter with any modifiers loses moves, however often it's pressed" {
  set_time_limit(120s)
  opening = each("", "q", "r", "m", right)
  mods = each(Mods.all)
  for letter in "abcdefghijklmnopqrstuvwxyzCD".chars {
    var tester = Tester(samples.parse(`{"x":1,"a":{},"b":{}}`))
    tester.press("l" + opening)
    for _ in 0..3 {
      if not tester.session.has_quit() { tester.expect_moves_are_kept(:key(:char(letter), mods)) }
    }

    io.remove_tree(written.folder)
  }
}
