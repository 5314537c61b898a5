// Undo and redo, and which presses of J and K count as one move.
import random
import system { FakeDisk }
import ./keys { down, escape, home, left, right, to_address }
import ./samples
import ./testers { Tester, screen_after }

with Fs, Disk, FileInfo, FileControl = FakeDisk.new()

test "a new move discards what was undone" {
  expect screen_after(to_address + left + "u" + down + left + "y").contains("nothing to redo")
}

test "J and K slide a field within its group, as one move" {
  var tester = Tester()
  tester.press("KJJJK")
  expect tester.app.draft.moves.map(move => move.describe()) == ["Put name before email"]
  expect tester.app.selected_row == 2 and tester.selected_path() == "name"
  tester.press("J".repeat(10))
  expect tester.app.draft.moves.map(move => move.describe()) == ["Put name last"]
}

test "a slide that's been written is a move of its own, so undoing the next one keeps it" {
  start = samples.parse(`{"a":1,"b":2,"c":3}`)
  var tester = Tester(start)
  tester.press("Jw")
  if each(false, true) {
    tester = Tester.carrying_on(start)
    tester.press(down)
  }

  tester.press("Ju")
  expect tester.app.rows.map(row => row.name) == ["b", "a", "c"]
  expect not tester.app.has_unwritten_moves()
}

test "slides of two fields are two moves, and a slide discards what was undone" {
  var tester = Tester(samples.parse(`{"a":1,"b":2,"c":3}`))
  tester.press("J" + down + "K")
  expect tester.app.rows.map(row => row.name) == ["b", "c", "a"]
  tester.press("u")
  expect tester.app.rows.map(row => row.name) == ["b", "a", "c"]
  expect tester.press(home + "Jy").contains("nothing to redo")
}

test "whatever came before, one undo gives back what was there before the last move" (seed: u64) {
  var rng = random.new(seed)
  start = samples.parse(`{"a":1,"b":[{"c":2,"d":3}],"e":4}`)
  var tester = Tester(start)
  slides = ["J", "K", "JJ", "KJJ"]
  others = ["l", "x", left, right + "\r", "gf\r" + escape, "u", "y", "w", "n", down, home]
  var is_after_slide = false
  for _ in 0..12 {
    if rng.below(8) == 0 {
      tester.press("w")
      (tester, is_after_slide) = (Tester.carrying_on(start), false)
    }

    // A run of slides is one move, so it's always followed by some other key.
    is_slide = not is_after_slide and rng.below(3) > 0
    keys = if is_slide { slides[rng.below(slides.size)] } else { others[rng.below(others.size)] }
    before = copy tester.app.draft
    tester.press(keys)
    is_after_slide = is_slide
    if keys == "u" or tester.app.draft.moves == before.moves { continue }

    var undone = copy tester.app
    undone.undo()
    expect undone.draft.moves == before.moves and undone.draft.fields == before.fields
  }
}
