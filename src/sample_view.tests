// The samples' panels and marks. The account below them is tested in accounts.tests.
import system { FakeDisk }
import ./helpers { with_branches }
import ./keys { down, home, left, page_down, page_up, to_address }
import ./samples
import ./testers { Tester, screen_after }

with Fs, Disk, FileInfo, FileControl = FakeDisk.new()

test "n and p step through the samples, and go around" {
  expect screen_after("n").contains("Kolm Kringlit")
  expect screen_after("p").contains("Sample 8 of 8")
}

test "every sample whose branches disagree is marked, and Tab goes from one to the next" {
  var tester = Tester()
  screen = tester.press(to_address + left)
  expect screen.contains("✓1 ✗2 ✓3 ✓4 ✓5 ✗6 ✗7 ✓8")
  expect screen.contains("Jahu 7") and screen.contains("Kringli 2") and screen.contains("Liiva 1")
  expect tester.press("\t").contains("[2] missing")
  expect tester.press("\t").contains("Sample 7 of 8")
    and tester.press("\t").contains("Sample 2 of 8")
  expect tester.press("u\t").contains("Every sample converts back exactly.")
}

test "an exact sample, a lossy one and one that's held back each have their own mark" {
  var tester = Tester(samples.parse(`[{"x":[1]}, {"x":[1,1]}, {"x":[1,2]}]`))
  expect tester.press("l").contains("✓1 ≠2 ✗3")
}

test "a wide screen shows both forms of a sample, and v switches between them on a narrow one" {
  var wide = Tester(size: (130, 40))
  screen = wide.press("")
  expect screen.contains("1 of 8, original") and screen.contains("1 of 8, converted")
  expect not screen_after("").contains("original") and screen_after("v").contains("original")
}

test "the sample scrolls to the selected field, and by the page" {
  var tester = Tester(size: (80, 18))
  expect not tester.press("").contains("Saha tee") and tester.press(to_address).contains("Saha tee")
  expect tester.press(home).contains("Põhjala")
  expect tester.press(page_down).contains("Saha tee") and tester.app.selected_row == 0
}

test "a page down starts where the last page ended, even above a long account" {
  var tester = Tester(with_branches(List.filled_by(30, at => `{"city":` + "{at}}")))
  expect tester.press(down + left).contains("city: 2")
  expect tester.press(page_down).contains("  [4]:")
}

test "paging either way shows every line of a sample, on any screen and above any account" {
  count = each(3, 12, 25)
  branches = with_branches(List.filled_by(count, at => `{"city":` + "{at}}"))
  var tester = Tester(branches, (each(80, 130), each(20, 24, 25, 40)))
  var screen = tester.press(each("", down + left, down + "x") + "v")
  for key in [page_down, page_up] {
    var seen = copy screen
    loop {
      next = tester.press(key)
      if next == screen { break }
      seen.add(next)
      screen = next
    }

    for at in 0..count {
      expect seen.contains("  [{at + 1}]:") and seen.contains("city: {at} ")
    }
  }
}
