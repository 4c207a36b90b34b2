// The steps that README.md gives a newcomer.
import test_tabs { BrowserTab, becomes_true, css, wait }
import ../rules/fitting { Fitting }
import ../rules/moss
import ./helpers { choose, desktop, drag, open_on, point_at, saved_in, shelf_in, tally_in }

with test_tabs

fn leverage_in(tab: BrowserTab) -> Int {
  tab.texts(css(".balance span"))[0].cut(' ').0.to_int() else panic("the gauge has no number")
}

test "the first few minutes go as README.md says" {
  set_time_limit(8m)
  tab = open_on(desktop)
  expect shelf_in(tab) == "Cascade*"
  choose(tab, "Add Bare wall")
  spout = Fitting { kind: :spout, x: 89, notch: 4 }
  expect saved_in(tab).fittings == [spout]

  wait(2s)
  tab.click("Add a tube")
  wait(3s)
  expect 0 < leverage_in(tab) < 140 and tab.has_text(css(".balance"), "of 140")
  expect becomes_true(2s, () => leverage_in(tab) > 140)
  expect becomes_true(3s, () => leverage_in(tab) < 20)
  tab.click("Weight 5")
  expect tab.has_text(css(".balance"), "of 210")

  drag(tab, (80.0, 44.0), (40.0, 44.0))
  tab.press("backspace")
  expect saved_in(tab).fittings == [spout]
  tab.press("p")

  // A leaf in the stream keeps more of it in the air.
  wait(2s)
  falling = tally_in(tab)[1]
  point_at(tab, 89.0, 60.0)
  tab.pointer_down()
  wait(3s)
  expect tally_in(tab)[1] > falling
  tab.pointer_up()

  tab.reload()
  expect shelf_in(tab) == "Cascade, Bare wall*" and saved_in(tab).moss() != moss.bare()
  expect saved_in(tab).fittings == [spout, Fitting { kind: :tube, x: 40, y: 44, notch: 5 }]
}
