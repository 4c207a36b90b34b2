// The buttons and the figures.
import test_tabs { css, wait }
import ../display { Display }
import ../keepsake { Keepsake }
import ../rules/layouts
import ./helpers { Device, PretendGpu, click_at, open_on, saved_in, simulator, tally_in }
import ./pixels { color_of, let_run, open_drawn }

with test_tabs

test "the tally accounts for every drop, and the gauge reads the selected tube" {
  set_time_limit(8m)
  tab = open_drawn()
  tab.set_gpu_drawing(false)
  click_at(tab, (30.0, 50.0))
  expect tab.is_visible("Leverage 0 of 140")
  tab.click("Weight 5")
  expect tab.is_visible("Leverage 0 of 210")

  wait(2s)
  expect tab.texts(css(".tally dt")) == ["Spring", "Air", "Tubes", "Pool"]
  counts = tally_in(tab)
  expect counts.sum() == 4500

  // Two spouts have each let fall 12 drops a second, and a drop takes half a second to land.
  expect counts[0] > 295 and 8 <= counts[1] <= 12 and 46 <= counts[2] <= 58
}

test "a piece can be added, resized, turned around and taken down" {
  set_time_limit(8m)
  tab = open_drawn()
  tab.click("Add a tube")
  tab.click("Make it large")
  wait(250ms)
  expect tab.is_visible("Leverage 0 of 272") and color_of(tab, 69.7, 48.6).is_red()
  tab.click("Turn it around")
  wait(250ms)
  expect color_of(tab, 90.3, 48.6).is_red() and not color_of(tab, 69.7, 48.6).is_red()
  tab.click("Take it down")
  wait(250ms)
  expect not color_of(tab, 90.3, 48.6).is_red() and not tab.is_visible("Take it down")
}

test "the first new piece hangs in the middle, and the next ones where there's room"
    with Display = PretendGpu {} {
  tab = open_on(simulator, Keepsake { fittings: [] })
  for kind in ["tube", "stone", "wheel"] { tab.click("Add a {kind}") }
  expect saved_in(tab).fittings.map(one => (one.x, one.y)) == [(80, 44), (64, 28), (96, 60)]
}

test "the garden is silent until it's asked, and goes on running as it sounds" {
  set_time_limit(8m)
  tab = open_drawn()
  expect tab.attribute("Sound", "aria-pressed") == "false"
  tab.click("Sound")
  let_run(tab, 5s)
  expect tab.attribute("Sound", "aria-pressed") == "true" and color_of(tab, 139.9, 22.9).is_red()
}

test "a first visit opens the cascade, and no mix of clicks and keys breaks it" {
  set_time_limit(8m)
  tab = open_on(Device { is_drawing: true, window: (390, 800) })
  let_run(tab, 11s)
  expect saved_in(tab).fittings == layouts.cascade
  tab.set_gpu_drawing(false)
  tab.run_random_steps(40)
}
