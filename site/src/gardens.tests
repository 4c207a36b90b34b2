import test_tabs { css, wait }
import ./keepsake { Keepsake }
import ./page_tests/helpers { Device, choose, desktop, eight_gardens, mossy_garden, open_on, phone, saved_in, shelf_in }

with test_tabs

test "the shelf and its questions close if the GPU goes, and Enter then answers none of them" {
  set_time_limit(8m)
  tab = open_on(Device { ..phone, window: (640, 340) }, stored: eight_gardens)
  before = shelf_in(tab)
  for question in ["Remove", "Rename"] {
    choose(tab, "{question} Garden 8")
    if question == "Rename" { tab.type("New name", "Z") }
    tab.focus(question)
    tab.lose_gpu(missing_for: 1s)
    wait(500ms)
    expect tab.count(css("dialog")) == 0
    tab.press("enter")
    wait(2s)
    expect tab.count(css("dialog")) == 0 and shelf_in(tab) == before
  }
}

test "a key can't reach the wall after a notice is dismissed over the shelf" {
  set_time_limit(8m)
  tab = open_on(desktop, Keepsake { ..mossy_garden, cover: "?" })
  tab.press("n")
  choose(tab, "Dismiss")
  tab.press("backspace")
  expect tab.is_visible("Close the shelf") and saved_in(tab).fittings == mossy_garden.fittings
}
