// A GPU that's missing, or that goes and comes back.
import test_tabs { css, wait }
import ../keepsake { Keepsake }
import ../rules/layouts
import ./helpers {
  Device, choose, desktop, drag, editing_keys, eight_gardens, every_kind, moss_of, open_on, phone,
  point_at, saved_by_hiding, saved_in, shelf_in, simulator, take_down_a_piece,
}
import ./pixels { color_of, open_drawn }

with test_tabs

test "a browser with no GPU is told what it needs" {
  tab = open_on(simulator)
  expect tab.is_visible("This garden needs a browser that has WebGPU.")
}

test "a swipe over the notice that there's no GPU doesn't move a piece" {
  tab = open_on(simulator, Keepsake { fittings: every_kind })
  tab.resize(800, 608)
  drag(tab, (131.0, 28.0), (80.0, 20.0))
  expect saved_by_hiding(tab).fittings == every_kind
}

test "the keys change nothing in a browser that has no GPU" {
  tab = open_on(simulator, Keepsake { fittings: layouts.cascade })
  for key in ["n", "left", "f", "backspace"] { tab.press(key) }
  tab.close()
  expect saved_in(open_on(simulator))
    == Keepsake { fittings: layouts.cascade, cover: moss_of(0, 0) }
}

test "a changed garden outlasts the loss of the GPU, and a reload" {
  set_time_limit(8m)
  tab = open_drawn()
  drag(tab, (131.0, 28.0), (80.0, 44.0))
  tab.lose_gpu(missing_for: 1s)
  wait(2.5s)
  expect color_of(tab, 89.4, 48.2).is_red()
  tab.reload()
  wait(500ms)
  expect color_of(tab, 89.4, 48.2).is_red()
}

test "a piece that's in hand as the GPU goes is let go, and none can be dragged till it's back" {
  set_time_limit(8m)
  tab = open_drawn()
  tab.set_gpu_drawing(false)
  point_at(tab, 131.0, 28.0)
  tab.pointer_down()
  tab.lose_gpu(missing_for: 1s)
  wait(500ms)
  point_at(tab, 80.0, 30.0)
  tab.pointer_up()
  for one in every_kind {
    drag(tab, (F64(one.peg().x), F64(one.peg().y)), (80.0, 30.0))
  }

  for key in editing_keys[..] + ["n"] {
    tab.press(key)
    expect saved_in(tab).fittings == every_kind
  }

  wait(2s)
  expect tab.is_visible("Gardens") and not tab.is_visible("Take it down")
}

test "the keys stop while the GPU is lost, and work again once it's back" {
  set_time_limit(8m)
  tab = open_on(desktop)
  tab.lose_gpu(missing_for: 3s)

  // The page looks for the GPU every two seconds, so the first look fails and the second finds it.
  for (pause, pieces) in [(0.5s, 16), (2s, 16), (2s, 15)] {
    wait(pause)
    take_down_a_piece(tab)
    expect saved_by_hiding(tab).fittings.size == pieces
  }
}

test "no garden can be added from the shelf once the GPU has gone" {
  set_time_limit(8m)
  tab = open_on(desktop)
  tab.click("Gardens")
  tab.focus("Add Bare wall")
  tab.lose_gpu(missing_for: 1s)
  wait(500ms)
  expect not tab.is_visible("Add Bare wall")
  tab.press("enter")
  expect saved_by_hiding(tab).fittings == layouts.cascade

  wait(2s)
  for target in ["Gardens", "Add Bare wall"] { tab.click(target) }
  expect saved_in(tab).fittings.size == 1
}

test "the shelf and its questions close if the GPU goes, and Enter then answers none of them" {
  set_time_limit(8m)
  tab = open_on(Device { ..phone, window: (640, 340) }, stored: eight_gardens)
  before = shelf_in(tab)
  for question in ["Remove", "Rename"] {
    choose(tab, "{question} Garden 8")
    if question == "Rename" { tab.type("New name", "Z") }
    tab.focus(question)
    tab.lose_gpu(missing_for: 1s)
    wait(500ms)
    expect tab.count(css("dialog")) == 0
    tab.press("enter")
    wait(2s)
    expect tab.count(css("dialog")) == 0 and shelf_in(tab) == before
  }
}
