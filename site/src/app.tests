import test_tabs { BrowserTab, css, open_blank_tab, open_tab, wait }

with test_tabs

// In a window of this size a cell is four pixels wide, and the wall's corner is at (80, 64).
fn open_garden() -> BrowserTab {
  tab = open_blank_tab()
  tab.add_gpu()
  tab.resize(800, 608)
  tab.set_frame_rate(4)
  tab.visit("/")
  wait(750ms)
  tab
}

// Drawing in software is slow, so only the last frame is drawn.
fn let_run(tab: BrowserTab, time: Duration) {
  tab.set_gpu_drawing(false)
  wait(time - 250ms)
  tab.set_gpu_drawing(true)
  wait(250ms)
}

data Color { r: Int, g: Int, b: Int }

fn color_of(tab: BrowserTab, x: F64, y: F64) -> Color {
  seen = tab.color_at(css("canvas"), 80.0 + x * 4.0, 64.0 + y * 4.0)
  Color { r: seen.r, g: seen.g, b: seen.b }
}

fn Color.is_stone(self) -> Bool {
  70 < @g < 175 and (@r - @g).abs() < 18 and (@b - @g).abs() < 22
}

fn Color.is_moss(self) -> Bool { @g > @r + 12 and @g > @b + 20 }

test "a browser with no GPU is told what it needs" {
  tab = open_tab("/")
  expect tab.is_visible("This garden needs a browser that has WebGPU.")
}

test "splashed stone darkens and then grows moss, and dry stone does neither" {
  set_time_limit(120s)
  tab = open_garden()
  dry = color_of(tab, 33.0, 31.0)
  expect dry.is_stone()
  let_run(tab, 12s)
  expect color_of(tab, 33.0, 31.0).g < dry.g - 25
  let_run(tab, 60s)
  expect color_of(tab, 33.0, 19.0).is_moss()
  expect color_of(tab, 75.0, 28.0).is_stone()
}
