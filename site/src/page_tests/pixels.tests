// Helpers for the tests that look at what's drawn. Places are in cells, in a desktop's window.
import test_tabs { BrowserTab, css, wait }
import ../keepsake { Keepsake }
import ../rules/fitting { Fitting }
import ./helpers { Device, desktop, every_kind, open_on }

// The garden has run for three quarters of a second, and its frames are drawn.
pub fn open_drawn(fittings: List<Fitting> = every_kind, cover: Str = "") -> BrowserTab {
  tab = open_on(Device { ..desktop, is_drawing: true }, Keepsake { fittings, cover })

  // The wall's stonework is painted just once, so the first frame can't be skipped.
  wait(50ms)
  let_run(tab, 700ms)
  tab
}

// Drawing in software is slow, so only the last frame is drawn.
pub fn let_run(tab: BrowserTab, time: Duration) {
  tab.set_gpu_drawing(false)
  wait(time - 250ms)
  tab.set_gpu_drawing(true)
  wait(250ms)
}

pub data Color { r: Int, g: Int, b: Int }

pub fn Color.is_stone(self) -> Bool {
  70 < @g < 200 and (@r - @g).abs() < 18 and (@b - @g).abs() < 22
}

pub fn Color.is_bamboo(self) -> Bool { @r * 5 > @g * 4 and @r > @b + 40 and @g > @b + 35 }
pub fn Color.is_red(self) -> Bool { @r > @g + 60 and @r > @b + 60 }
pub fn Color.is_water(self) -> Bool { @b > 160 and @b > @r + 30 }
pub fn Color.is_pool(self) -> Bool { @g > @r + 25 and @b > @r + 25 and @b < 160 }
pub fn Color.is_green(self) -> Bool { @g > @r + 12 and @g > @b + 20 }

pub fn color_of(tab: BrowserTab, x: F64, y: F64) -> Color {
  seen = tab.color_at(css("canvas"), 80.0 + x * 4.0, 64.0 + y * 4.0)
  Color { r: seen.r, g: seen.g, b: seen.b }
}

pub fn brightest_along(tab: BrowserTab, x: F64, y: F64) -> Int {
  List.filled_by(24, k => color_of(tab, x + F64(k) / 2.0, y).g).max() else 0
}
