import browser
import codec
import json
import test_tabs { BrowserTab, css, open_blank_tab }
import ./display { Display }
import ./keepsake { Keepsake }
import ./rules/moss

pub fn open_on(saved: Keepsake?) -> BrowserTab {
  tab = open_blank_tab()
  tab.store(:local, "garden", saved.map(kept => json.encode(kept)))
  tab.visit("/")
  tab
}

// Time passes in this tab, but nothing is drawn. A cell is four pixels wide, and the wall's corner
// is at (80, 64).
pub fn open_running(saved: Keepsake? = none) -> BrowserTab {
  tab = open_blank_tab()
  tab.add_gpu()
  tab.set_gpu_drawing(false)
  tab.resize(800, 608)
  tab.set_frame_rate(4)
  if saved is some(kept) { tab.store(:local, "garden", json.encode(kept)) }
  tab.visit("/")
  tab
}

pub fn choose(tab: BrowserTab, target: Str) {
  tab.click("Gardens")
  tab.click(target)
}

pub fn tally_in(tab: BrowserTab) -> List<Int> {
  tab.texts(css(".tally dd")).filter_map(text => text.to_int())
}

// The save of the garden that was last opened.
pub fn saved_in(tab: BrowserTab) -> Keepsake {
  id = tab.stored(:local, "gardens.last_opened") else ""
  json.decode<Keepsake>(tab.stored(:local, id) else "")
}

// Moss of one thickness on the upper half of the wall, and of another on the lower.
pub fn moss_of(upper: u8, lower: u8) -> Text {
  codec.base64(List.filled(moss.patch_count / 2, upper) + List.filled(moss.patch_count / 2, lower))
}

// With this the keys work in the simulated browser, which is much quicker than Chromium.
pub data PretendGpu {}

pub PretendGpu is Display {
  fn find_gpu(self) -> Display.find_gpu { :found }
  fn wait_for_loss(self) -> Display.wait_for_loss { :canceled }
  fn play(self, _canvas: HTMLCanvasElement) -> Display.play { :canceled }
}
