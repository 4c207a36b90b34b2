import browser
import codec
import json
import test_tabs { BrowserTab }
import ./display { Display }
import ./keepsake { Keepsake }
import ./rules/moss

// The save of the garden that was last opened.
pub fn saved_in(tab: BrowserTab) -> Keepsake {
  id = tab.stored(:local, "gardens.last_opened") else ""
  json.decode<Keepsake>(tab.stored(:local, id) else "")
}

// Moss of one thickness on the upper half of the wall, and of another on the lower.
pub fn moss_of(upper: u8, lower: u8) -> Text {
  codec.base64(List.filled(moss.patch_count / 2, upper) + List.filled(moss.patch_count / 2, lower))
}

// With this the keys work in the simulated browser, which is much quicker than Chromium.
pub data PretendGpu {}

pub PretendGpu is Display {
  fn find_gpu(self) -> Display.find_gpu { :found }
  fn wait_for_loss(self) -> Display.wait_for_loss { :canceled }
  fn play(self, _canvas: HTMLCanvasElement) -> Display.play { :canceled }
}
