// What's drawn, read back a pixel at a time.
import codec
import test_tabs { BrowserTab, wait }
import ../picture/ferns
import ../picture/lanterns
import ../rules/fitting { Fitting }
import ../rules/moss
import ./helpers { drag, moss_of }
import ./pixels { brightest_along, color_of, let_run, open_drawn }

with test_tabs

test "splashed stone darkens and then grows moss, and dry stone does neither" {
  set_time_limit(8m)
  tab = open_drawn()
  dry = color_of(tab, 33.0, 31.0)
  expect dry.is_stone()
  let_run(tab, 12s)
  expect color_of(tab, 33.0, 31.0).g < dry.g - 25
  let_run(tab, 60s)
  expect color_of(tab, 33.0, 19.0).is_green()
  expect color_of(tab, 75.0, 28.0).is_stone()
}

test "a hung stone under a full spout darkens, and still stands out from the wet wall" {
  set_time_limit(8m)
  tab = open_drawn(fittings: [
    Fitting { kind: :spout, x: 50, notch: 5 },
    Fitting { kind: :stone, x: 50, y: 50 },
    Fitting { kind: :stone, x: 120, y: 50 },
  ])

  let_run(tab, 8s)
  (wet, dry) = (color_of(tab, 50.0, 50.0), color_of(tab, 120.0, 50.0))
  expect wet.g < dry.g - 45 and wet.b < dry.b - 45

  // It's warmer than the wall and the spray around it, and paler than the wall that it shelters.
  for beside in [color_of(tab, 43.5, 50.0), color_of(tab, 56.5, 50.0)] {
    expect wet.r - wet.b > beside.r - beside.b + 50
  }

  expect wet.r > color_of(tab, 50.0, 56.5).r + 50
}

test "each kind of piece is drawn where it hangs" {
  set_time_limit(8m)
  tab = open_drawn()
  expect color_of(tab, 24.3, 52.0).is_bamboo()  // This is a tube's tail.
  expect color_of(tab, 20.8, 54.2).is_red()     // This is the first of its three rings.
  expect color_of(tab, 22.7, 53.3).is_red() and not color_of(tab, 23.8, 52.8).is_red()
  expect color_of(tab, 52.0, 66.7).is_bamboo()   // This is a chute.
  expect color_of(tab, 30.0, 11.5).is_bamboo()   // This is a spout.
  expect color_of(tab, 134.0, 96.5).is_bamboo()  // This is a bell, which is much the same color.
  expect color_of(tab, 30.6, 85.0).is_bamboo()   // This is the wheel's rim.
  expect color_of(tab, 113.0, 49.0).r > 175      // This is a stone, which is paler than the wall.
}

test "a tube is seen to fill, tip and come back empty" {
  set_time_limit(8m)
  tab = open_drawn()
  expect not color_of(tab, 126.5, 26.0).is_water()
  let_run(tab, 3.5s)
  expect color_of(tab, 126.5, 26.0).is_water()

  // The rings on its tail rise as its mouth goes down.
  expect color_of(tab, 140.4, 32.2).is_red() and not color_of(tab, 139.9, 22.9).is_red()
  let_run(tab, 1.5s)
  expect color_of(tab, 139.9, 22.9).is_red() and not color_of(tab, 140.4, 32.2).is_red()
  before_knock = brightest_along(tab, 141.0, 36.5)
  let_run(tab, 1s)
  expect color_of(tab, 140.4, 32.2).is_red() and not color_of(tab, 126.5, 26.0).is_water()

  // Its knock spreads as a ring from the peg under its tail.
  expect brightest_along(tab, 141.0, 36.5) > before_knock + 15
}

// Whether any of ten cells straight down from a place shows water.
fn has_drops_below(tab: BrowserTab, x: F64, y: F64) -> Bool {
  List.filled_by(10, k => color_of(tab, x, y + F64(k))).any(seen => seen.is_water())
}

test "water lies in the spring, and falls from the spouts but not between them" {
  set_time_limit(8m)
  tab = open_drawn()
  expect color_of(tab, 70.5, 7.5).is_water()
  expect has_drops_below(tab, 122.0, 13.0) and not has_drops_below(tab, 100.0, 13.0)
}

fn paddles_along(tab: BrowserTab, x: F64, y: F64) -> List<Bool> {
  List.filled_by(12, k => color_of(tab, x, y + F64(k) / 2.0 - 3.0).is_bamboo())
}

test "a wheel is seen to turn once it's under a spout" {
  set_time_limit(8m)
  tab = open_drawn()
  drag(tab, (22.0, 85.0), (117.0, 20.0))
  let_run(tab, 2s)
  before = paddles_along(tab, 109.8, 20.0)
  wait(250ms)
  after = paddles_along(tab, 109.8, 20.0)
  expect List.filled_by(12, k => before[k] != after[k]).count(has_changed => has_changed) >= 3
}

test "the pool lies below the wall, and ripples where water lands" {
  set_time_limit(8m)
  tab = open_drawn()
  expect color_of(tab, 20.0, 102.0).is_stone() and color_of(tab, 20.0, 109.0).is_pool()
  calm = brightest_along(tab, 88.0, 107.5)
  let_run(tab, 6.5s)
  expect brightest_along(tab, 88.0, 107.5) > calm + 25
}

test "koi and lilies are seen in the pool" {
  set_time_limit(8m)
  tab = open_drawn()
  expect color_of(tab, 22.0, 114.4).r > 170
  expect color_of(tab, 142.0, 111.0).is_pool() and color_of(tab, 158.7, 111.0).is_green()
}

test "a maple and a grove stand around the wall" {
  set_time_limit(8m)
  tab = open_drawn()
  expect color_of(tab, 168.0, -6.0).is_red()
  expect color_of(tab, -12.0, 100.0).is_green() and color_of(tab, 40.0, -1.0).is_green()
}

fn greens_along(tab: BrowserTab, y: F64) -> Int {
  List.filled_by(50, k => color_of(tab, 55.0 + F64(k), y)).count(seen => seen.is_green())
}

test "moss that was saved is drawn, with ferns that reach out over bare stone" {
  set_time_limit(8m)
  lower_half =
    List.filled_by(moss.patch_count, k => u8(if k / moss.columns >= 18 { 255 } else { 0 }))
  tab = open_drawn(cover: codec.base64(lower_half))
  expect greens_along(tab, 42.0) > 40
    and greens_along(tab, 33.0) > 1
    and greens_along(tab, 24.0) == 0
}

test "ferns are plainly paler than the moss that they grow from" {
  set_time_limit(8m)
  tab = open_drawn(fittings: [], cover: moss_of(255, 255))
  fronds = ferns.growing_in(List.filled(moss.patch_count, u8(255)))
    .filter(leaf => leaf.shape == :frond and 20 < leaf.root.x < 140 and 30 < leaf.root.y < 90)
  on_ferns = fronds[..30].map(frond => {
    at = frond.root + frond.span * 0.3
    color_of(tab, F64(at.x), F64(at.y)).g
  })

  anywhere = List.filled_by(30, k => color_of(tab, 20.0 + F64(k) * 4.0, 30.0 + F64(k) * 2.0).g)
  expect on_ferns.sorted()[15] > anywhere.sorted()[15] + 50
}

test "night falls, the lanterns are lit, and the water can still be seen" {
  set_time_limit(8m)
  tab = open_drawn()
  expect color_of(tab, 80.0, -14.0).b > 180 and color_of(tab, -6.0, 83.2).r < 30
  let_run(tab, 190s)
  expect color_of(tab, -6.0, 83.2).r > 240
  expect color_of(tab, 110.0, -14.0).r < 70 and color_of(tab, 75.0, 50.0).r < 100
  expect has_drops_below(tab, 122.0, 13.0)
  expect lanterns.haunts.any(haunt => {
    firefly = lanterns.firefly_at(haunt, 190.6)
    seen = color_of(tab, F64(firefly.x).clamp(0.0, 160.0), F64(firefly.y))
    seen.is_green() and seen.g > 210
  })
}
