// The keys, and the help that lists them.
import shading { vec2 }
import test_tabs { wait }
import ../display { Display }
import ../hand { Grip }
import ../keepsake { Keepsake }
import ../rules/fitting { Fitting }
import ./helpers {
  PretendGpu, choose, desktop, editing_keys, every_kind, mossy_garden, open_on, phone, saved_in,
  selected_in, simulator,
}
import ./pixels { brightest_along, color_of, open_drawn }

with test_tabs

test "the keyboard can select, move, turn and take down a piece, as the help says" {
  set_time_limit(8m)
  tab = open_drawn()
  tab.set_gpu_drawing(false)
  for key in ["n", "backspace", "n", "right", "right", "down", "f", "escape", "left"] {
    tab.press(key)
  }

  expect saved_in(tab).fittings[0] == Fitting { ..every_kind[1], x: 25, y: 28, facing: :left }
  tab.click("Help")
  expect tab.is_visible("Select the next piece")
}

test "the arrows stop at the outermost pegs, and N goes round whatever pieces there are"
    with Display = PretendGpu {} {
  (spout, stone) = (Fitting { kind: :spout, x: 151 }, Fitting { kind: :stone, x: 9, y: 101 })
  tab = open_on(simulator, Keepsake { fittings: [spout, stone] })
  for key in "n right right right n left left left down down down".split(' ') { tab.press(key) }
  expect saved_in(tab).fittings == [Fitting { ..spout, x: 152 }, Fitting { ..stone, x: 8, y: 102 }]
  tab.press("n")
  expect selected_in(tab) == "The selected spout"

  for key in ["backspace", "n", "backspace", "n"] { tab.press(key) }
  expect saved_in(tab).fittings == [] and selected_in(tab) is none
}

test "the keyboard can hold a leaf, move it and let it go, and can touch the pool" {
  set_time_limit(8m)
  tab = open_drawn()
  for key in ["l", "up", "up", "up", "up", "up", "up"] { tab.press(key) }
  wait(250ms)
  expect color_of(tab, 80.0, 37.0).is_green() and not color_of(tab, 80.0, 43.0).is_green()

  calm = brightest_along(tab, 80.0, 112.5)
  for key in ["escape", "k"] { tab.press(key) }
  wait(250ms)
  expect not color_of(tab, 80.0, 37.0).is_green()
  expect brightest_along(tab, 80.0, 112.5) > calm + 25
}

// A new use for the pointer won't compile until it has a row here.
table command_for(grip: Grip) -> Str {
  :nothing   => "Let it go"
  :tap(_, _) => "Select the next piece"
  :piece(_)  => "Move it left"
  :leaf      => "Hold up a leaf"
  :pool      => "Call the koi"
}

test "the help has a key for each thing that a pointer can do to the garden" {
  set_time_limit(8m)
  tab = open_on(phone, Keepsake { fittings: [] })
  tab.click("Help")
  landed = hand.Pointer { tip: :mouse, at: vec2(0, 0), pixel: vec2(0, 0) }
  grips: List<Grip> = [:nothing, :tap(vec2(0, 0), landed), :piece(vec2(0, 0)), :leaf, :pool]
  expect grips.filter(grip => not tab.is_visible(command_for(grip))) == []
}

test "correcting what's been typed on the shelf doesn't take down a piece" {
  set_time_limit(8m)
  tab = open_on(phone, Keepsake { fittings: every_kind })
  tab.press("n")
  tab.click("Gardens")
  for key in ["m", "backspace"] { tab.press(key) }
  expect saved_in(tab).fittings == every_kind
}

test "no key that's pressed in a dialog changes the selected piece" {
  set_time_limit(8m)
  tab = open_on(phone, Keepsake { fittings: every_kind })
  for key in ["n", "n"] { tab.press(key) }
  for clicks in ["Gardens", "Help", "Gardens,Rename My garden"] {
    for target in clicks.split(',') { tab.click(target) }
    for key in editing_keys[..] + ["escape"] {
      tab.press(key)
      expect saved_in(tab).fittings == every_kind
    }
  }

  tab.click("Close the shelf")
  tab.press("backspace")
  expect saved_in(tab).fittings == every_kind[..1] + every_kind[2..]
}

test "a key can't reach the wall after a notice is dismissed over the shelf" {
  set_time_limit(8m)
  tab = open_on(desktop, Keepsake { ..mossy_garden, cover: "?" })
  tab.press("n")
  choose(tab, "Dismiss")
  tab.press("backspace")
  expect tab.is_visible("Close the shelf") and saved_in(tab).fittings == mossy_garden.fittings
}
