import ./fitting { Scale }
import ./tube { at_rest, fully_tipped }

const spout = Fitting { kind: :spout, x: 80 }

fn run(edit garden: Garden, steps: Int) -> List<Event> {
  var events = List<Event>()
  for _ in 0..steps { events.append(garden.step()) }
  events
}

fn knocks(events: [Event]) -> Int { events.count(event => event is :knock(_)) }

test "a spout's water falls straight to the pool, and the spring never runs dry" {
  var garden = Garden([Fitting { ..spout, notch: 5 }])
  events = run(edit garden, 1800)
  expect events.size + garden.air.size == 600
  expect events.all(event => event is :plop(x) and 79 < x < 81)
  expect garden.spring > 250
}

test "a tube under a spout keeps knocking, whatever its size and its weight" {
  scale = each(Scale.all)
  hung = Fitting { kind: :tube, x: 72 - Int(scale) * 2, y: 40, scale, notch: each(1, 5) }
  var garden = Garden([Fitting { ..spout, notch: each(3, 5) }, hung])
  expect knocks(run(edit garden, 2400)) >= 3
}

test "a flood holds a light tube down, and it comes back with a knock once the flood stops" {
  torrent = Fitting { ..spout, notch: 5 }
  light = Fitting { kind: :tube, x: 72, y: 40, scale: :small, notch: 1 }
  var garden = Garden([light, torrent, torrent])
  _ = run(edit garden, 600)
  for _ in 0..3600 {
    _ = garden.step()
    expect garden.pieces[0].tube is some(hung)
      and hung.tilt == fully_tipped
      and hung.leverage() > 34
  }

  garden.take_down(2)
  garden.take_down(1)
  expect knocks(run(edit garden, 180)) == 1
  expect garden.pieces[0].tilt() == at_rest and garden.pieces[0].water() == 0
}

test "every tube that a flood has tipped comes to rest when it stops, and stays there" {
  scale = each(Scale.all)
  hung = Fitting { kind: :tube, x: 72 - Int(scale) * 2, y: 40, scale, notch: each(1..=5) }
  var garden = Garden([hung] + List.filled(each(2, 6), Fitting { ..spout, notch: 5 }))
  while garden.steps < 600 and garden.pieces[0].tilt() < fully_tipped { _ = garden.step() }
  expect garden.pieces[0].tilt() == fully_tipped
  while garden.pieces.size > 1 { garden.take_down(1) }
  expect knocks(run(edit garden, 300)) >= 1
  for _ in 0..60 {
    _ = garden.step()
    expect garden.pieces[0].tilt() == at_rest
  }
}

test "a heavier counterweight makes a slower rhythm" {
  var light = Garden([spout, Fitting { kind: :tube, x: 70, y: 40, notch: 1 }])
  var heavy = Garden([spout, Fitting { kind: :tube, x: 70, y: 40, notch: 5 }])
  expect (knocks(run(edit light, 3600)), knocks(run(edit heavy, 3600))) == (9, 7)
}

test "a tube empties into the one below it, and one that's out of the way stays dry" {
  var garden = Garden([
    spout,
    Fitting { kind: :tube, x: 70, y: 30 },
    Fitting { kind: :tube, x: 100, y: 62, facing: :left, scale: :large },
    Fitting { kind: :tube, x: 20, y: 62 },
  ])
  while (garden.pieces[1].tube?.tilt else 0) < 0 { _ = garden.step() }
  garden.take_down(0)
  _ = run(edit garden, 300)
  expect garden.pieces[0].water() == 0 and garden.pieces[1].water() > 45
  expect garden.pieces[2].water() == 0 and garden.pieces[2].tube?.tilt == at_rest
}

test "drops that a swinging tail strikes in a tight corner all fall the whole way to the pool" {
  var garden = Garden([
    Fitting { kind: :tube, x: 70, y: 40, notch: 1 },
    Fitting { kind: :chute, x: 64, y: 32, scale: :small, facing: :left },
    Fitting { kind: :chute, x: 52, y: 38, scale: :small },
    Fitting { ..spout, notch: 5 },
    Fitting { ..spout, x: 50, notch: 5 },
  ])
  var struck = 0
  for _ in 0..1200 {
    before = copy garden
    landed = garden.step().count(event => event is :plop(_))
    expect landed <= before.air.count(falling => falling.at.y > 105.5)
    expect garden.pool <= before.pool + landed

    // These are the drops on the tail's side of the pivot, far from the mouth and the pool.
    for falling in before.air.filter(one => one.at.x < 70 and one.at.y < 105) {
      expect garden.air.any(now => now.lean == falling.lean and (now.at - falling.at).length() < 4)
      is_swinging = garden.pieces[0].tilt() > before.pieces[0].tilt()
      if is_swinging and garden.pieces[0].body().distance_to(falling.at) < 0.5 { struck += 1 }
    }
  }

  expect struck > 20
}

test "a full wall takes no more pieces" {
  var garden = Garden(List.filled(most_pieces + 3, spout))
  expect not garden.hang(spout)
  expect garden.pieces.size == most_pieces
}

test "no arrangement traps water in the air" (fittings: List<Fitting>) {
  // Crowding the pieces under the spout makes traps likely.
  crowded =
    fittings.filter(one => one.kind != :spout).map(one => Fitting { ..one, x: 70 + one.x % 20 })
  var garden = Garden([spout] + crowded)
  _ = run(edit garden, 200)
  garden.take_down(0)
  for _ in 0..6000 {
    if garden.air.is_empty() { break }
    _ = garden.step()
  }

  expect garden.air.is_empty()
}

fn is_still(garden: Garden) -> Bool {
  garden.air.is_empty() and garden.pieces.all(hung => hung.tube is none or hung.tilt() == at_rest)
}

// Runs a spout over these pieces for ten seconds, takes it down, and allows them two minutes more.
fn comes_to_rest(fittings: [Fitting]) -> Bool {
  var garden = Garden([Fitting { ..spout, notch: 5 }] + fittings)
  _ = run(edit garden, 600)
  garden.take_down(0)
  while garden.steps < 7800 and not is_still(garden) { _ = garden.step() }
  is_still(garden)
}

test "a tube that pours onto another's tail still empties and rights itself" {
  upper = Fitting { kind: :tube, x: 74, y: 57, notch: 1 }
  expect comes_to_rest([Fitting { kind: :tube, x: 92, y: 66, notch: 5 }, upper])
}

type Neighbors = List<Fitting> where 1 <= it.size <= 4

test "whatever crowds a tube's lip, all is still once the spout has stopped" (
  scale: Scale,
  notch: Notch,
  neighbors: Neighbors,
) {
  set_time_limit(120s)
  upper = Fitting { kind: :tube, x: 72 - Int(scale) * 2, y: 50, scale, notch }
  crowd = neighbors.map(one => Fitting {
    ..one,
    kind: if one.kind == :spout { :tube } else { one.kind },
    x: 82 + one.x % 12,
    y: 54 + one.y % 10,
  })

  expect comes_to_rest(crowd + [upper]) and comes_to_rest([upper] + crowd)
}

test "water turns a wheel down on the side that it falls on" {
  var on_right = Garden([spout, Fitting { kind: :wheel, x: 75, y: 40 }])
  var on_left = Garden([spout, Fitting { kind: :wheel, x: 85, y: 40 }])
  _ = (run(edit on_right, 300), run(edit on_left, 300))
  expect on_right.pieces[1].rotor.spin > 0.01 and on_left.pieces[1].rotor.spin < -0.01
}

test "a bell chimes under a stream, but not for every drop, and a dry one is silent" {
  wet = Fitting { kind: :bell, x: 81, y: 40 }
  var garden = Garden([Fitting { ..spout, notch: 5 }, wet, Fitting { ..wet, x: 20 }])
  chimes = run(edit garden, 600).filter(event => event is :chime(_))
  expect 10 <= chimes.size <= 15 and chimes.all(event => event == :chime(wet))
}

test "the gentlest chute carries all of its water to its end" {
  chute = Fitting { kind: :chute, x: 88, y: 40, scale: :large, notch: 1 }
  var garden = Garden([Fitting { ..spout, notch: 5 }, chute])
  landings = run(edit garden, 900).filter_map(event => if event is :plop(x) { x } else { none })
  expect landings.size > 100 and landings.all(x => x > 108)
}
