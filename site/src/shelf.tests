import ./rules/layouts

fn shelf_of(count: Int) -> Shelf {
  var shelf = Shelf()
  for k in 0..count { expect shelf.add("{k}", "Cascade", layouts.cascade) }
  shelf
}

fn Shelf.names(self) -> List<Name> { @ids().map(id => copy @plots[id].name) }

test "gardens stay in the order that they came in, and a name that's been freed is used again" {
  var shelf = shelf_of(3)
  shelf.remove("1")
  expect shelf.add("3", "Cascade", [])
  expect shelf.names() == ["Cascade", "Cascade 3", "Cascade 2"]
}

test "a full shelf refuses a garden until it has room, however many other tabs have added" {
  var shelf = shelf_of(8)
  shelf.take_in("8", Plot { name: "Cascade", fittings: [], moss: moss.bare() })
  for id in ["0", "1"] {
    expect not shelf.add("9", "Bare wall", [])
    shelf.remove(id)
  }

  expect shelf.add("9", "Bare wall", []) and shelf.plots.size == 8
}

test "an only garden can't be removed" {
  var shelf = shelf_of(2)
  for id in ["0", "1"] { shelf.remove(id) }
  expect shelf.ids() == ["1"]
}

test "a garden can take its own name in another case, but not another's" {
  var shelf = shelf_of(2)
  shelf.rename("0", " CASCADE ")
  expect shelf.rename("0", "cascade 2") fails names.Refusal.taken
  expect shelf.names() == ["CASCADE", "Cascade 2"]
}

test "a garden opens as it was left, and its neighbor hasn't changed" {
  var shelf = shelf_of(2), scene = shelf.world_of("0")
  scene.garden.take_down(3)
  for _ in 0..600 { scene.step() }
  shelf.keep(scene)

  again = shelf.world_of("0")
  expect again.garden.pieces.size == 15 and again.garden.air.is_empty()
  expect again.wall.moss == scene.wall.moss and scene.wall.moss != moss.bare()
  expect shelf.plots["1"] == shelf_of(2).plots["1"]
}

test "no late save brings back a removed garden" {
  var shelf = shelf_of(2)
  (scene, plot) = (shelf.world_of("1"), copy shelf.plots["1"])
  shelf.remove("1")
  shelf.keep(scene)
  shelf.take_in("1", plot)
  expect shelf.ids() == ["0"]
}
