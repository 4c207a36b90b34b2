import ./rules/layouts
import ./shelf { Shelf }

test "a garden's pieces and moss come back as they were saved" {
  var gardens = Shelf()
  expect gardens.add("one", "Cascade", layouts.cascade)
  var scene = gardens.world_of("one")
  for _ in 0..600 { scene.step() }
  gardens.keep(scene)

  var later = Shelf()
  text = json.encode(Keepsake.from_plot(gardens.plots["one"], 0))
  later.take_in("one", json.decode<Keepsake>(text).to_plot("Cascade"))
  restored = later.world_of("one")
  expect restored.garden.pieces.map(hung => hung.fitting) == layouts.cascade
  expect restored.wall.moss == scene.wall.moss and scene.wall.moss != moss.bare()
}

test "damaged moss doesn't cost a garden its pieces" {
  restored = Keepsake { fittings: layouts.cascade, cover: each("AAAA", "?") }.to_plot("Cascade")
  expect restored.fittings == layouts.cascade and restored.moss == moss.bare()
}

test "a save that has no wall_number is read with a 0 there" {
  kept = json.decode<Keepsake>(`{"fittings":[{"kind":"spout","x":30}],"cover":""}`)
  expect kept == Keepsake { fittings: [Fitting { kind: :spout, x: 30 }], wall_number: 0 }
}
