import ./rules/layouts

test "a garden's pieces and moss come back as they were saved" {
  var scene = World(layouts.cascade, moss.bare())
  for _ in 0..600 { scene.step() }
  restored = json.decode<Keepsake>(json.encode(Keepsake.of(scene))).to_world()
  expect restored.garden.pieces.map(hung => hung.fitting) == layouts.cascade
  expect restored.wall.moss == scene.wall.moss and scene.wall.moss != moss.bare()
}

test "damaged moss doesn't cost a garden its pieces" {
  restored = Keepsake { fittings: layouts.cascade, cover: each("AAAA", "?") }.to_world()
  expect restored.garden.pieces.size == layouts.cascade.size and restored.wall.moss == moss.bare()
}

test "a garden that was saved before walls had numbers is on the first wall" {
  kept = json.decode<Keepsake>(`{"fittings":[{"kind":"spout","x":30}],"cover":""}`)
  expect kept == Keepsake { fittings: [Fitting { kind: :spout, x: 30 }], wall_number: 0 }
}
