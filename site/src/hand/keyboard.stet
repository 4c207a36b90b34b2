// Holding a leaf and calling the koi by keys.
part of hand

// A key has no place of its own, so it acts at the leaf, below the selected piece or in the middle.
fn Hand.keyboard_place(self, scene: World) -> Vec2 {
  if scene.leaf is some(solid) { return solid.pose.origin }
  index = @selected else return vec2(wall_width / 2, 44)
  scene.garden.pieces[index].fitting.peg() + vec2(0, 10)
}

pub fn Hand.hold_leaf(edit self, edit scene: World, moved_by: Vec2) {
  claim touched_only(old scene, scene, none)

  at = (@keyboard_place(scene) + moved_by).max(Vec2.zero()).min(vec2(wall_width, scene.shore()))
  @select(edit scene, none)
  scene.leaf = leaf_at(at)
}

pub fn Hand.call_koi(self, edit scene: World) {
  claim touched_only(old scene, scene, none)

  scene.pond.touch(vec2(@keyboard_place(scene).x, 8))
}
