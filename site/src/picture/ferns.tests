test "ferns and flowers grow only from thick moss" {
  // The wall's left half is lush, and its right half has only a little.
  plants = growing_in(
    List.filled_by(patch_count, k => u8(if k % columns < columns / 2 { 255 } else { 100 }))
  )
  expect plants.any(leaf => leaf.shape == :frond) and plants.any(leaf => leaf.shape == :blossom)
  expect plants.all(leaf => leaf.root.x < 81)
}
