type Margin = Int where 0 <= it <= 300
type Extent = Int where 1 <= it <= 4000

test "the wall is in the clearing, and is no smaller than it has to be" (
  head: Margin,
  side: Margin,
  foot: Margin,
  width: Extent,
  height: Extent,
) {
  size = vec2(F32(side + width + side), F32(head + height + foot))
  clearing = Clearing { top_left: vec2(F32(side), F32(head)), size: vec2(F32(width), F32(height)) }
  shown = for_window(size, clearing)
  cell = size / shown.size
  expect (cell.x - cell.y).abs() < 0.001

  // These are the pixels that are left over on each side of the wall.
  before = shown.top_left * cell * -1 - clearing.top_left
  after = clearing.size - vec2(160, 107) * cell - before
  expect [before.x, before.y, after.x, after.y].all(spare => spare > -0.01)

  fills_clearing = before.x + after.x < 0.01 or before.y + after.y < 0.01
  expect fills_clearing or shown.size.x < 166.01 or shown.size.y < 152.01
}
