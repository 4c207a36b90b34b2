test "each run of moss is a line, in the layers that it's thick enough for" {
  var cover = moss.bare()
  for (patch, thickness) in [(0, 5), (1, 90), (2, 90), (columns - 1, 5), (columns, 90)] {
    cover[patch] = u8(thickness)
  }

  expect moss_path(cover, 1) == "M1 1h4M159 1h0M1 3h0"
  expect moss_path(cover, 70) == "M3 1h2M1 3h0" and moss_path(cover, 150) == ""
}
