fn file_of(picture: Url) -> List<u8> {
  codec.from_base64(Str(picture).strip_prefix("data:image/bmp;base64,") else "") else []
}

test "the picture of moss has a pixel for each patch, which is greener the thicker that is" {
  cover = List.filled_by(moss.patch_count, k => u8(k % 251))
  file = file_of(moss_picture(cover))
  expect file.le32(2) == u32(file.size) and file.le32(10) == 1078 and file[1078..] == cover
  expect file.le32(18) == 80 and file.le32(22) == u32.wrap(-56) and file.le16(28) == 8

  greenness = file[54..1078].chunks(4).map(color => Int(color[1]) - color[0])
  expect greenness[0] < 0 and greenness[40] > 30 and greenness[255] > 80
  expect greenness == greenness.sorted()
}
