import ./hand { Hand, small_world }

test "new pieces are selected, and keep clear of each other" {
  var scene = small_world(), hand = Hand {}
  kind = each(Kind.all)
  for count in 2..7 {
    hand.hang(edit scene, kind)
    expect hand.selected == count
    expect room_at(scene.garden.pieces[count].fitting.peg(), scene.garden.pieces[..count]) > 12
  }
}
