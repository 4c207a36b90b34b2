test "a pen isn't taken for a mouse" {
  events = [PointerEvent {}, PointerEvent { touch: true }, PointerEvent { pen: true }]
  expect events.map(tip_of) == [:mouse, :finger, :pen]
}
