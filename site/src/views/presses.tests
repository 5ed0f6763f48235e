test "a press is a tap up to 16 pixels from its start, unless the wheel was turned" {
  press = Press { start: Point { x: 100.0, y: 50.0 } }
  expect press.is_tap(Point { x: 84.0, y: 50.0 }) and press.is_tap(Point { x: 111.0, y: 61.0 })
  expect not press.is_tap(Point { x: 112.0, y: 62.0 })
  expect not Press { ..press, has_turned_wheel: true }.is_tap(press.start)
}
