test "the dish is in the middle of a canvas of any shape, and isn't stretched" {
  (width, height) = each((800.0, 400.0), (400.0, 800.0))
  camera = Viewport { zoom: opening_zoom, width, height }.camera()
  expect camera.size == vec2(F32(width), F32(height)) * 210 / 400
  expect camera.top_left == camera.size / -2
}

test "zooming keeps the place under the pointer where it is" {
  before = Viewport { zoom: opening_zoom, width: 800, height: 600 }
  after = Viewport { ..before, zoom: before.zoom_after(Motion { x: 300, y: 200, scale: 4 }) }
  expect (after.place_under(300, 200) - before.place_under(300, 200)).length() < 0.01
  expect (after.camera().size * 4 - before.camera().size).length() < 0.01
}
