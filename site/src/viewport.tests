type Pixels = Int where -2000 <= it <= 2000

test "however it's dragged and zoomed, the window shows nothing but the map" (
  moves: List<(Pixels, Pixels, u8)>,
) {
  var viewport = Viewport(each(390.0, 1400.0), 800.0)
  for (dx, dy, zoom) in moves {
    viewport.follow(Motion { x: 200.0, y: 300.0, dx: F64(dx), dy: F64(dy), scale: F64(zoom) / 4.0 })
  }

  camera = viewport.camera()
  corner = camera.top_left + camera.size
  expect camera.top_left.x > -0.01 and camera.top_left.y > -0.01
  expect corner.x < 192.01 and corner.y < 108.01
}

test "zooming keeps the place under the pointer where it is" {
  var viewport = Viewport(960.0, 540.0)
  viewport.follow(Motion { x: 200.0, y: 300.0, scale: 2.0 })
  expect viewport.place_at(200.0, 300.0) == vec2(40, 60) and viewport.camera().size == vec2(96, 54)
}

test "a very wide window has the whole map in its middle" {
  camera = Viewport(2000.0, 540.0, focus: 20).camera()
  expect camera.top_left == vec2(-104, 0) and camera.size == vec2(400, 108)
}
