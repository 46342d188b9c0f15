const looking_east = Camera(Visitor(spot(2.0, 0.0)), spot(500.0, 500.0))

test "to someone who looks east, north is on the left and the floor is below" {
  pixel = looking_east.pixel(point(12.0, 1.0, 0.85)) else panic("it's ahead")
  expect (pixel - spot(250.0 - 31.0, 250.0 + 31.0)).length() < 1e-6
  expect looking_east.pixel(point(1.0, 0.0, 1.0)) is none
}

test "a ray leads back to its pixel" (x: u8, y: u8) {
  pixel = spot(F64(x), F64(y))
  back = looking_east.pixel(looking_east.eye + looking_east.ray_through(pixel)) else panic("behind")
  expect (back - pixel).length() < 1e-6
}

test "a shape that runs behind the eye is cut there" {
  shape = [point(0.0, 0.0, 0.0), point(9.0, -1.0, 0.0), point(9.0, 1.0, 0.0)]
  pixels = looking_east.outline(shape)
  expect pixels.size == 4 and pixels.all(at => at.y > 250.0)
}
