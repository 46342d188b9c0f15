import ./space { east, zenith }

const footprint = polygon.rectangle(1.0, -1.0, 3.0, 1.0)
const cube = Solid.between(at_height(footprint, 0.0), at_height(footprint, 2.0))

fn strikes(from: Point, direction: Point) -> List<F64> {
  cube.faces.filter_map(face => face.struck_at(from, direction))
}

test "a cube has six faces, which all look outward" {
  expect cube.faces.map(face => face.plane.height_of(cube.center)) == List.filled(6, -1.0)
  expect cube.faces.all(face => polygon.area(face.outline) == 4.0)
}

test "a ray strikes only the near side of what's ahead of it" {
  expect strikes(point(0.0, 0.0, 1.0), east) == [1.0]
  expect strikes(point(2.0, 0.5, 5.0), -zenith) == [3.0]
  expect strikes(point(0.0, 1.5, 1.0), east).is_empty()
  expect strikes(point(4.0, 0.0, 1.0), east).is_empty()
}
