const square = rectangle(0.0, 0.0, 2.0, 2.0)

expect area(square) == 4.0 and area(square.reversed()) == -4.0
expect middle(square) == spot(1.0, 1.0)
expect overlap(square, rectangle(1.0, 1.5, 5.0, 5.0)).map(part => area(part)) == some(0.5)
expect overlap(square, rectangle(2.0, 0.0, 4.0, 2.0)) is none
expect without(square, square).is_empty()

test "a notch is outside its polygon" {
  notched = [spot(0.0, 0.0), spot(2.0, 0.0), spot(2.0, 2.0), spot(1.0, 0.5), spot(0.0, 2.0)]
  expect contains(notched, spot(0.2, 1.0)) and contains(notched, spot(1.8, 1.0))
  expect not contains(notched, spot(1.0, 1.0))
}

test "a cut loses nothing, and leaves nothing in the hole" (x: u8, y: u8, radius: u8, sides: u8) {
  hole = regular(spot(F64(x), F64(y)) / 80.0, 0.1 + F64(radius) / 100.0, 3 + sides % 8)
  pieces = without(square, hole)
  cut_out = overlap(square, hole).map(part => area(part)) else 0.0
  expect (pieces.sum(piece => area(piece)) + cut_out).is_near(4.0, 1e-4)
  expect pieces.all(piece => not contains(hole, middle(piece)))
}
