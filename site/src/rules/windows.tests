test "every opening lies within a wall or the roof, and holds all of its panes" {
  for opening in openings {
    wall = chapel.shell.first_where(surface => {
      (surface.face.plane.normal - opening.plane.normal).length() < 1e-9
    }) else panic("no wall faces that way")

    expect wall.face.plane.height_of(opening.plane.origin).abs() < 1e-9
    for pane in opening.panes {
      inside = polygon.overlap(pane.shape, opening.outline) else []
      expect polygon.area(inside).is_near(polygon.area(pane.shape), 1e-5)
    }
  }
}

test "each figure is in one window, and no other pane has its color" {
  figure = each(Figure.all)
  [home] = openings.filter(opening => opening.figure == figure) else panic("not in one window")
  expect home.tint_at(spot(0.0, 0.0)) == figure.tint
  expect openings.sum(opening => opening.panes.count(pane => pane.tint == figure.tint)) == 1
}

test "lead and stone let no light through" {
  expect window(:key).tint_at(spot(0.0, 0.33)) is none
  expect window(:key).tint_at(spot(0.9, 0.0)) is none
}
