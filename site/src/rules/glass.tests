test "each figure fits its circle, and has its own color at its heart" {
  figure = each(Figure.all)
  expect figure.outline().all(corner => corner.length() <= figure_radius)
  expect figure.outline().all(corner => polygon.contains(figure_bounds, corner))
  at_heart = figure.panes().filter(pane => polygon.contains(pane.shape, spot(0.0, 0.0)))
  expect at_heart.map(pane => pane.tint) == [figure.tint]
}
