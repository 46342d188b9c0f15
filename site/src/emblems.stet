// Small pictures of the things in the chapel, for use in an SVG. Each fits between -1 and 1.
import ./paint/colors
import ./paint/marks
import ./rules/glass { Figure, figure_radius }
import ./rules/space { Spot }
import ./rules/stones { Mark }

pub view MarkEmblem(mark: Mark) {
  for i, line in marks.strokes(mark) key i {
    <polyline
      points={points(line)}
      fill="none"
      stroke="currentColor"
      stroke-width="0.2"
      stroke-linecap="round"
      stroke-linejoin="round"
    />
  }
}

pub view FigureEmblem(figure: Figure) {
  for i, pane in figure.panes() key i {
    color = colors.of_tint(pane.tint) * 255.0
    <polygon
      points={points(pane.shape.map(at => at / figure_radius))}
      fill="rgb({color.x} {color.y} {color.z})"
    />
  }
}

fn points(line: [Spot]) -> Text {
  line.map(at => "{at.x.to_fixed(3)},{(-at.y).to_fixed(3)}").join(" ")
}
