// Small pictures of the things in the chapel, for use in an SVG. Each fits between -1 and 1.
import ./paint/marks
import ./rules/space { Spot }
import ./rules/stones { Mark }

pub view MarkEmblem(mark: Mark) {
  for i, line in marks.strokes(mark) key i {
    <polyline
      points={points(line)}
      fill="none"
      stroke="currentColor"
      stroke-width="0.2"
      stroke-linecap="round"
      stroke-linejoin="round"
    />
  }
}

fn points(line: [Spot]) -> Text {
  line.map(at => "{at.x.to_fixed(3)},{(-at.y).to_fixed(3)}").join(" ")
}
