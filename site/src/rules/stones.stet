// The stones that bear the builder's marks. In any one visit, seven of them hide something.
import ./chapel { Hit, Part, half_width, pillar_radius }
import ./polygon { Polygon }
import ./space { Plane, Point, Spot, east, north, point, spot, zenith }

// The brass sign that's inlaid in a stone.
pub type Mark = spiral | ring | cross | wave | knot | arrow | hourglass

pub table Stone   | mark: Mark | part: Part    | center: Point                          | facing: Point {
  first_step      | :wave      | :steps        | point(14.4, 1.9, 0.2)                  | zenith
  second_step     | :spiral    | :steps        | point(15.2, -0.9, 0.4)                 | zenith
  third_step      | :ring      | :steps        | point(16.2, -2.1, 0.6)                 | zenith
  floor_by_door   | :arrow     | :floor        | point(2.2, 0.1, 0.0)                   | zenith
  floor_southwest | :wave      | :floor        | point(5.6, -1.6, 0.0)                  | zenith
  floor_middle    | :spiral    | :floor        | point(7.0, -0.1, 0.0)                  | zenith
  floor_north     | :knot      | :floor        | point(9.9, 1.6, 0.0)                   | zenith
  floor_east      | :ring      | :floor        | point(11.7, 0.5, 0.0)                  | zenith
  floor_south     | :cross     | :floor        | point(9.4, -3.0, 0.0)                  | zenith
  west_pillar     | :knot      | :pillar(0)    | point(4.0, 2.4 - pillar_radius, 1.7)   | -north
  middle_pillar   | :hourglass | :pillar(2)    | point(8.0, 2.4 - pillar_radius, 1.45)  | -north
  east_pillar     | :arrow     | :pillar(4)    | point(12.0, 2.4 - pillar_radius, 2.25) | -north
  north_wall      | :ring      | :wall(:north) | point(12.9, half_width, 1.5)           | -north
  east_wall       | :knot      | :wall(:east)  | point(chapel.length, 2.3, 2.0)         | -east
  west_wall       | :hourglass | :wall(:west)  | point(0.0, 1.9, 1.7)                   | east
  altar           | :cross     | :altar        | point(17.0, 0.0, 1.42)                 | -east
  tomb            | :spiral    | :tomb         | point(6.0, 3.6, 0.66)                  | -north
}

pub fn Stone.plane(self) -> Plane { Plane(@center, @facing) }

// Half of the stone's width and height.
pub fn Stone.extent(self) -> Spot {
  match @part {
    :floor => spot(0.48, 0.48)
    // The lower steps are only 0.8 m deep, but the third runs on to the east wall.
    :steps if self == :third_step => spot(0.52, 0.5)
    :steps => spot(0.37, 0.5)
    :pillar(_) => spot(0.29, 0.36)
    else => spot(0.45, 0.38)
  }
}

pub fn Stone.outline(self) -> Polygon {
  extent = @extent()
  polygon.rectangle(-extent.x, -extent.y, extent.x, extent.y)
}

pub fn Stone.title(self) -> Text {
  place = match self {
    :first_step => "the first step"
    :second_step => "the second step"
    :third_step => "the third step"
    else => name_of(@part)
  }

  "the {@mark.name} on {place}"
}

pub table name_of(part: Part) -> Str {
  :floor        => "the floor"
  :wall(:north) => "the north wall"
  :wall(:south) => "the south wall"
  :wall(:east)  => "the east wall"
  :wall(:west)  => "the west wall"
  :roof         => "the roof"
  :steps        => "the steps"
  :pillar(_)    => "a pillar"
  :arch         => "an arch"
  :altar        => "the altar"
  :tomb         => "the tomb"
  :font         => "the font"
  :rubble       => "the rubble"
}

// The marked stone that a ray has struck, if any.
pub fn struck_by(hit: Hit) -> Stone? {
  Stone.all.first_where(stone => {
    plane = stone.plane()
    plane.height_of(hit.at).abs() < 1e-6
      and polygon.contains(stone.outline(), plane.spot_of(hit.at))
  })
}
