import ../rules/space { spot }
import ../rules/visitor { Visitor, can_stand }

fn depth_of(block: Block, eye: Point, ray: Point) -> F64? {
  if not block.solid.is_near_line(eye, ray, 0.0) { return none }
  block.solid.faces.filter_map(face => face.struck_at(eye, ray)).min()
}

// A block that's painted out of turn shows, with its light, through the one in front of it.
test "from all over the chapel, the nearest block on a line of sight is painted last" {
  set_time_limit(120s)
  at = spot(0.503 + F64(each(0..18)), 0.007 + 0.5 * F64(each(-9..=9)))
  if not can_stand(at) { return }
  eye = Visitor(at).eye()
  order = back_to_front(eye)
  for block in chapel.blocks {
    // A block's first two faces are its ends, which have all of its corners.
    for corner in block.solid.faces[..2].flat_map(face => face.corners) {
      ray = (corner.mix(block.solid.center, 0.1) - eye).normalize_or_zero()
      depths = order.filter_map(i => depth_of(chapel.blocks[i], eye, ray))
      on_top = depths.last() else panic("the ray was aimed at a block")
      expect depths.all(depth => depth > on_top - 1e-6)
    }
  }
}
