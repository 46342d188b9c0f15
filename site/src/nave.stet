// The view into the chapel, and what the pointer does there.
import browser
import extra/gestures
import ./letting_go { DragEnder }
import ./paint/camera { Camera }
import ./painting
import ./rules/chapel { Hit }
import ./rules/space { spot }
import ./rules/stones { Stone }
import ./walking

pub view Nave() {
  var pointers = gestures.Pointers.new()
  var pointed_at: Stone? = none

  // Once she moves, the pointer is over something else.
  task forget_stone {
    restart on walking.visitor

    @pointed_at = none
  }

  <canvas
    class="chapel"
    class.on-stone={@pointed_at is not none}
    role="img"
    tabindex="0"
    aria-label="Inside the chapel"
    on.mount={await painting.keep_painted(element)}
    on.pointerdown={if event.button == 0 { @pointers.press(event) }}
    on.pointermove={
      if @pointers.move(event) is some(motion) { drag(motion, event) }
      @pointed_at = stone_under(event)
    }
    on.pointerleave={@pointed_at = none}
    on.pointerup={if @pointers.lift(event) { walk_toward(event) }}
    on.pointercancel={@pointers.cancel(event)}
  ></canvas>
  <DragEnder on.end={@pointers = gestures.Pointers.new()}/>
  <canvas class="dust" aria-hidden="true" on.mount={await painting.stir_dust(element)}></canvas>
  if @pointed_at is some(stone) { <p class="pointed-at">"Walk to {stone.title()}"</p> }
}

fn camera_for(event: PointerEvent) -> Camera {
  Camera(walking.visitor, spot(event.width, event.height))
}

// The chapel follows the pointer, as if it were being pulled along.
fn drag(motion: gestures.Motion, event: PointerEvent) {
  pixels_a_radian = camera_for(event).focal_length
  walking.look(motion.dx / pixels_a_radian, motion.dy / pixels_a_radian)
}

fn hit_under(event: PointerEvent) -> Hit? {
  lens = camera_for(event)
  chapel.first_hit(lens.eye, lens.ray_through(spot(event.x, event.y)))
}

fn stone_under(event: PointerEvent) -> Stone? { stones.struck_by(try hit_under(event)) }

fn walk_toward(event: PointerEvent) {
  hit = hit_under(event) else return
  if stones.struck_by(hit) is some(stone) {
    walking.go_to_stone(stone)
  } else {
    walking.go_to(hit.at.xy())
  }
}
