// The two dials. Each starts at the bottom and runs clockwise, so noon and summer are at the top.
import icons { Icon }
import math { tau }
import ./hours
import ./letting_go { DragEnder }
import ./pilgrimage
import ./rules/calendar { Bell, Feast, Month, days_in_year, minutes_in_day }
import ./rules/clues { Span }
import ./rules/inscriptions
import ./rules/ivy
import ./rules/space { Spot, heading }
import ./rules/sun

// `count` is the number of positions in one turn. `step` is a small move, and `leap` a large one.
table Scale | label: Str | count: Int     | step: Int | leap: Int | back: Str             | onward: Str {
  day       | "Day"      | days_in_year   | 1         | 10        | "A day earlier"       | "A day later"
  hour      | "Hour"     | minutes_in_day | 2         | 30        | "Two minutes earlier" | "Two minutes later"
}

const track_radius = 86.0
const letter_radius = 68.0

// The dials mark the days and the hours that this allows.
live clue = pilgrimage.chain.current()?.binding_clue()

fn Scale.spot_at(self, position: Int, radius: F64, shift: F64 = 0.0) -> Spot {
  heading(tau * ((F64(position) + shift) / F64(@count) + 0.25)) * radius
}

fn Scale.describe(self, allowed: Span) -> Text {
  (first, last) = match self {
    :day => (calendar.date_text(allowed.first), calendar.date_text(allowed.last))
    :hour => (calendar.clock_text(allowed.first), calendar.clock_text(allowed.last))
  }

  if first == last {
    "The verse allows only {first}."
  } else {
    "The verse allows {first} to {last}."
  }
}

fn Scale.position_under(self, event: PointerEvent) -> Int {
  angle = (event.width / 2.0 - event.x).atan2(event.y - event.height / 2.0)
  (angle / tau * F64(@count)).round().to_int_clamped(-@count, @count)
}

pub view Dials() {
  <section class="dials" aria-label="Dials">
    <DayDial/>
    <HourDial/>
    <button
      class="pass icon"
      aria-label="Let the hours pass"
      data-tip="Let the hours pass"
      aria-pressed={hours.is_passing}
      on.click={hours.toggle_passing()}
    >
      <Icon name={if hours.is_passing { icons.pause } else { icons.play }}/>
    </button>
  </section>
}

view DayDial() {
  live day = hours.time.day
  live allowed = @clue?.days.span()

  <Dial
    scale={:day}
    position={@day}
    reading={calendar.date_text(@day)}
    note={calendar.feast_on(@day)?.title else calendar.season_of(@day).name}
    allowed={@allowed}
    on.turn={hours.set_day(value)}
  >
    <Band class="ivy" scale={:day} from={ivy.first_bud} to={ivy.last_leaf}/>
    for month in Month.all {
      at = Scale.day.spot_at(month.first_day + 15, letter_radius)
      <text class="letter" x={at.x} y={at.y}>{month.title.first_bytes(1)}</text>
    }
    for feast in Feast.all {
      at = Scale.day.spot_at(feast.day, track_radius)
      <circle class="stud" cx={at.x} cy={at.y} r="2.2"/>
    }
  </Dial>
}

view HourDial() {
  live minute = hours.time.minute
  live daylight = sun.daylight(hours.time.day)
  live allowed = @clue?.hours.span()

  <Dial
    scale={:hour}
    position={@minute}
    reading={calendar.clock_text(@minute)}
    note={inscriptions.bell_words(@minute)}
    allowed={@allowed}
    on.turn={hours.set_minute(value)}
  >
    <Band class="daylight" scale={:hour} from={@daylight.0} to={@daylight.1}/>
    for bell in Bell.all {
      letter = Scale.hour.spot_at(bell.hour * 60, letter_radius)
      stud = Scale.hour.spot_at(bell.hour * 60, track_radius)
      <text class="letter" x={letter.x} y={letter.y}>"{bell.hour}"</text>
      <circle class="stud" cx={stud.x} cy={stud.y} r="2.2"/>
    }
  </Dial>
}

view Band(scale: Scale, from: Int, to: Int, ...path) {
  (start, end) = (scale.spot_at(from, track_radius), scale.spot_at(to, track_radius))
  large_arc = if 2 * (to - from) > scale.count { 1 } else { 0 }
  <path
    d="M {start.x} {start.y} A {track_radius} {track_radius} 0 {large_arc} 1 {end.x} {end.y}"
    ...
  />
}

// This lies inside the track, apart from the bands, and reaches far enough in that the knob can't
// hide a single day.
view Allowed(scale: Scale, span: Span) {
  (inner, outer) = (58.0, 78.0)
  (a, b) =
    (scale.spot_at(span.first, outer, shift: -0.5), scale.spot_at(span.last, outer, shift: 0.5))
  (c, d) = (b * inner / outer, a * inner / outer)
  large_arc = if 2 * (span.last - span.first).floor_mod(scale.count) >= scale.count { 1 } else { 0 }

  <path
    class="allowed"
    d="M {a.x} {a.y} A {outer} {outer} 0 {large_arc} 1 {b.x} {b.y} L {c.x} {c.y} A {inner} {inner} 0 {large_arc} 0 {d.x} {d.y} Z"
  />
}

view Dial(
  scale: Scale,
  position: Int,
  reading: Str,
  note: Str,
  allowed: Span?,
  children: view(),
  on.turn: Int,
) {
  var is_held = false

  fn grab(event: PointerEvent) {
    // The middle has no direction to speak of, so a press there would throw the dial anywhere.
    from_middle = (event.x - event.width / 2.0).hypot(event.y - event.height / 2.0)
    @is_held = event.button == 0 and from_middle > event.width / 4.0
    if @is_held { on.turn(scale.position_under(event)) }
  }

  fn turn_by_key(event: KeyEvent) {
    if event.ctrl or event.alt or event.meta { return }
    step = if event.shift { scale.leap } else { scale.step }
    match event.key {
      "ArrowRight" | "ArrowUp" => on.turn(position + step)
      "ArrowLeft" | "ArrowDown" => on.turn(position - step)
      "PageUp" => on.turn(position + scale.leap)
      "PageDown" => on.turn(position - scale.leap)
      "Home" => on.turn(0)
      "End" => on.turn(scale.count - 1)
      else => return
    }

    event.prevent_default()
    event.stop_propagation()
  }

  knob = scale.spot_at(position, track_radius)

  <div class="dial">
    <svg
      viewBox="-100 -100 200 200"
      role="slider"
      tabindex="0"
      aria-label={scale.label}
      aria-valuemin="0"
      aria-valuemax={scale.count - 1}
      aria-valuenow={position}
      aria-valuetext="{reading}, {note}"
      aria-description={allowed.map(span => scale.describe(span))}
      on.pointerdown={grab(event)}
      on.pointermove={if @is_held { on.turn(scale.position_under(event)) }}
      on.pointerup={@is_held = false}
      on.pointercancel={@is_held = false}
      on.keydown={turn_by_key(event)}
    >
      <circle class="face" r="96"/>
      <circle class="track" r={track_radius}/>
      if allowed is some(span) { <Allowed scale={scale} span={span}/> }
      children()
      <text class="reading" y="-6">{reading}</text>
      <text class="note" y="16">{note}</text>
      <circle class="knob" cx={knob.x} cy={knob.y} r="11"/>
    </svg>
    <DragEnder on.end={@is_held = false}/>
    <button
      class="icon ghost small"
      aria-label={scale.back}
      data-tip={scale.back}
      on.click={on.turn(position - scale.step)}
    >
      <Icon name={icons.minus}/>
    </button>
    <span aria-hidden="true">{scale.label}</span>
    <button
      class="icon ghost small"
      aria-label={scale.onward}
      data-tip={scale.onward}
      on.click={on.turn(position + scale.step)}
    >
      <Icon name={icons.plus}/>
    </button>
  </div>
}
