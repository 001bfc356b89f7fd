// The twist dial. It turns freely in the hand, and settles on a whole number when it's let go.
import ../captions
import ../design { max_twist }
import ../plane { Point }
import ./playback
import ./studio

const degrees_per_notch = 42.0

var held: F64? = none
live wanted = @held else F64(studio.current.twist)

// The twist that's on the screen, which glides after the dial.
pub var shown = F64(studio.current.twist)
pub live is_gliding = @shown != @wanted

task glide {
  run while @is_gliding

  var last_frame = await Window.next_frame()
  while not playback.prefers_stillness() and (@shown - @wanted).abs() > 0.001 {
    now = await Window.next_frame()
    @shown = @wanted + (@shown - @wanted) * ((last_frame - now) / 90.0).exp()
    last_frame = now
  }

  @shown = @wanted
}

fn turn_to(notch: Int) {
  if studio.flight is none { return }
  studio.change(it => it.twist = notch.clamp(-max_twist, max_twist))
}

fn point_toward(event: PointerEvent) {
  upward = Point(event.height / 2.0 - event.y, event.x - event.width / 2.0)

  // Close to the middle, the least movement would swing the dial right round.
  if upward.length() < 8.0 { return }
  @held = (upward.angle().to_degrees() / degrees_per_notch).clamp(-F64(max_twist), F64(max_twist))
}

fn grab(event: PointerEvent) {
  if event.button != 0 or studio.flight is none { return }
  @held = @wanted
  point_toward(event)
}

fn let_go() {
  twist = @held.take() else return
  turn_to(twist.round().to_int_clamped())
}

fn press(event: KeyEvent) {
  match event.key {
    "ArrowRight" | "ArrowUp" => turn_to(studio.current.twist + 1)
    "ArrowLeft" | "ArrowDown" => turn_to(studio.current.twist - 1)
    "Home" => turn_to(-max_twist)
    "End" => turn_to(max_twist)
    else => return
  }

  event.prevent_default()
}

pub view Dial() {
  <div class="dial">
    <svg
      viewBox="-50 -50 100 100"
      role="slider"
      tabindex="0"
      aria-label="Twist"
      aria-valuemin={-max_twist}
      aria-valuemax={max_twist}
      aria-valuenow={studio.current.twist}
      aria-valuetext={captions.twist(studio.current.twist)}
      aria-disabled={studio.flight is none}
      on.pointerdown={grab(event)}
      on.pointermove={if @held is not none { point_toward(event) }}
      on.pointerup={let_go()}
      on.pointercancel={@held = none}
      on.keydown={press(event)}
    >
      for notch in -max_twist..=max_twist {
        at = Point.polar(42.0, (F64(notch) * degrees_per_notch - 90.0).to_radians())
        <text x={at.x} y={at.y} class.chosen={notch == studio.current.twist}>"{notch.abs()}"</text>
      }
      <circle r="31"/>
      <g transform="rotate({@shown * degrees_per_notch})">
        <polyline points={coil(@shown)}/>
        <path d="M0 -34 l4 9 h-8 z"/>
      </g>
      <text y="43" class="name">"Twist"</text>
    </svg>
  </div>
}

// A line from the dial's pointer to its middle, which curls up as the picture does.
fn coil(twist: F64) -> Text {
  points = List.filled_by(60, i => {
    along = F64(i) / 59.0
    Point(0, -25) * Point(-2.6 * along, -5.0 * twist * along).exp()
  })

  points.map(point => "{point.x.to_fixed(2)},{point.y.to_fixed(2)}").join(" ")
}
