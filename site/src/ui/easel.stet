// The open room, in which pieces are selected, moved, resized and turned.
import ../arranging { Grip, dragged, half_extent }
import ../captions
import ../house { Place }
import ../piece { Piece, Pose, room_half_height, room_half_width }
import ../plane { Point }
import ./furnishing
import ./inspector
import ./painter { Picture }
import ./studio

data Drag { place: Place, grip: Grip, pose: Pose, press: PointerEvent }

// A press reaches the part that's gripped first, and then the room, which knows where it was.
var gripped: Grip? = none
var drag: Drag? = none

// Where the pointer is in the room, as the room lay at the press. It may have been scrolled or
// pushed aside since, and that mustn't move a piece.
fn Drag.point_of(self, event: PointerEvent) -> Point {
  slid = Point(event.client_x - @press.client_x, event.client_y - @press.client_y)
  ((Point(@press.x, @press.y) + slid) * 2.0 - Point(@press.width, @press.height))
    * F64(room_half_width) / @press.width
}

fn press(event: PointerEvent) {
  grip = @gripped.take() else return studio.select(none)
  (some(place), some(piece)) = (studio.selected, studio.selected_piece) else return
  studio.settle()
  if event.button == 0 { @drag = Drag { place, grip, pose: piece.pose, press: event } }
}

fn move(event: PointerEvent) {
  held = @drag else return

  // A key may have removed the piece, or undone it, in the middle of the drag.
  if held.press.id != event.id or studio.selected != held.place { return }
  (from, to) = (held.point_of(held.press), held.point_of(event))
  furnishing.adjust(it => it.posed(dragged(held.pose, held.grip, from, to)))
}

fn drop() {
  @drag = none
  studio.settle()
}

fn cancel() {
  if @drag.take() is not none { studio.abandon() }
}

fn press_key(event: KeyEvent) {
  step = if event.shift { 20 } else { 2 }
  match event.key {
    "ArrowLeft" => furnishing.nudge(-step, 0)
    "ArrowRight" => furnishing.nudge(step, 0)
    "ArrowUp" => furnishing.nudge(0, -step)
    "ArrowDown" => furnishing.nudge(0, step)
    "Escape" if @drag is not none => cancel()
    "Escape" => studio.select(none)
    else => return
  }

  event.prevent_default()
}

pub view Easel() {
  <div class="easel">
    <Picture house={studio.house} subject={:room(studio.open_room)} label="The open room"/>
    <svg
      viewBox="{-room_half_width} {-room_half_height} {2 * room_half_width} {2 * room_half_height}"
      role="group"
      aria-label="Pieces"
      tabindex="-1"
      on.pointerdown={press(event)}
      on.pointermove={move(event)}
      on.pointerup={drop()}
      on.pointercancel={cancel()}
      on.keydown={press_key(event)}
    >
      for position in studio.room.back_to_front(studio.flight?.way_in(studio.open_room)) {
        piece = studio.room.pieces.get(position) else continue
        <Target piece={piece} position={position}/>
      }
      if studio.selected_piece is some(piece) { <Handles piece={piece}/> }
    </svg>
  </div>
}

view Target(piece: Piece, position: Int) {
  half = half_extent(piece)

  <rect
    class="target"
    transform="translate({piece.pose.x} {piece.pose.y}) rotate({piece.pose.turn})"
    x={-half.x}
    y={-half.y}
    width={2.0 * half.x}
    height={2.0 * half.y}
    role="button"
    tabindex="0"
    aria-label={captions.piece_name(studio.house, piece)}
    on.focus={studio.select(position)}
    on.keydown.space.prevent={studio.select(position)}
    on.keydown.enter={
      studio.select(position)
      inspector.take_focus()
    }
    on.pointerdown={
      studio.select(position)
      @gripped = :move
    }
    // A tap's mousedown comes after the finger has lifted, and goes to whatever is there by then.
    // If that's another piece, it mustn't take the focus, which would select it.
    on.mousedown={if studio.selected?.piece != position { event.prevent_default() }}
  />
}

view Handles(piece: Piece) {
  half = half_extent(piece)

  <g transform="translate({piece.pose.x} {piece.pose.y}) rotate({piece.pose.turn})">
    <rect class="outline" x={-half.x} y={-half.y} width={2.0 * half.x} height={2.0 * half.y}/>
    // This one reaches a piece that's hidden behind another.
    <circle class="handle move" r="9" on.pointerdown={@gripped = :move}/>
    <circle class="handle turn" cy={-half.y - 8.0} r="13" on.pointerdown={@gripped = :turn}/>
    <rect
      class="handle resize"
      x={half.x - 6.0}
      y={half.y - 6.0}
      width="24"
      height="24"
      on.pointerdown={@gripped = :resize}
    />
  </g>
}
