// The design that's being worked on, its history, and the part of it that's selected.
import storage
import extra/undo
import widgets/dialog
import ../design { Design }
import ../examples { Example, is_example }
import ../flight { Flight }
import ../house { Place }
import ../kept

// Earlier versions of the page saved here. It stands in until the first change.
live legacy = storage.slot("design", Example.three_rooms.design(), from_text: kept.read)

// Only this area outlasts a browser that's killed.
live saved = storage.slot(
  "design",
  @legacy.value,
  from_text: kept.read,
  area: :unsent,
  on.outside_change: catch_up(),
)

pub live was_unreadable = @saved.is_unreadable or (@saved.found is none and @legacy.is_unreadable)

pub var current = @saved.value
pub live house = @current.house
pub live flight = Flight.through(@house)

// The room that's open in the workshop, and the piece that's selected there.
var chosen_room = @current.house.start
var chosen_piece: Int? = none

pub live open_room = min(@chosen_room, @house.rooms.size - 1)
pub live room = @house.rooms[@open_room]
pub live selected = @chosen_piece.map(piece => Place { room: @open_room, piece })
pub live selected_piece = if @selected is some(place) { @house.piece_at(place) } else { none }

var history = undo.History<Design>.new(max_steps: 200)

// The design as it was before the gesture that's under way, such as a drag.
var before_gesture: Design? = none

pub live settled = @before_gesture else @current
live is_adjusted = @settled != @current
pub live can_undo = @history.can_undo() or @is_adjusted
pub live can_redo = @history.can_redo() and not @is_adjusted

pub fn open(position: Int) {
  select(none)
  @chosen_room = position
}

pub fn select(piece: Int?) {
  settle()
  @chosen_piece = piece
}

// Makes a change as one step of the history.
pub fn change(make_change: fn(edit Design)) {
  settle()
  adjust(make_change)
  settle()
}

// Makes part of a change. All the parts up to the next `settle` are one step.
pub fn adjust(make_change: fn(edit Design)) {
  if @before_gesture is none { @before_gesture = @current }
  update(make_change)
}

// Every change comes through here, so that what's saved is always what's on the screen.
fn update(make_change: fn(edit Design)) {
  var changed = @current
  make_change(edit changed)
  if changed == @current { return }
  @current = changed
  @saved.set(changed)
}

pub fn settle() {
  before = @before_gesture.take() else return
  if before != @current { @history.record(before) }
}

// Takes back the gesture that's under way.
pub fn abandon() {
  before = @before_gesture.take() else return
  update(it => it = before)
}

// The pieces may be in another order afterward, so these drop the selection.
pub fn step_back() {
  select(none)
  update(it => @history.undo(edit it))
}

pub fn step_forward() {
  select(none)
  update(it => @history.redo(edit it))
}

// Only one design is kept, so this asks before it replaces someone's own work.
pub fn start_from(replacement: Design) {
  if not is_example(@current) {
    is_agreed = await dialog.confirm(
      "Replace your own rooms?",
      detail: "Undo can bring them back, but not once you close or reload this page.",
      accept: "Replace them",
      decline: "Keep them",
      is_destructive: true,
    )

    if not is_agreed { return }
  }

  open(replacement.house.start)
  change(it => it = replacement)
}

// Another tab has saved. This tab's history goes, or Undo here would erase that tab's work.
fn catch_up() {
  select(none)
  @history.clear()
  @current = @saved.value
}
