// The design that's being worked on, its history, and the part of it that's selected.
import extra/undo
import ../design { Design }
import ../examples
import ../flight { Flight }
import ../house { Place }

pub var current = Design { house: examples.three_rooms() }
pub live house = @current.house
pub live flight = Flight.through(@house)

// The room that's open in the workshop, and the piece that's selected there.
var chosen_room = @current.house.start
var chosen_piece: Int? = none

pub live open_room = min(@chosen_room, @house.rooms.size - 1)
pub live room = @house.rooms[@open_room]
pub live selected = @chosen_piece.map(piece => Place { room: @open_room, piece })
pub live selected_piece = if @selected is some(place) { @house.piece_at(place) } else { none }

var history = undo.History<Design>.new(max_steps: 200)

// The design as it was before the gesture that's under way, such as a drag.
var before_gesture: Design? = none

pub live settled = @before_gesture else @current
live is_adjusted = @settled != @current
pub live can_undo = @history.can_undo() or @is_adjusted
pub live can_redo = @history.can_redo() and not @is_adjusted

pub fn open(position: Int) {
  select(none)
  @chosen_room = position
}

pub fn select(piece: Int?) {
  settle()
  @chosen_piece = piece
}

// Makes a change as one step of the history.
pub fn change(make_change: fn(edit Design)) {
  settle()
  adjust(make_change)
  settle()
}

// Makes part of a change. All the parts up to the next `settle` are one step.
pub fn adjust(make_change: fn(edit Design)) {
  if @before_gesture is none { @before_gesture = @current }
  var changed = @current
  make_change(edit changed)
  @current = changed
}

pub fn settle() {
  before = @before_gesture.take() else return
  if before != @current { @history.record(before) }
}

// Takes back the gesture that's under way.
pub fn abandon() { @current = @before_gesture.take() else return }

// The pieces may be in another order afterward, so these drop the selection.
pub fn step_back() {
  select(none)
  @history.undo(edit @current)
}

pub fn step_forward() {
  select(none)
  @history.redo(edit @current)
}
