// Gets her consent to remove a room.
import widgets/dialog
import widgets/toasts
import ../house { Room }
import ./studio

// Only this module can make one, so code that takes one can't run unless she has agreed.
pub check Consent { pub room: Int }

// Returns none if she declines, or if the room at this position is no longer the one she was asked
// about. The answer is good only until the next wait.
pub fn ask(room: Int) -> Consent? {
  claim if result is not none { dialog.confirm returned true }

  rooms_when_asked = copy studio.house.rooms
  is_agreed = await dialog.confirm(
    "Remove “{rooms_when_asked[room].title()}”?",
    detail: "Undo can bring it back, but not once you close or reload this page.",
    accept: "Remove it",
    decline: "Keep it",
    is_destructive: true,
  )

  if not is_agreed { return none }
  if not is_same_room(room, rooms_when_asked, studio.house.rooms) {
    toasts.show(
      "The rooms changed while you were deciding, so none was removed.",
      kind: :warning,
      duration: 10s,
    )

    return none
  }

  Consent { room }
}

// Another tab may have changed the room, or moved another into its place.
fn is_same_room(room: Int, before: [Room], now: [Room]) -> Bool {
  now.size == before.size and now[room] == before[room]
}
