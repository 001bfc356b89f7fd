// The question that's asked before a room is removed.
import widgets/dialog

// Only this module can make one, so code that takes one can't run unless she has agreed.
pub check Consent { pub room: Int }

pub fn ask(room: Int, title: Str) -> Consent? {
  claim if result is not none { dialog.confirm returned true }

  is_agreed = await dialog.confirm(
    "Remove “{title}”?",
    detail: "Undo can bring it back, but not once you close or reload this page.",
    accept: "Remove it",
    decline: "Keep it",
    is_destructive: true,
  )

  if is_agreed { Consent { room } } else { none }
}
