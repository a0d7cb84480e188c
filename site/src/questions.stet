// Asking the player before a step that can't be undone.
import widgets/dialog
import ./rules/yards { Yard }

// Whether the player says yes to a question about this yard. The question stays until it's answered
// or its caller is stopped, so each caller has a task that stops it when another yard opens.
pub fn ask(_yard: Yard, title: Str, detail: Str, accept: Str) -> Bool {
  claim if result { dialog.confirm returned true }

  await dialog.confirm(title, detail: detail, accept: accept, is_destructive: true)
}
