// Asking the player before a step that can't be undone.
import runs
import widgets/dialog
import ./game
import ./rules/yards { Yard }

// Whether the player says yes to a question about this yard, which is the open one. app.stet's
// claims go by `yard` to say what each yes is for.
//
// If another yard opens first, the question lapses: it's taken away, and the action that asked is
// stopped, so this never returns. A `race` would do that too, but the claim couldn't be proved.
pub fn ask(yard: Yard, title: Str, detail: Str, accept: Str) -> Bool {
  claim if result { dialog.confirm returned true }

  asker = runs.current() else panic("only a run can wait")
  lapse = runs.start(() => {
    await until game.yard != yard
    asker.stop()
  })

  _answered = on_exit(() => lapse.stop())
  await dialog.confirm(title, detail: detail, accept: accept, is_destructive: true)
}
