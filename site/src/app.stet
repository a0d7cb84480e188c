// Who Starts the Howling: a game of listening to sled dogs. This file lays out the page.
import widgets/dialog
import widgets/tooltips
import ./game
import ./hints
import ./keys
import ./questions
import ./saving
import ./sound/speaker { Speaker, WebSpeaker }
import ./views/coach { Coach }
import ./views/controls { Controls }
import ./views/history { History }
import ./views/masthead { Masthead }
import ./views/notebook { Notebook }
import ./views/notices { Notices }
import ./views/scene { Scene }
import ./views/victory { Victory }

with Speaker = WebSpeaker {}

// Starting over erases a casebook, even one whose map is confirmed, so the player is always asked
// about that very yard.
claim before saving.erase(yard, _) { questions.ask(yard, _, _, _) returned true }

// A hint may only cost a yard's star once the player has agreed to that, for that yard.
claim before hints.give(yard, may_cost_star) {
  if may_cost_star { questions.ask(yard, _, _, _) returned true }
}

view Page() {
  <div class="app dark" on.keydown={keys.press(event)}>
    <Masthead/>
    <Notices/>
    <Coach/>
    <main key={game.yard.key()}>
      <div class="field">
        <div class="panel"><Scene/><Controls/></div>
        <History/>
      </div>
      <Notebook/>
    </main>
    <Victory/>
    <dialog.ConfirmDialog/>
    <tooltips.Tooltips/>
  </div>
}
