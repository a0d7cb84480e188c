// Who Starts the Howling: a game of listening to sled dogs. This file lays out the page.
import widgets/dialog
import widgets/tooltips
import ./game
import ./hints
import ./keys
import ./shelf
import ./sound/speaker { Speaker, WebSpeaker }
import ./views/coach { Coach }
import ./views/controls { Controls }
import ./views/history { History }
import ./views/masthead { Masthead }
import ./views/notebook { Notebook }
import ./views/scene { Scene }
import ./views/victory { Victory }

with Speaker = WebSpeaker {}

// Starting over erases a casebook, even one whose map is confirmed, so the player is always asked.
claim before shelf.erase(_, _) { dialog.confirm returned true }

// A hint may only cost a star once the player has agreed to that.
claim before hints.give(may_cost_star) {
  if may_cost_star { dialog.confirm returned true }
}

view Page() {
  <div class="app dark" on.keydown={keys.press(event)}>
    <Masthead/>
    <Coach/>
    <main key={game.yard.key()}>
      <div class="field">
        <div class="panel"><Scene/><Controls/></div>
        <History/>
      </div>
      <Notebook/>
    </main>
    <Victory/>
    <dialog.ConfirmDialog/>
    <tooltips.Tooltips/>
  </div>
}
