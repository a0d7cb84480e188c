// Who Starts the Howling: a game of listening to sled dogs. This file lays out the page.
import widgets/tooltips
import ./sound/speaker { Speaker, WebSpeaker }
import ./views/controls { Controls }
import ./views/masthead { Masthead }
import ./views/notebook { Notebook }
import ./views/scene { Scene }
import ./views/timeline { Timeline }

with Speaker = WebSpeaker {}

view Page() {
  <div class="app dark">
    <Masthead/>
    <main>
      <div class="field">
        <div class="panel"><Scene/><Controls/></div>
        <div class="panel"><Timeline/></div>
      </div>
      <Notebook/>
    </main>
    <tooltips.Tooltips/>
  </div>
}
