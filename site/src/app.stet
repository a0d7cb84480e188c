// Who Starts the Howling: a game of listening to sled dogs. This file lays out the page.
import widgets/tooltips
import ./views/controls { Controls }
import ./views/scene { Scene }
import ./views/timeline { Timeline }

view Page() {
  <div class="app dark">
    <header class="masthead"><h1>"Who Starts the Howling"</h1></header>
    <main>
      <div class="field">
        <div class="panel"><Scene/><Controls/></div>
        <div class="panel"><Timeline/></div>
      </div>
    </main>
    <tooltips.Tooltips/>
  </div>
}
