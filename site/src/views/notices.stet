// What the page has to say about the player's saved work, and the link that they came by.
import ../game
import ../saving

pub view Notices() {
  // The player may be far down the page, and a loss mustn't go unseen.
  task show_loss {
    restart on saving.lost_in

    if not saving.lost_in.is_empty() { Window.scroll_into_view("warnings") }
  }

  <div id="warnings" class="warnings" role="status">
    if game.has_broken_link { <p>"That link names no yard."</p> }
    if saving.is_all_damaged(game.yard, game.puzzle) { <p>"Your saved work couldn't be read."</p> }
    if saving.is_damaged(game.yard, game.puzzle) {
      <p>"Your saved work for {game.yard.title()} couldn't be read."</p>
    }

    for yard in saving.lost_in key yard.key() {
      <div>
        <p>
          "Some moves were lost in {yard.title()}, because another tab saved its work there first."
        </p>
        <button class="small" on.click={saving.dismiss_loss(yard)}>"Dismiss"</button>
      </div>
    }
  </div>
  if not saving.is_saved {
    <p class="unsaved" role="alert"><b>"Not saved"</b><span>"Storage is full or blocked"</span></p>
  }
}
