// The dialog that appears at the moment a yard is solved.
import widgets/dialog
import ../game
import ../stage
import ../travel
import ./goals { Goals }
import ./portrait { Figure }

pub view Victory() {
  var is_open = false
  live is_solved = stage.book.is_solved(game.puzzle)

  // Coming back to a yard that's already solved isn't news.
  task watch {
    restart on game.yard

    @is_open = false
    loop {
      await until not @is_solved
      await until @is_solved
      @is_open = true
    }
  }

  if @is_open and @is_solved {
    <dialog.Dialog aria-label="Solved" on.close={@is_open = false}>
      <div class="victory">
        <div class="choir">
          for dog in 0..4 { <Figure dog={dog} pose={:howling}/> }
        </div>
        <h2>"You know who starts the howling"</h2>
        <p>"You solved {game.yard.title()} in {effort()}."</p>
        <Goals/>
        <div class="row">
          <button on.click={@is_open = false}>"Stay a while"</button>
          if game.yard.next_stop() is some(next) {
            <button class="primary" autofocus on.click={travel.go_to(:trail(next))}>
              "On to {next.title}"
            </button>
          } else {
            <button class="primary" autofocus on.click={travel.go_wild(game.yard.pack())}>
              "Find a wild yard"
            </button>
          }
        </div>
      </div>
    </dialog.Dialog>
  }
}

fn effort() -> Text {
  trials = stage.book.trials.size.with_noun("trial", "trials")
  if stage.book.hints.is_empty() { return trials }
  "{trials}, with {stage.book.hints.size.with_noun("hint", "hints")}"
}
