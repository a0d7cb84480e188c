// The dialog in which the player chooses a yard.
import icons { Icon }
import widgets/dialog
import ../game
import ../rules/casebook { Star }
import ../rules/wild { Pack }
import ../rules/yards { Stop, Yard }
import ../shelf
import ../stage
import ../travel
import ./goals { StarMark }
import ./portrait { Face }

pub view Picker(on.close) {
  <dialog.Dialog class="wide-dialog" aria-label="Yards" on.close={on.close()}>
    <header class="dialog-head">
      <h2>"Along the trail"</h2>
      <button class="ghost icon" aria-label="Close" on.click={on.close()}>
        <Icon name={icons.x}/>
      </button>
    </header>
    <div class="stops">
      for stop in Stop.all {
        <StopCard
          stop={stop}
          on.choose={
            travel.go_to(:trail(stop))
            on.close()
          }
        />
      }
    </div>
    <h2>"Off the trail"</h2>
    <p class="muted">
      "A wild yard is made up on the spot. Send its address to a friend, and they get the same dogs."
    </p>
    <div class="row">
      for pack in Pack.all {
        <button
          on.click={
            travel.go_wild(pack)
            on.close()
          }
        >
          <Icon name={icons.dices}/>"New pack of {pack.size}"
        </button>
      }
    </div>
    if not shelf.wild_yards.is_empty() {
      <div class="row visited">
        <span class="muted">"Go back to"</span>
        for yard in shelf.wild_yards key yard.key() {
          <button
            class="link"
            on.click={
              travel.go_to(yard)
              on.close()
            }
          >
            {yard.title()}
          </button>
        }
      </div>
    }
    <footer>
      <button
        class="ghost"
        on.click={
          start_over()
          on.close()
        }
      >
        <Icon name={icons.rotate_ccw}/>
        "Start {game.yard.title()} over"
      </button>
    </footer>
  </dialog.Dialog>
}

action start_over() {
  skip if running

  detail = "Your trials, map and stars for {game.yard.title()} will be erased."
  if await dialog.confirm("Start over?", detail: detail, accept: "Erase", is_destructive: true) {
    travel.start_over()
  }
}

view StopCard(stop: Stop, on.choose) {
  live yard = Yard.trail(stop)
  live puzzle = @yard.puzzle()
  live stars = stage.book_for(@yard, @puzzle).stars(@puzzle)

  <button
    class="plain stop"
    aria-label={stop.title}
    aria-description="{@puzzle.size()} dogs, {@stars.size} of 3 stars"
    aria-current={if @yard == game.yard { "true" }}
    on.click={on.choose()}
  >
    <span class="faces">
      for dog in 0..@puzzle.size() { <Face dog={dog}/> }
    </span>
    <b>{stop.title}</b>
    <span class="score">
      "{@puzzle.size()} dogs"
      <span>
        for star in Star.all { <StarMark is_earned={@stars.has(star)}/> }
      </span>
    </span>
  </button>
}
