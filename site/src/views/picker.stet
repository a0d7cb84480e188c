// The dialog in which the player chooses a yard.
import icons { Icon }
import widgets/dialog
import ../game
import ../rules/casebook { Star }
import ../rules/puzzle { Puzzle }
import ../rules/wild { Pack }
import ../rules/yards { Stop, Yard }
import ../saving
import ../stage
import ../travel
import ./goals { StarMark }
import ./portrait { Face }

pub view Picker(on.close) {
  <dialog.Dialog class="wide-dialog" aria-label="Yards" on.close={on.close()}>
    <header class="dialog-head">
      <h2>"Along the trail"</h2>
      <button class="ghost icon" aria-label="Close" on.click={on.close()}>
        <Icon name={icons.x}/>
      </button>
    </header>
    <div class="stops">
      for stop in Stop.all {
        <YardCard
          yard={:trail(stop)}
          on.choose={
            travel.go_to(:trail(stop))
            on.close()
          }
        />
      }
    </div>
    <h2>"Off the trail"</h2>
    <p class="muted">
      "A wild yard is made up on the spot. Send its address to a friend, and they get the same dogs."
    </p>
    <div class="row">
      for pack in Pack.all {
        <button
          on.click={
            travel.go_wild(pack)
            on.close()
          }
        >
          <Icon name={icons.dices}/>"New pack of {pack.size}"
        </button>
      }
    </div>
    if not saving.wild_yards.is_empty() {
      <WildYards
        on.choose={
          travel.go_to(value)
          on.close()
        }
      />
    }
    <footer>
      <button
        class="ghost"
        on.click={
          travel.start_over()
          on.close()
        }
      >
        <Icon name={icons.rotate_ccw}/>
        "Start {game.yard.title()} over"
      </button>
    </footer>
  </dialog.Dialog>
}

// A wild yard has to be made up again to be scored, which takes about 10 ms for ten dogs. So that a
// long list opens at once, only this many are scored at first, and then one on each frame.
const scored_at_once = 6

view WildYards(on.choose: Yard) {
  var scored = scored_at_once

  task score_the_rest {
    run while @scored < saving.wild_yards.size

    loop {
      _ = await Window.next_frame()
      @scored += 1
    }
  }

  <p class="muted visited">"Go back to"</p>
  <div class="stops">
    for at, yard in saving.wild_yards key yard.key() {
      <YardCard yard={yard} is_scored={at < @scored} on.choose={on.choose(yard)}/>
    }
  </div>
}

data Score { stars: List<Star>, hints: Size }

view YardCard(yard: Yard, is_scored: Bool = true, on.choose) {
  live puzzle: Puzzle? = if is_scored { yard.puzzle() } else { none }
  live score: Score? = @puzzle.map(made => {
    book = stage.book_for(yard, made)
    Score { stars: book.stars(made), hints: book.hints.size }
  })

  <button
    class="plain stop"
    aria-label={yard.title()}
    aria-description={describe(yard, @score)}
    aria-current={if yard == game.yard { "true" }}
    aria-busy={not is_scored}
    on.click={on.choose()}
  >
    if yard is :trail(_) {
      <span class="faces">
        for dog in 0..yard.size() { <Face dog={dog}/> }
      </span>
    }
    <b>{yard.title()}</b>
    <span class="score">
      "{yard.size()} dogs"
      if @score is some(score) {
        <span>
          for star in Star.all { <StarMark is_earned={score.stars.has(star)}/> }
        </span>
      }
    </span>
    if @score is some(score) and score.hints > 0 {
      <span class="score">{score.hints.with_noun("hint", "hints")}</span>
    }
  </button>
}

fn describe(yard: Yard, score: Score?) -> Text {
  known = score else return "{yard.size()} dogs"
  text = "{yard.size()} dogs, {known.stars.size} of 3 stars"
  if known.hints == 0 { text } else { "{text}, {known.hints.with_noun("hint", "hints")}" }
}
