// The three stars that a yard offers.
import icons { Icon }
import ../game
import ../rules/casebook { Star }
import ../stage

pub view Goals(...ul) {
  <ul ... class="goals" aria-label="Goals">
    for star in Star.all { <Goal star={star}/> }
  </ul>
}

view Goal(star: Star) {
  live is_earned = stage.book.has_earned(star, game.puzzle)
  live is_lost = star == :unaided_map and not stage.book.is_unaided()

  <li class.lost={@is_lost}>
    <StarMark is_earned={@is_earned}/>
    <span>{wording(star)}</span>
    if @is_earned or @is_lost {
      <span class="sr-only">
        if @is_earned { " (done)" } else { " (missed)" }
      </span>
    }
  </li>
}

pub view StarMark(is_earned: Bool) {
  <span class="star" class.earned={is_earned}><Icon name={icons.star}/></span>
}

fn wording(star: Star) -> Text {
  match star {
    :true_map => "Draw the true map"
    :unaided_map => "Map it with no wrong guess or hint"
    :full_chorus => {
      target = game.puzzle.target()
      goal = "Raise the yard with {target.with_noun("starter", "starters")}"
      best = stage.book.fewest_starters(game.puzzle) else target
      if best == target { goal } else { "{goal} (best: {best})" }
    }
  }
}
