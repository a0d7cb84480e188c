// The foot of the notebook, where the player puts the map to the test.
import icons { Icon }
import ../game
import ../huskies { name }
import ../notes
import ../rules/verdict { Verdict }
import ../stage

pub view Checker() {
  <footer class="checker wrapping-bar" class.confirmed={stage.book.is_confirmed} tabindex="-1">
    if not stage.book.is_confirmed {
      <button class="primary" on.click={notes.check_map()}>
        <Icon name={icons.paw_print}/>"Check my map"
      </button>
    }
    <p role="status" class.objection={notes.objection is not none}>{message()}</p>
  </footer>
}

fn message() -> Text {
  if stage.book.is_confirmed { return confirmation() }
  if notes.objection is some(found) { return explain(found) }
  if stage.book.failed_checks > 0 { return "Check again when you're ready." }
  if not stage.book.is_unaided() { return "Check when you're ready." }
  "Be sure first: a wrong guess costs a star."
}

fn confirmation() -> Text {
  if stage.book.is_solved(game.puzzle) { return "Your map is true, and you've met the target." }
  starters = game.puzzle.target().with_noun("starter", "starters")
  "Your map is true! Now use it to raise the whole yard with {starters}."
}

fn explain(found: Verdict) -> Text {
  match found {
    :correct => confirmation()
    :unfinished(dog) => "Every dog has a friend, and {name(dog)} has none yet. That check was free."
    :contradicted(dog, _) =>
      "The trial on the timeline shows that you have {name(dog)} wrong. That check was free."
    :overdrawn(dog) => {
      most = game.puzzle.max_friends().with_noun("friend", "friends")
      drawn = stage.book.map[dog].friends.size
      "No dog here has more than {most}, and you've given {name(dog)} {drawn}. That check was free."
    }
    :surprised(dog, _) => "Not quite. Here's a trial in which {name(dog)} defies your map."
  }
}
