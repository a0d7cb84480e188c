// The Hint button, and what it says.
import icons { Icon }
import ../game
import ../hints
import ../huskies { name }
import ../rules/hint { Hint }
import ../stage

pub view HintBar() {
  live is_solved = stage.book.is_solved(game.puzzle)
  live count = stage.book.hints.size

  if not @is_solved or @count > 0 {
    <div class="hint-bar" tabindex="-1">
      if not @is_solved {
        <button on.click={hints.ask()}><Icon name={icons.lightbulb}/>"Hint"</button>
      }
      <p class="hint" role="status">
        if hints.standing is some(standing) { {wording(standing)} }
      </p>
      if @count > 0 {
        <span class="hint-count">{@count.with_noun("hint", "hints")}</span>
      }
    </div>
  }
}

fn wording(given: Hint) -> Text {
  match given {
    :fact(dog, :listens_to(friend)) => "{name(dog)} must listen to {name(friend)}."
    :fact(dog, :ignores(stranger)) => "{name(dog)} can't listen to {name(stranger)}."
    :fact(dog, :needs(threshold)) => "{name(dog)} must need {threshold}."
    :question(dog, _, yes, no) =>
      "Will {name(dog)} join on beat 1? Explanations: {yes} yes, {no} no."
    :check_map => "Check your map."
    :start(dog, _) => "Start {name(dog)}."
    :sound_siren(_) => "Sound the siren."
  }
}
