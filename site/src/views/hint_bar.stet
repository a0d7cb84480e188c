// The Hint button, and what it says.
import icons { Icon }
import ../game
import ../hints
import ../huskies { name, names }
import ../rules/hint { Hint }
import ../stage

pub view HintBar() {
  live is_solved = stage.book.is_solved(game.puzzle)
  live count = stage.book.hints.size

  if not @is_solved or @count > 0 {
    <div id="hint-bar" class="hint-bar" tabindex="-1">
      if not @is_solved {
        <button on.click={hints.ask()}><Icon name={icons.lightbulb}/>"Hint"</button>
      }
      <p class="hint" role="status">
        if hints.standing is some(standing) { {wording(standing)} }
      </p>
      if @count > 0 {
        <span class="hint-count">{@count.with_noun("hint", "hints")}</span>
      }

      // On a phone the yard is far above, so a hint's setup is named here, and can be run from
      // here.
      if hints.standing is some(standing) and standing.sirens() is some(sirens) {
        <button class="run" on.click={hints.run_setup()}>
          <Icon name={icons.siren}/>"Sound it for {names(sirens)}"
        </button>
      }
    </div>
  }
}

fn wording(given: Hint) -> Text {
  match given {
    :fact(dog, :listens_to(friend)) => "{name(dog)} must listen to {name(friend)}."
    :fact(dog, :ignores(stranger)) => "{name(dog)} can't listen to {name(stranger)}."
    :fact(dog, :needs(threshold)) => "{name(dog)} must need {threshold}."
    :question(dog, _, yes, no) =>
      "Will {name(dog)} join on beat 1? Explanations: {yes} yes, {no} no."
    :check_map => "Check your map."
    :start(dog, _) => "Start {name(dog)}."
    :sound_siren(_) => "Sound the siren."
  }
}
