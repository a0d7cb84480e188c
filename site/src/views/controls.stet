// The bar under the yard, which starts a trial and says what's happening.
import icons { Icon }
import ../game
import ../huskies { names }
import ../rules/chorus { Chorus }
import ../rules/trial { Trial }
import ../stage

pub view Controls() {
  live is_untouched = stage.setup == Trial.quiet(game.puzzle.size())

  <div class="controls">
    <button
      class="sound"
      disabled={stage.setup.starter_count() == 0}
      on.click={stage.sound_siren()}
    >
      <Icon name={icons.siren}/>
      "Sound the siren"
    </button>
    <p role="status">{commentary()}</p>
    if stage.is_playing {
      <button class="ghost" on.click={stage.skip()}><Icon name={icons.skip_forward}/>"Skip"</button>
    } else {
      <button class="ghost" disabled={@is_untouched} on.click={stage.clear()}>
        <Icon name={icons.eraser}/>
        "Clear"
      </button>
    }
  </div>
}

fn commentary() -> Text {
  if stage.shown != stage.setup { return plan(stage.setup) }
  heard = stage.heard else return plan(stage.setup)
  if stage.beat is some(beat) { beat_by_beat(heard, beat) } else { outcome(heard, stage.setup) }
}

fn plan(trial: Trial) -> Text {
  if trial.starter_count() == 0 { return "Pick a dog to put the siren beside it." }
  starters = "Siren for {names(trial.dogs_with(:siren))}."
  indoors = trial.dogs_with(:indoors)
  setup = if indoors.is_empty() { starters } else { "{starters} Indoors: {names(indoors)}." }
  if stage.book.map.any(ear => ear.friends.is_empty()) { return setup }
  "{setup} Your map expects {chorus.run(stage.book.map, trial).voice_count()} to howl."
}

fn beat_by_beat(heard: Chorus, beat: Int) -> Text {
  if beat < 0 { return "The siren winds up…" }
  newcomers = heard.joining_on(beat)
  ending = if newcomers.size == 1 { "s" } else { "" }
  if beat == 0 { return "{names(newcomers)} start{ending}." }
  "Beat {beat}: {names(newcomers)} join{ending} in."
}

fn outcome(heard: Chorus, trial: Trial) -> Text {
  starters = trial.starter_count().with_noun("starter", "starters")
  if heard.is_full() { return "The whole yard howled, from {starters}!" }
  "{heard.voice_count()} of {heard.entries.size} howled, from {starters}."
}
