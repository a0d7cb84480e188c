// Setting up a trial, and playing its chorus beat by beat.
import ./game
import ./rules/casebook { Casebook }
import ./rules/chorus { Chorus }
import ./rules/ear { Dog }
import ./rules/puzzle { Puzzle }
import ./rules/trial { Role, Trial }
import ./rules/yards { Yard }
import ./saving
import ./sound/volume

pub const beat_length = 900ms

// The siren winds up for a beat, before the starters answer it on beat 0.
const wind_up = -1

pub var setup = Trial.quiet(game.puzzle.size())

live saved_book = saving.book(game.yard, game.puzzle)

// The trials that the timeline can show, including one that's still playing.
pub live trials = @saved_book.trials

// The trial on the timeline. Until one is played, that's the last in the casebook.
var chosen: Trial? = none

pub live shown: Trial? = if @chosen is some(trial) and @trials.has(trial) {
  trial
} else {
  @trials.last()
}

// This counts the times that a trial has been put on the timeline, for views that follow along.
pub var showings = 0

// The beat that's playing, if the shown trial is.
pub var beat: Int? = none
pub live is_playing = @beat is not none

// This counts the choruses that have played to their end, or been skipped.
pub var endings = 0

// As much of the shown trial's chorus as has been played.
pub live heard: Chorus? = @shown.map(trial => {
  whole = chorus.run(game.puzzle.ears, trial)
  if @beat is some(now) { whole.until(now) } else { whole }
})

// A new trial is saved as it starts, but the page draws nothing from it until it has played.
var unheard: Trial? = none
pub live book = if @unheard is some(trial) { @saved_book.without(trial) } else { @saved_book }

// The same, for a yard that may not be the open one.
pub fn book_for(yard: Yard, puzzle: Puzzle) -> Casebook {
  if yard == game.yard { @book } else { saving.book(yard, puzzle) }
}

pub fn is_howling(dog: Dog) -> Bool {
  @is_playing and @heard is some(so_far) and so_far.entries[dog] is not none
}

pub fn toggle_role(dog: Dog, role: Role) {
  skip()
  @setup.toggle(dog, role)
  if @setup.roles[dog] == :siren { volume.play(:yip(dog)) }
}

pub fn arrange(trial: Trial) {
  skip()
  @setup = trial
}

pub fn clear() { arrange(Trial.quiet(game.puzzle.size())) }

pub fn reset() {
  clear()
  @chosen = none
}

pub fn sound_siren() {
  trial = copy @setup
  if trial.starter_count() == 0 { return }
  is_new = not @book.trials.has(trial)
  game.write(book => book.record(trial))
  play(trial, is_new)
}

// Puts a trial that's been heard back on the timeline and in the yard, without playing it.
pub fn show(trial: Trial) {
  skip()
  bring_on(trial)
}

fn bring_on(trial: Trial) {
  @setup = trial
  @chosen = trial
  @showings += 1
}

pub action play(trial: Trial, is_new: Bool) {
  restart if running

  volume.play(:hush)
  bring_on(trial)
  @unheard = if is_new { trial } else { none }
  whole = chorus.run(game.puzzle.ears, trial)
  for now in wind_up..=whole.last_beat() {
    @beat = now
    volume.play(if now == wind_up { :siren } else { :drum })
    for dog in whole.joining_on(now) { volume.play(:howl(dog)) }
    await sleep(beat_length)
  }

  // The last voices get time to ring, and a full chorus a little more.
  await sleep(if whole.is_full() { beat_length * 2 } else { beat_length })
  finish()
}

// Each dog calls out in turn.
pub action cheer() {
  restart if running

  for dog in copy game.dogs {
    volume.play(:yip(dog))
    await sleep(130ms)
  }
}

// Goes straight to the end of the chorus, if one is playing.
pub fn skip() {
  play.stop()
  finish()
}

fn finish() {
  volume.play(:hush)
  if @is_playing { @endings += 1 }
  @beat = none
  @unheard = none
}
