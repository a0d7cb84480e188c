// The page's way to the loudspeaker. It's a port, so that a test can listen in.
import browser
import ../rules/ear { Dog }
import ./synth { Howl, Siren, Synth }
import ./voices { voice }

pub type Sound =
  | siren
  | drum
  // The dog starts, and keeps howling until a hush.
  | howl(Dog)
  // The dog gives one short call.
  | yip(Dog)
  | hush

pub port Speaker {
  play(sound: Sound)
}

pub data WebSpeaker {}

pub WebSpeaker is Speaker {
  fn play(self, sound: Sound) { synthesize(sound) }
}

// A browser allows sound only after a click or a key press, so this is made for the first sound.
var output: (AudioContext, Synth)? = none
var howls = List<Howl>()
var sirens = List<Siren>()

fn synthesize(sound: Sound) {
  if @output is none and sound != :hush and window.supports("AudioContext") {
    fresh = AudioContext()
    @output = (fresh, Synth(fresh))
  }

  (context, synth) = @output else return
  if context.state != :running { wake(context) }
  match sound {
    :siren => @sirens.push(synth.siren())
    :drum => synth.drum()
    :howl(dog) => @howls.push(synth.howl(voice(dog), pan(dog)))
    :yip(dog) => synth.release(synth.howl(voice(dog), pan(dog)), 0.16, 0.2)
    :hush => {
      while @howls.pop() is some(howl) { synth.release(howl, 0.0, 0.8) }
      while @sirens.pop() is some(siren) { synth.cut_off(siren) }
    }
  }
}

// A phone suspends a page's sound when it's put away, and doesn't always bring it back.
action wake(context: AudioContext) {
  restart if running

  await context.resume() catch _ { return }
}

// Spreading the dogs from left to right makes their voices easier to tell apart.
fn pan(dog: Dog) -> F64 { F64(dog % 5) * 0.3 - 0.6 }
