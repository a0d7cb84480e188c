// The keyboard's shortcuts. Each dog answers to its initial.
import widgets/shortcuts { Command }
import ./game
import ./hints
import ./huskies { initial, name }
import ./rules/ear { Dog }
import ./rules/trial { Role }
import ./sound/volume
import ./stage

pub type Order = give(Dog, Role) | sound_siren | skip | clear | hint | mute

// As a constant, a list this long stops the page's claims from being proved.
fn general() -> List<Command<Order>> {
  [
    Command { id: :sound_siren, label: "Sound the siren", keys: "s" },
    Command { id: :skip, label: "Skip to the end", keys: "escape" },
    Command { id: :clear, label: "Clear the setup", keys: "x" },
    Command { id: :hint, label: "Hint", keys: "?" },
    Command { id: :mute, label: "Mute", keys: "m" },
  ]
}

fn commands_for(dog: Dog) -> List<Command<Order>> {
  letter = initial(dog).lower_ascii()
  [
    Command { id: :give(dog, :siren), label: "Siren for {name(dog)}", keys: letter },
    Command { id: :give(dog, :indoors), label: "Take {name(dog)} indoors", keys: "shift+{letter}" },
  ]
}

// The help lists the first dog's keys, to stand for them all.
pub live examples = commands_for(0) + general()

live commands = game.dogs.flat_map(commands_for) + general()
var listener = shortcuts.Listener()

pub fn press(event: KeyEvent) {
  if event.repeat { return }
  order = @listener.press(event, @commands) else return
  match order {
    :give(dog, role) => stage.toggle_role(dog, role)
    :sound_siren => stage.sound_siren()
    :skip => stage.skip()
    :clear => stage.clear()
    :hint => hints.ask()
    :mute => volume.toggle_mute()
  }
}
