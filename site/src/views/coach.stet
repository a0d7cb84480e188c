// A line of advice that leads a new player through the first two yards.
import icons { Icon }
import ../game
import ../stage

pub view Coach() {
  if advice() is some(text) {
    <p class="coach"><Icon name={icons.lightbulb}/><span>{text}</span></p>
  }
}

fn advice() -> Text? {
  if stage.book.is_solved(game.puzzle) { return none }
  match game.yard {
    :trail(:first_snow) => first_lesson()
    :trail(:it_takes_two) =>
      "A dog may now need two friends howling at once. Try two sirens, and set “Needs” on its page."
    else => none
  }
}

fn first_lesson() -> Text {
  book = stage.book
  if book.is_confirmed {
    return "Follow your arrows. Which one dog would set off all the others?"
  }

  if book.trials.is_empty() {
    return "Every dog howls when its friend does, but who listens to whom? Pick a dog, and sound the siren."
  }

  if book.map.all(ear => ear.friends.is_empty()) {
    return "A dog joins one beat after its friend starts. When you know who set off whom, draw it on your map."
  }

  if book.map.any(ear => ear.friends.is_empty()) {
    return "Pick a dog on your map to see its clues. With two suspects, use a house button to take one indoors."
  }

  "Once each dog's clues leave just one explanation, and your map fits them, check your map."
}
