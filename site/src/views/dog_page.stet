// One dog's page of the notebook. Each other dog has a column, which is headed by the button that
// makes it a friend, and shows which clues it was howling in.
import icons { Icon }
import ../game
import ../huskies { husky, initial, name, names }
import ../notes
import ../rules/clues { Clue }
import ../rules/ear { Dog, Ear, all_but }
import ../stage
import ./portrait { Face }

pub view DogPage(dog: Dog) {
  live others = all_but(dog, game.puzzle.size())
  live drawn = stage.book.map[dog]

  <section class="dog-page" aria-label="Notes on {name(dog)}" style.--columns={@others.size}>
    <h3><b style.color={husky(dog).color}>{name(dog)}</b>" {summary(@drawn)}"</h3>
    <Thresholds dog={dog} drawn={@drawn}/>
    <div class="line" role="group" aria-label="Friends">
      <span class="label">"Listens to"</span>
      for friend in @others {
        <Friend dog={dog} friend={friend} is_drawn={@drawn.friends.has(friend)}/>
      }
    </div>
    <ul aria-label="Clues">
      for i, clue in notes.clues_by_dog[dog] key i {
        <ClueLine dog={dog} clue={clue} others={@others} drawn={@drawn}/>
      }
    </ul>
    <p class="doubt" class.settled={notes.explanation_count == 1 and not is_overdrawn(dog)}>
      {doubt(dog)}
    </p>
  </section>
}

fn summary(ear: Ear) -> Text {
  friends = names(ear.friends)
  match ear.friends.size {
    0 => "has no friends on your map yet."
    1 => "joins after {friends}."
    size if ear.threshold == size => "waits for {friends}."
    else => "joins after any {ear.threshold} of {friends}."
  }
}

fn is_overdrawn(dog: Dog) -> Bool { stage.book.map[dog].friends.size > game.puzzle.max_friends() }

fn doubt(dog: Dog) -> Text {
  if stage.book.is_confirmed { return "The dogs have confirmed your map." }
  if is_overdrawn(dog) {
    return "That's too many friends. No dog here has more than {game.puzzle.max_friends()}."
  }

  if notes.clues_by_dog[dog].is_empty() {
    return "No clues yet. Leave {name(dog)} outside while others howl."
  }

  if notes.explanation_count == 1 { return "Just one explanation fits these clues." }
  "{notes.explanation_count} explanations still fit these clues."
}

view Friend(dog: Dog, friend: Dog, is_drawn: Bool) {
  <button
    class="plain friend"
    style.--voice={husky(friend).color}
    aria-label="{name(dog)} listens to {name(friend)}"
    aria-pressed={is_drawn}
    data-tip={name(friend)}
    disabled={stage.book.is_confirmed}
    on.click={notes.toggle_friend(dog, friend)}
  >
    <Face dog={friend}/>
    {initial(friend)}
  </button>
}

view Thresholds(dog: Dog, drawn: Ear) {
  <div class="line thresholds" role="group" aria-label="Threshold">
    <span class="label">"Needs"</span>
    <div>
      for count in 1..=max(game.puzzle.max_friends(), drawn.friends.size) {
        <button
          class="plain count"
          aria-label="{name(dog)} needs {count}"
          aria-pressed={count == drawn.threshold and count <= drawn.friends.size}
          disabled={count > drawn.friends.size or stage.book.is_confirmed}
          on.click={notes.set_threshold(dog, count)}
        >
          "{count}"
        </button>
      }
      <span class="label">"of its friends"</span>
    </div>
  </div>
}

view ClueLine(dog: Dog, clue: Clue, others: [Dog], drawn: Ear) {
  live is_clash = notes.clashes(dog, clue)

  <li class="line clue" class.joined={clue.did_join} class.clash={@is_clash}>
    <span class="label">
      if clue.did_join { "Joined" } else { "Ignored" }
    </span>
    <span class="sr-only">" {names(clue.voices)}"</span>
    for other in others {
      <span class="cell" class.drawn={drawn.friends.has(other)} style.--voice={husky(other).color}>
        if clue.voices.has(other) { <i></i> }
      </span>
    }
    if @is_clash {
      <span class="mark" data-tip="Your map can't explain this">
        <Icon name={icons.x}/>
        <span class="sr-only">" (against your map)"</span>
      </span>
    } else if not drawn.friends.is_empty() {
      <span class="mark"><Icon name={icons.check}/></span>
    }
  </li>
}
