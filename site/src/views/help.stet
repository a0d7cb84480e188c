// The dialog that explains the game.
import icons { Icon }
import widgets/dialog
import widgets/shortcuts
import ../keys

pub view Help(on.close) {
  <dialog.Dialog class="wide-dialog" aria-label="How to play" on.close={on.close()}>
    <header class="dialog-head">
      <h2>"How to play"</h2>
      <button class="ghost icon" aria-label="Close" on.click={on.close()}>
        <Icon name={icons.x}/>
      </button>
    </header>
    <p>
      "Each husky listens to a few friends, and joins a howl one beat after enough of them have "
      "started. Then it keeps howling. Friendship needn't go both ways, and the same trial always "
      "gives the same chorus."
    </p>
    <ol>
      <li>
        <b>"Listen. "</b>
        "Pick some dogs to start, and sound the siren. A dog that you take indoors hears nothing "
        "and sets off nobody. Trials are free, so run as many as you like."
      </li>
      <li>
        <b>"Draw. "</b>
        "Drag an arrow from a friend to the dog that it sets off, or use the buttons on that dog's "
        "page, and say how many friends it needs. Draw an arrow again to erase it."
      </li>
      <li>
        <b>"Read the clues. "</b>
        "A “Joined” row marks who was howling just before the dog came in. An “Ignored” row marks "
        "voices that, even all together, weren't enough."
      </li>
      <li>
        <b>"Check your map. "</b>
        "If it fits all that you know but is still wrong, that's a wrong guess. It costs a star, "
        "and you're shown a trial that catches it out."
      </li>
      <li>
        <b>"Raise the yard. "</b>
        "Get every dog howling from the target number of starters. It can always be done, and "
        "never with fewer."
      </li>
    </ol>
    <h3>"Hints"</h3>
    <p>
      "If you're stuck, press Hint in your notebook. It works only from what you've heard, and "
      "tells you something to draw for the open dog, or sets up the trial that best splits its "
      "explanations. Once your map is confirmed, it picks your starters one at a time. The drawing "
      "and the siren are left to you."
    </p>
    <p>
      "A hint before your map is confirmed costs the same star as a wrong guess, so you're asked "
      "first. Later ones cost no star. Each yard counts its hints, but never the same advice twice."
    </p>
    <div class="wide-only">
      <h3>"Keys"</h3>
      <p class="muted">"Every dog answers to its initial, as Aspen does here."</p>
      <shortcuts.Sheet commands={keys.examples}/>
    </div>
  </dialog.Dialog>
}
