// Where the player writes down who listens to whom.
import ../game
import ../notes
import ./checker { Checker }
import ./dog_page { DogPage }
import ./map { MapDrawing }

pub view Notebook() {
  live most = game.puzzle.max_friends()

  <section class="panel" aria-label="Notebook">
    <header class="panel-head">
      <h2>"Your map"</h2>
      <p class="muted">
        if @most == 1 { "Each dog has 1 friend" } else { "Each dog has 1 to {@most} friends" }
      </p>
    </header>
    <MapDrawing/>
    <DogPage dog={notes.subject}/>
    <Checker/>
  </section>
}
