// Where the player writes down who listens to whom.
import ../game
import ../notes
import ./checker { Checker }
import ./dog_page { DogPage }
import ./hint_bar { HintBar }
import ./map { MapDrawing }

pub view Notebook() {
  <section class="panel" aria-label="Notebook">
    <header class="panel-head">
      <h2>"Your map"</h2>
      <p class="muted">"Each dog has {friend_range(game.puzzle.max_friends())}"</p>
    </header>
    <MapDrawing/>
    <HintBar/>
    <DogPage dog={notes.subject}/>
    <Checker/>
  </section>
}

table friend_range(most: Size) -> Text {
  1    => "1 friend"
  2    => "1 or 2 friends"
  else => "1 to {most} friends"
}
