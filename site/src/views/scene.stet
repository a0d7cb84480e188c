// The yard at night, where the player sets up a trial.
import icons { Icon }
import ../game
import ../huskies { husky, name }
import ../rules/ear { Dog }
import ../rules/trial { Role }
import ../stage
import ./goals { Goals }
import ./landscape { Landscape }
import ./portrait { Figure, Pose }

// Up to this many dogs stand in a single row.
const row_length = 6

pub view Scene() {
  live size = game.puzzle.size()
  live columns = if @size <= row_length { @size } else { @size.ceil_div(2) }
  live voices = if stage.is_playing { stage.heard?.voice_count() else 0 } else { 0 }
  live glow = F64(@voices) / F64(@size)

  <section class="scene" class.playing={stage.is_playing} aria-label="The yard">
    <Landscape glow={@glow}/>
    <header>
      <hgroup>
        <h2>{game.yard.title()}</h2>
        <p>{game.yard.blurb()}</p>
      </hgroup>
      <Goals class="scoreboard"/>
    </header>
    <ul
      class="pack"
      class.full={@size == row_length}
      class.crowded={@size > row_length}
      style.--columns={@columns}
    >
      for dog in game.dogs { <Stand dog={dog}/> }
    </ul>
  </section>
}

table pose_for(role: Role, is_howling: Bool) -> Pose {
  :indoors | _     => :indoors
  _        | true  => :howling
  _        | false => :sitting
}

view Stand(dog: Dog) {
  live role = stage.setup.roles[dog]

  // A dog keeps its beat after the chorus is over, until the setup is changed.
  live entry: Size? = if stage.shown == stage.setup and stage.heard is some(heard) {
    heard.entries[dog]
  } else {
    none
  }

  live pose = pose_for(@role, stage.is_howling(dog))

  <li class="stand" style.--voice={husky(dog).color}>
    <button
      class="plain dog"
      aria-label="Siren for {name(dog)}"
      aria-pressed={@role == :siren}
      on.click={stage.toggle_role(dog, :siren)}
    >
      <Figure dog={dog} pose={@pose}/>
      if @entry is some(beat) and beat > 0 { <span class="entry">"beat {beat}"</span> }
      if @role == :siren { <span class="siren"><Icon name={icons.siren}/></span> }
    </button>
    <div class="tag">
      <span>{name(dog)}</span>
      <button
        class="plain door"
        aria-label="Take {name(dog)} indoors"
        aria-pressed={@role == :indoors}
        data-tip={if @role == :indoors { "Let out" } else { "Take indoors" }}
        on.click={stage.toggle_role(dog, :indoors)}
      >
        <Icon name={icons.house}/>
      </button>
    </div>
  </li>
}
