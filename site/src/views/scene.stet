// The yard at night, where the player sets up a trial.
import icons { Icon }
import ../game
import ../huskies { husky, name }
import ../rules/ear { Dog }
import ./landscape { Landscape }
import ./portrait { Figure, Pose }

// Up to this many dogs stand in a single row.
const row_length = 6

pub view Scene() {
  live size = game.puzzle.size()
  live columns = if @size <= row_length { @size } else { @size.ceil_div(2) }

  <section class="scene" aria-label="The yard">
    <Landscape glow={0.0}/>
    <hgroup>
      <h2>{game.yard.title()}</h2>
      <p>{game.yard.blurb()}</p>
    </hgroup>
    <ul class="pack" class.crowded={@size > row_length} style.--columns={@columns}>
      for dog in game.dogs { <Stand dog={dog}/> }
    </ul>
  </section>
}

view Stand(dog: Dog) {
  live role = game.setup.roles[dog]
  live pose = if @role == :indoors { Pose.indoors } else { Pose.sitting }

  <li class="stand" style.--voice={husky(dog).color}>
    <button
      class="plain dog"
      aria-label="Siren for {name(dog)}"
      aria-pressed={@role == :siren}
      on.click={game.toggle_role(dog, :siren)}
    >
      <Figure dog={dog} pose={@pose}/>
      if @role == :siren { <span class="siren"><Icon name={icons.siren}/></span> }
    </button>
    <div class="tag">
      <span>{name(dog)}</span>
      <button
        class="plain door"
        aria-label="Take {name(dog)} indoors"
        aria-pressed={@role == :indoors}
        data-tip={if @role == :indoors { "Let out" } else { "Take indoors" }}
        on.click={game.toggle_role(dog, :indoors)}
      >
        <Icon name={icons.house}/>
      </button>
    </div>
  </li>
}
