// Every trial that's been heard in this yard.
import fields
import extra/data_table
import ../game
import ../huskies { husky, initial, names }
import ../rules/chorus
import ../rules/ear { Dog }
import ../rules/trial { Trial }
import ../stage

data Entry { number: Int, starters: Int, indoors: Int, howled: Int }
Entry is fields.Fields

pub view Logbook(on.choose: Trial) {
  live entries = List.filled_by(stage.book.trials.size, at => entry_for(at, stage.book.trials[at]))
  live columns = [
    data_table.column("number", "Trial", width: 68),
    data_table.column("starters", "Starters"),
    data_table.column("indoors", "Indoors"),
    data_table.column("howled", "Howled", width: 84, numeric: true),
  ]
  live table = data_table.table(
    @entries,
    entry => "{entry.number}",
    @columns,
    default_sort: "-number",
    is_paged: false,
  )

  <data_table.Table
    table={@table}
    label="Trials"
    empty="No trials yet."
    cards={false}
    class="logbook"
  >
    view cell(entry, field) {
      trial = stage.book.trials.get(entry.number - 1) else return
      match field {
        "number" => <button class="link row-link" on.click={on.choose(trial)}>
          "Trial {entry.number}"
        </button>
        "starters" => <RollCall dogs={trial.dogs_with(:siren)}/>
        "indoors" => <RollCall dogs={trial.dogs_with(:indoors)}/>
        else => "{entry.howled} of {game.puzzle.size()}"
      }
    }
  </data_table.Table>
}

fn entry_for(position: Int, trial: Trial) -> Entry {
  Entry {
    number: position + 1,
    starters: trial.starter_count(),
    indoors: trial.dogs_with(:indoors).size,
    howled: chorus.run(game.puzzle.ears, trial).voice_count(),
  }
}

// Names don't fit once there are more than a few, so initials stand in for them.
view RollCall(dogs: [Dog]) {
  <span class="sr-only">{names(dogs)}</span>
  <span class="roll-call" aria-hidden="true">
    for dog in dogs {
      <b style.background-color={husky(dog).color}>{initial(dog)}</b>
    }
  </span>
}
