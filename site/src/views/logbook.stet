// Every trial that's been heard in this yard.
import fields
import extra/data_table
import ../game
import ../huskies { initial, name }
import ../rules/chorus
import ../rules/ear { Dog }
import ../rules/trial { Trial }
import ../stage

data Entry { number: Int, starters: Text, indoors: Text, howled: Int }
Entry is fields.Fields

pub view Logbook(on.choose: Trial) {
  live entries = List.filled_by(stage.book.trials.size, at => entry_for(at, stage.book.trials[at]))
  live columns = [
    data_table.column("number", "Trial"),
    data_table.column("starters", "Starters"),
    data_table.column("indoors", "Indoors"),
    data_table.column("howled", "Howled", numeric: true),
  ]
  live table = data_table.table(
    @entries,
    entry => "{entry.number}",
    @columns,
    default_sort: "-number",
    is_paged: false,
  )

  <data_table.Table
    table={@table}
    label="Trials"
    empty="No trials yet."
    cards={false}
    class="logbook"
  >
    view cell(entry, field) {
      match field {
        "number" => <button
          class="link row-link"
          on.click={on.choose(stage.book.trials[entry.number - 1])}
        >
          "Trial {entry.number}"
        </button>
        "howled" => "{entry.howled} of {game.puzzle.size()}"
        else => "{@table.cell_text(entry, field)}"
      }
    }
  </data_table.Table>
}

fn entry_for(position: Int, trial: Trial) -> Entry {
  Entry {
    number: position + 1,
    starters: roll_call(trial.dogs_with(:siren)),
    indoors: roll_call(trial.dogs_with(:indoors)),
    howled: chorus.run(game.puzzle.ears, trial).voice_count(),
  }
}

// More than three names wouldn't fit in a cell.
fn roll_call(dogs: [Dog]) -> Text {
  if dogs.size <= 3 { dogs.map(name).join(", ") } else { dogs.map(initial).join(" ") }
}
