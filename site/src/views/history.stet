// The panel under the yard, with one trial's timeline or the list of them all.
import icons { Icon }
import widgets/tabs
import ../stage
import ./logbook { Logbook }
import ./timeline { Timeline }

type Sheet = timeline | logbook

pub view History() {
  var sheet = Sheet.timeline

  // Whatever puts a trial on stage, its timeline comes to the front.
  task follow_stage {
    restart on stage.showings

    @sheet = :timeline
  }

  <section class="panel" aria-label="Trials">
    <header class="wrapping-bar">
      <tabs.Tabs
        id="history"
        aria-label="Trials"
        items={Sheet.all}
        selected={@sheet}
        on.select={@sheet = value}
      >
        view label(item) {
          if item == :timeline { "Timeline" } else { "Logbook" }
        }
      </tabs.Tabs>
      if @sheet == :timeline
          and stage.shown is some(trial)
          and stage.trials.find(trial) is some(position) {
        <Pager position={position}/>
      }
    </header>
    <tabs.Panel id="history">
      match @sheet {
        :timeline => <Timeline/>
        :logbook => <Logbook on.choose={stage.show(value)}/>
      }
    </tabs.Panel>
  </section>
}

view Pager(position: Size) {
  <div class="pager">
    <button
      class="ghost icon small"
      aria-label="Earlier trial"
      disabled={position == 0}
      on.click={stage.show(stage.trials[position - 1])}
    >
      <Icon name={icons.chevron_left}/>
    </button>
    <span>"Trial {position + 1} of {stage.trials.size}"</span>
    <button
      class="ghost icon small"
      aria-label="Later trial"
      disabled={position + 1 == stage.trials.size}
      on.click={stage.show(stage.trials[position + 1])}
    >
      <Icon name={icons.chevron_right}/>
    </button>
  </div>
}
