// The shown trial as a score, with a line for each dog and a column for each beat.
import icons { Icon }
import ../game
import ../huskies { husky, name }
import ../rules/chorus { Chorus }
import ../rules/columns
import ../rules/ear { Dog }
import ../rules/trial { Role, Trial }
import ../sound/voices { voice }
import ../stage
import ./portrait { Face }

// The width of a beat, in the units of a wave's drawing.
const beat_width = 120

pub view Timeline() {
  if stage.shown is some(trial) and stage.heard is some(heard) {
    <Score trial={trial} heard={heard}/>
  } else {
    <p class="empty">"Sound the siren, and each dog's entry will show here, beat by beat."</p>
  }
}

view Score(trial: Trial, heard: Chorus) {
  // Only what's been heard gets a column, so the grid doesn't give away the ending.
  column_count = columns.count_for(heard)

  <div class="timeline" style.--beats={column_count} style.--dogs={game.puzzle.size()}>
    <div class="ruler" aria-hidden="true">
      for beat in 0..column_count {
        <span class.now={stage.beat == beat}>
          if beat == 0 { "Siren" } else { "{beat}" }
        </span>
      }
    </div>
    <ul aria-label="Entries">
      for dog in game.dogs {
        <Line
          dog={dog}
          role={trial.roles[dog]}
          entry={heard.entries[dog]}
          last_beat={heard.last_beat()}
        />
      }
    </ul>
  </div>
}

view Line(dog: Dog, role: Role, entry: Size?, last_beat: Size) {
  <li style.--voice={husky(dog).color}>
    <span class="who"><Face dog={dog}/>{name(dog)}</span>
    <div class="track" class.indoors={role == :indoors}>
      if entry is some(beat) {
        <Howl dog={dog} beat={beat} length={last_beat + 1 - beat}/>
      } else if role == :indoors {
        <span class="absent"><Icon name={icons.house}/>"indoors"</span>
      } else if not stage.is_playing {
        <span class="absent quiet">"stayed quiet"</span>
      }
    </div>
  </li>
}

view Howl(dog: Dog, beat: Size, length: Int) {
  <div class="howl" style.grid-column-start={beat + 1} style.grid-column-end={beat + length + 1}>
    <svg viewBox="0 -10 {length * beat_width} 20" preserveAspectRatio="none" aria-hidden="true">
      <path d={wave(dog, length * beat_width)}/>
    </svg>
    if beat == 0 {
      <b class="starter"><Icon name={icons.siren}/><span class="sr-only">"started"</span></b>
    } else {
      <b><span class="sr-only">"joined on beat "</span>"{beat}"</b>
    }
  </div>
}

// The higher a dog's voice, the tighter its wave.
fn wave(dog: Dog, width: Int) -> Text {
  step = (4400.0 / voice(dog).pitch).to_int_clamped(4, 30)
  "M0 0q{step / 2} -11 {step} 0" + "t{step} 0".repeat(width / step)
}
