// The title, and the buttons that apply to the whole page.
import icons { Icon }
import ../sound/volume
import ./help { Help }
import ./picker { Picker }

pub view Masthead() {
  var is_choosing = false
  var is_helping = false

  <header class="masthead wrapping-bar">
    <h1>"Who Starts the Howling"</h1>
    <button on.click={@is_choosing = true}><Icon name={icons.signpost}/>"Yards"</button>
    <button
      class="ghost icon"
      aria-label="How to play"
      data-tip="How to play"
      on.click={@is_helping = true}
    >
      <Icon name={icons.circle_question_mark}/>
    </button>
    <button
      class="ghost icon"
      aria-label="Mute"
      aria-pressed={volume.is_muted}
      data-tip={if volume.is_muted { "Turn the sound on" } else { "Mute" }}
      on.click={volume.toggle_mute()}
    >
      <Icon name={if volume.is_muted { icons.volume_x } else { icons.volume_2 }}/>
    </button>
  </header>
  if @is_helping { <Help on.close={@is_helping = false}/> }
  if @is_choosing { <Picker on.close={@is_choosing = false}/> }
}
