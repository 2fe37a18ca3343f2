// The title and the buttons that lie over the sky.
import icons { Icon }
import ../state/ringing
import ./help { Help }
import ./village_menu { VillageMenu }

pub view Masthead() {
  var shows_help = false

  <header>
    <hgroup>
      <h1>"The Village Wind Harp"</h1>
      <p>"Where two level roofs see each other, the villagers stretch a string."</p>
    </hgroup>
    <button class.primary={not ringing.is_audible} on.click={ringing.toggle_sound()}>
      if ringing.is_audible {
        <Icon name={icons.volume_x}/>
        "Mute"
      } else {
        <Icon name={icons.volume_2}/>
        "Listen"
      }
    </button>
    <VillageMenu/>
    <button class="icon" aria-label="Help" data-tip="Help" on.click={@shows_help = true}>
      <Icon name={icons.circle_question_mark}/>
    </button>
  </header>
  if @shows_help { <Help on.close={@shows_help = false}/> }
}
