// The title and the buttons that lie over the sky.
import icons { Icon }
import ../state/ringing
import ./village_menu { VillageMenu }

pub view Masthead() {
  <header>
    <hgroup>
      <h1>"The Village Wind Harp"</h1>
      <p>"Where two level roofs see each other, the villagers stretch a string."</p>
    </hgroup>
    <button class.primary={not ringing.is_audible} on.click={ringing.toggle_sound()}>
      if ringing.is_audible {
        <Icon name={icons.volume_x}/>
        "Mute"
      } else {
        <Icon name={icons.volume_2}/>
        "Listen"
      }
    </button>
    <VillageMenu/>
  </header>
}
